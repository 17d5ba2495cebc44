# Boxes, Padlocks and Cousins

This is the server for a team game that's played by typing lines. A family of relatives mail each other
birthday presents in nested, padlocked boxes. Every parcel passes through a nosy cousin, who opens
whatever the keys will allow. It takes 3 to 5 players, or 2 to 4 if the computer plays the cousin.

**Run it only on a network whose users you trust.** [Limits](#limits) says why.

## A first game
Build the server and start it.

    stet build
    tmp/main --listen 127.0.0.1:9000

Each player connects with a line-by-line client. Open two more terminals, one for ann and one for bob,
and run this in each.

    nc 127.0.0.1 9000

Below, `>` marks a line to type, without the `>`, and the other lines are the server's. Ann goes first.
She makes a room by joining it, and asks for the computer as the cousin. Your ticket will differ.

    Welcome to Boxes, Padlocks and Cousins.
    Type `join ROOM NAME` to play, or `rules` or `help`.
    > join attic ann
    If you're cut off in a game, connect again and type: rejoin attic 5f0c2a9e41d7b3686c1e90f4a7d25b38
    ann joins. In the room: ann.
    > cousin computer
    nose-bot will be the cousin.

Now type `join attic bob` in bob's terminal. Back in ann's, she starts the game and mails her present.

    bob joins. In the room: ann, bob.
    > start
    The family is ann, bob. The nosy cousin is nose-bot.
    Year 1: gift1 ann to bob, gift2 bob to ann.
    Year 2: gift3 ann to bob, gift4 bob to ann.
    Year 3: gift5 ann to bob, gift6 bob to ann.

    == Year 1, day 1. Birthday in 4 days. Family 0, cousin 0. Delays left: 3. ==
    ann has:
      presents  gift1 for bob
      boxes     tin, crate, hatbox
      padlocks  red, pink, orange
      keys      red-key, pink-key, orange-key
    You have 3 moves: put, lock, unlock, open, send or done.
    > put gift1 in tin
    ann puts gift1 in the tin. 2 moves left.
    > lock tin with red
    ann snaps the red padlock on the tin. 1 move left.
    > send tin to bob
    ann mails tin [locked: red; holds: gift1 for bob] to bob. 0 moves left.
    Type `done` to end your turn.
    > done
    ann is done for the day.

Type `done` in bob's terminal too. Night falls, the parcel arrives, and day 2 begins.

    bob is done for the day.

    == Year 1, night 1. Birthday in 4 days. Family 0, cousin 0. Delays left: 3. ==
    nose-bot is going through the post...
    Delivered: tin, from ann to bob.

Unless the cousin has the red key, all that it saw was `tin [locked: red; won't open]`. But how does bob
get in? Ann could mail the key, though the cousin may copy it. Bob could add his own padlock
and mail the tin back. Or next time, he could mail her an open padlock first.

To play without the computer, one of 3 to 5 players types `cousin`, or else the part is drawn by lot.
`help` lists the commands, and `rules` sums up the game.

## The rules
Each relative starts with three boxes, three padlocks and their keys. The cousin starts with a copy of
one key of each relative's, and the family doesn't know which.

The relatives share a birthday, and each year each has one present to give. They have 4 days to mail
it in the first year, then 3, then 2. The cousin's keys carry over, and so does everything else.

- **By day,** each relative makes up to three moves: `put`, `lock`, `unlock`, `open`, and at most one
  `send`. Then they type `done`. A padlock snaps shut without its key. Anything can be mailed, in a box
  or by itself.
- **The cousin** sees into every box in the post whose padlocks can all be unlocked, and at once keeps
  a copy of each key that's found inside.
- **Until `done`,** a relative may `unsend` the parcel that they mailed today, as often as they like. It
  comes back as it was packed, with the move that the send took, and their other moves stand. But the
  cousin has already had a look: a present that was seen stays spoiled, and a key that was found in a
  box stays copied. A key that was mailed by itself is safe, since it can be copied only by night.
- **By night,** the cousin may `copy` one key that's mailed by itself, or `delay` one parcel by a
  day. Then the post is delivered. A game has one more delay than it has relatives, and a parcel can be
  delayed only once on a trip. There's no night when the post is empty.
- **On the birthday,** a present that the cousin has seen scores 2 for the cousin. One that its
  recipient can get at, unseen, scores 1 for the family. Any other is late, and scores 1 for the
  cousin. The higher score after three years wins.

### Playing the computer
Before a game, anyone may type `cousin computer`. Then nose-bot is the cousin, game after game, until a
person types `cousin` or the room ends. Every person is a relative.

Nose-bot has a cousin's usual keys, delays and peeks. When night falls, it at once makes the first move
in this list that the rules allow, and draws lots between equal choices.

1. Copy a loose key that is the only one it lacks for some box that it can see in the post.
2. On the last night before a birthday, delay a parcel in which it can see a key, or a box that won't
   open. The outermost thing counts.
3. Copy any other loose key.
4. If it has more delays left than there are birthdays to come, counting this year's, delay a parcel in
   which it can see a box that won't open.
5. Do nothing.

When the game has been played to its end, and only then, its diary shows where the family slipped.

    The diary of nose-bot:
      Began with pink-key, teal-key.
      Year 1, day 1: found red-key.
      Year 1, day 1: peeked at gift1.
      Year 1, night 1: copied blue-key.
      Year 2, night 3: delayed crate.

### Being cut off
A player who's cut off gets back in with the `rejoin` line that they were given when they joined. If the
whole family is cut off, the game goes on, but each day lasts its full 5 minutes. A game that everyone is
cut off from waits 10 minutes for a `rejoin`.

Until a room ends or starts another game, a `rejoin` with any ticket of its last game first shows that
game's ending: the final score, the cousin's keys and any diary. A player who no longer has a place is
then told to `join` again.

## Limits
- A hostile stranger can fill the server, or push out the games that it's keeping, so it's meant for a
  network whose users are trusted. Connections aren't encrypted.
- A room has no password, so choose a name for it that's hard to guess.
- Games are kept in memory, so stopping the server ends them. It keeps at most 1,000 games with nobody
  connected, and to keep one more, it ends the one that has waited longest.
- A player counts as connected until the server notices otherwise, so the clock runs on if a network
  fails without closing its connections.
- So that nobody can fake another player's line, a `say` or `whisper` is refused if it has a `<` with a
  `>` anywhere after it. That doesn't catch look-alike characters, or imitations of the server's own lines.

## What's proved, and what's only tested
The proofs cover the game and its room, but little of the way in or out. They don't rule out an internal
error (a panic), which undoes the step that it happens in. `stet prove --list-claims` lists them all.

### Proved
- **Boxes.** No move puts anything in a box or takes anything out unless the player holds the key to
  every padlock on it, and with all the keys, it does open. Every present that has been bought is in exactly
  one place, nothing is lost or doubled, and no box is ever inside itself.
- **Moves.** A move, an `unsend`, a copy or a delay is accepted exactly when the rules allow it, and moves
  just what it should. A refused one changes nothing, and a client acts only as its own player.
- **The cousin misses nothing.** The cousin gets every present and boxed key in the post that the keys
  obtained so far would uncover, including keys found inside, and gets no other by peeking.
- **The cousin learns nothing more.** Nothing that the game or the room tells the cousin depends on what
  the family has hidden. The family, in turn, is told nothing when the cousin makes or tries a move. Timing
  isn't hidden, so each side can tell when the other's turn ended.
- **Nose-bot.** It chooses only from what a cousin may know and from lots, the rules always allow its move,
  and nobody waits for it. Its diary has all that it got and did, and nothing else.
- **Scores.** Each present is scored once, on its birthday, as the rules say.
- **Time.** A relative's day ends only at their own `done`, at the deadline, or once they've been away for a
  minute. While the whole family is cut off, a day lasts its full time. While anyone is connected,
  nothing puts off a deadline, and with nobody connected, the game stands still.
- **Tickets.** Nobody joins a game that has begun. Being cut off from a game doesn't cost a player their
  place, and only their own ticket gets it back. A game's ending is kept for just its players' tickets,
  until the room ends or starts another game.
- **Connections.** Once the server has ended a connection, no command from it changes anything.

### Checked on every call
A client that joins or rejoins a room isn't in it already, and chat has no `<` with a `>` after it.

### Only tested
- **The way in and out.** That covers reading a typed line, the wording of every screen, getting each line
  to the right connection, and slow or flooding clients.
- **What the screens show.** The cousin's screens mention all that's in sight, and the family's don't show
  the cousin's keys or peeks early. The family learns of a delay at dawn, and lines from outside a room,
  such as `help`, give nothing away.
- **Chance.** That covers the deal of the cousin's keys, that lots are even, and that tickets are hard
  to guess.
- **Parts of the game.** An `unsend` undoes its send even after several other moves, and the right side
  is named the winner. Nose-bot follows its list, keeps its part between games, and writes its diary in
  order with no line repeated.
- **Keeping time.** The clock is checked each second, an ordinary turn has 5 minutes and its warning, and a
  turn does stop waiting for an absent player. The server closes just the abandoned rooms, and keeps to
  its 1,000 games.
- **Rejoining.** A place and its ticket last until the game ends, and rejoins that race leave their player
  on exactly one connection. A `rejoin` shows the ending that the players read, and nobody else sees it.

The tests compare random games and outages with plain models, and play pairs of games that differ only in
their secrets. `stet test --scripts` also runs hundreds of games and floods at once on the built server.

## The code
| In src/ | What it has |
|-|-|
| things, world | The things, their places, and the moves that change those |
| reach, cousin | What can be opened, and what the cousin knows |
| presents, game | Scores, turns and the calendar |
| computer, diary | How nose-bot chooses its move, and what it writes down |
| command, screen, host | Lines in, words out, and who is told what |
| room, membership, player | A room's requests and game, who joins, leaves or rejoins, and who's connected |
| playing | The clock, and whom a turn waits for |
| casting, pacing, outgoing | Choosing the cousin, slowing a flood, and the lines that a room sends |
| hall, talk, main | The shared state, connections, and startup |
| exposure, secrecy, discretion | Proofs only: that the cousin misses nothing, and that the game and the room tell no more |
| tests/ | Tests of the whole server, with a file for each subject |

A module's own tests are beside it, and test/run.stet is the script that runs the built server.
