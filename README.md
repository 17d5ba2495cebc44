# Boxes, Padlocks and Cousins

A team game for 3 to 5 players, or 2 to 4 against the computer. The relatives mail each other birthday
presents in nested, padlocked boxes, and every parcel passes through a nosy cousin, who opens whatever
the keys will allow.

    stet build
    tmp/main --listen 127.0.0.1:9000

Each player connects with a line-by-line client, such as `nc 127.0.0.1 9000`, and types
`join attic ann`, with the same room and a name of their own. One may type `cousin`, or else the part
is drawn by lot. Then anyone types `start`. `help` lists the commands, and `rules` sums up the game.
A room has no password, so choose a name for it that's hard to guess. Games are kept in memory, and
connections aren't encrypted. A hostile stranger can fill the server, or push out the games that it's
keeping, so it's meant for a network whose users are trusted.

A game that everyone is cut off from waits 10 minutes for a `rejoin`. If just the family is cut off, the
game goes on, but each day lasts its full 5 minutes. Until a room ends or starts another game, a `rejoin`
with any ticket of its last game first shows that game's ending: the final score, the cousin's keys and
any diary. A player who no longer has a place is then told to `join` again.

So that nobody can fake another player's line, a `say` or `whisper` is refused if it has a `<` with a `>`
anywhere after it. That doesn't catch look-alike characters, or imitations of the server's own lines.

## The game
Each relative starts with three boxes, three padlocks and their keys. The cousin starts with a copy of
one key of each relative's, and the family doesn't know which.

The relatives share a birthday, and each year each has one present to give. They have 4 days to mail
it in the first year, then 3, then 2. The cousin's keys carry over, and so does everything else.

- **By day,** each relative makes up to three moves: `put`, `lock`, `unlock`, `open`, and at most one
  `send`. Then they type `done`. A padlock snaps shut without its key. Anything can be mailed, in a box
  or by itself.
- **Until `done`,** a relative may `unsend` the parcel that they mailed today, as often as they like. It
  comes back as it was packed, with the move that the send took, and their other moves stand. But the
  cousin has already had a look: a present that was seen stays spoiled, and a key that was found in a
  box stays copied. A key that was mailed by itself is safe, since it can be copied only by night.
- **The cousin** sees into every box in the post whose padlocks can all be unlocked, and keeps a copy
  of each key that's found inside.
- **By night,** the cousin may `copy` one key that's mailed by itself, or `delay` one parcel by a
  day. Then the post is delivered. A game has one more delay than it has relatives.
- **On the birthday,** a present that the cousin has seen scores 2 for the cousin. One that its
  recipient can get at, unseen, scores 1 for the family. Any other is late, and scores 1 for the
  cousin. The higher score after three years wins.

Here's a first day for ann:

    put gift1 in tin
    ann puts gift1 in the tin. 2 moves left.
    lock tin with red
    ann snaps the red padlock on the tin. 1 move left.
    send tin to bob
    ann mails tin [locked: red; holds: gift1 for bob] to bob. 0 moves left.
    Type `done` to end your turn.
    done
    ann is done for the day.

Unless the cousin has the red key, all that the cousin sees is:

    ann mails tin [locked: red; won't open] to bob.

Now how does bob get in? Ann could mail the key, though not while the tin is held up. Bob could add
his own padlock and mail the tin back. Or next time, he could mail her an open padlock first.

## Playing the computer
Before a game, anyone may type `cousin computer`. Then nose-bot is the cousin, game after game, until a
person types `cousin`. Every person is a relative, so it takes 2 to 4.

Nose-bot has a cousin's usual keys, delays and peeks. When night falls, it at once makes the first move
in this list that the rules allow, and draws lots between equal choices.

1. Copy a loose key that is the only one it lacks for some box that it can see in the post.
2. On the last night before a birthday, delay a parcel in which it can see a key, or a box that won't
   open. The outermost thing counts.
3. Copy any other loose key.
4. If it has more delays left than there are birthdays to come, counting this year's, delay a parcel in
   which it can see a box that won't open.
5. Do nothing.

When the game has been played to its end, its diary shows where the family slipped:

    The diary of nose-bot:
      Began with pink-key, teal-key.
      Year 1, day 1: found red-key.
      Year 1, day 1: peeked at gift1.
      Year 1, night 1: copied blue-key.
      Year 2, night 3: delayed crate.

## What's proved, and what's only tested
Each list below is proved, and the words after it say what's only tested. The proofs don't rule out an
internal error (a panic), which undoes the step that it happens in.

They cover the game and its room, but little of the way in or out. Reading a typed line as the move that
it names is only tested. So are the wording of every screen, and that each line is sent and reaches the
right connection.

**Boxes and moves**
- No move puts anything in a box or takes anything out unless the player holds the key to every
  padlock on it. A padlock comes off only with its own key. With all the keys, a box does open.
- The game accepts a move, a copy or a delay exactly when the rules allow it. Each moves just what it
  should, and a refused one changes nothing. A relative moves only their own things, and a client
  acts only as its own player.
- Nobody joins a game that has begun. Being cut off from a game doesn't cost a player their place, and
  only their own ticket gets it back. Leaving and rejoining change nothing in the game but how long
  it waits, as described under "Scores and time".
- Every present that has been bought is in exactly one place. No move or delivery loses or adds a
  thing, and no box is ever inside itself.
- No move puts anything in another relative's hand: a parcel goes into the post. It can be delayed
  once on a trip, and otherwise reaches its addressee the next morning, unless it's taken back.
- The game accepts `unsend` exactly when it's that relative's turn and they have a parcel of today's in
  the post. Just that parcel comes back, as it was packed, and never another relative's or one that's
  held up. A refused one changes nothing.
- A day begins with three moves. Each move costs one, and `unsend` gives back only the one that its
  send took. A relative never has two of today's parcels in the post.
- A send and its `unsend` leave everyone with the things and moves that they'd have had without them,
  even with one other move between the two. But the cousin keeps what the parcel gave away, so the score
  can differ.

That an `unsend` undoes its send after several other moves is only tested. So is that a place and its
ticket last for the rest of the game. A player who is away when the game ends loses the place.

**The cousin sees everything that's reachable**
- The cousin opens every box in the post that can be opened with the keys obtained so far, including
  keys found inside, and no other. The cousin's *sight* has just the parcels, what's in the opened
  boxes, and the padlocks on any box in sight.
- After each send and each copy, the cousin learns just the presents and boxed keys in sight. Packing,
  `unsend`, a delay and the turn of a day add none, and take none away. `copy` works only on a key
  that's mailed by itself.
- At every moment, the cousin has seen each present, and has each boxed key, that the keys obtained so
  far would uncover in the post.

That the cousin's screens mention all of this is only tested, on random games in rooms of each size.

**And nothing more**
- What the cousin is told depends only on what the cousin may know: the players, date, scored presents
  and delays left, the cousin's own keys and sight, and the presents already seen or announced. That
  goes for the opening lines, `look`, refusals, and the news of a send, an `unsend`, a copy, a delay or
  the turn of a day.
- The cousin is told nothing of a relative's packing, whisper, `done` or refused move, and no move
  changes the order in which things are listed.
- When the cousin makes or tries a move, the family is told nothing.
- A room passes the game's lines only to the players that they're for. A `look` or a rejoin shows a
  player their own view, and nobody else's.
- Nothing that's hidden changes the words of the room's own lines and refusals, such as chat, comings
  and goings, the warning and "Time's up."

Timing isn't hidden: each side can tell when the other's turn ended. If night falls early, for example,
the cousin knows that every relative who's there was done.

That the family learns of a delay at dawn is only tested. So are that its screens don't show the cousin's
keys or peeks early, and that lines from outside a room, such as `help`, give nothing away. The tests play
pairs of games with different secrets, and compare all that a player is sent.

**The computer**
- It never cheats. Its move depends only on what a cousin may know, as above, and on lots.
- It makes one move a night, or passes, in the way that a person does. The rules always allow that
  move, and it never moves in a game with a human cousin.
- Nobody ever waits for it, and every person in its game is a relative.
- Its diary begins with just the keys that it was dealt. It gains each copy, delay, new key and newly
  seen present, under the day or night when that happened, and nothing else. It isn't shown before the
  game is over.

That it follows its list, that the lots are even, and who has the part in the next game are only tested.
So are the order of one move's lines in the diary, and that none is repeated.

**Scores and time**
- Each present gets one outcome, after its year's last delivery, which never changes. It's spoiled
  exactly when the cousin has seen it by then, and is otherwise a surprise exactly when its recipient
  can get at it. The points add up as described above.
- A game has nine days, and skips a night just when the post is empty. While its room lasts, it ends
  only on its last day or night.
- The only typed line that ends a relative's day is their own `done`. Before the deadline, the clock
  takes a turn only from a player who has been away for a minute.
- While no relative is connected, a day lasts until its deadline, unless they have all quit. For a minute
  after the first of them is back, the clock ends no turn early.
- While anyone is connected, nothing puts off a deadline, and the game moves on if its clock is checked
  after that.
- With nobody connected, a game stands still. The first rejoin finds it as it was left, with a fresh 5
  minutes and a warning to come, and in that time the clock takes no absent player's turn.
- A room counts as abandoned exactly when nobody is connected, and it has no game, or everyone has quit,
  or everyone has been away for 10 minutes.

A player counts as connected until the server notices otherwise, so the clock runs on if a network fails
without closing its connections.

That the server closes just the abandoned rooms is only tested. So is the exception: it keeps at most
1,000 games with nobody connected, and to keep one more, it ends the one that has waited longest. Also
only tested are that the clock is checked each second, the length of an ordinary turn, that a turn does
stop waiting for an absent player, when the warning comes, and naming the winner.

**Connections and tickets**
- Once the server has given a connection its last line, after a `quit`, a rejoin from somewhere else or
  falling behind, no command from it changes anything.
- When a game ends, its room keeps an ending for the tickets of all its players, and for no other. While
  the room lasts, that stays the same until another game starts. There's none while a game goes on.

That rejoins which race leave their player on exactly one connection is only tested. So are that the
ending is the one that the players read, and that a `rejoin` shows it and tells nobody else.

**Also only tested:** the deal of the cousin's keys, that tickets are hard to guess, and slow or flooding
clients. Random games and random outages are compared with plain models. A script plays 100 games at
once on the built server, then 100 against the computer, floods 100 rooms with chat, and deserts 1,050
more games.

**Checked on every call:** a client that joins or rejoins a room isn't in it already, and chat has no `<`
with a `>` after it.

## The code
| In src/ | What it has |
|-|-|
| things, world | The things, their places, and the moves that change those |
| reach, cousin | What can be opened, and what the cousin knows |
| presents, game | Scores, turns and the calendar |
| computer, diary | How nose-bot chooses its move, and what it writes down |
| command, screen, host | Lines in, words out, and who is told what |
| room, outgoing | Players and timers, and the lines that a room sends |
| hall, talk, main | The shared state, connections, and startup |
| exposure, secrecy, discretion | Proofs only: that the cousin misses nothing, and that the game and the room tell no more |
