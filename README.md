# Boxes, Padlocks and Cousins

A team game for 3 to 5 players. The relatives mail each other birthday presents in nested, padlocked
boxes, and every parcel passes through a nosy cousin, who opens whatever the keys will allow.

    stet build
    tmp/main --listen 127.0.0.1:9000

Each player connects with a line-by-line client, such as `nc 127.0.0.1 9000`, and types
`join attic ann`, with the same room and a name of their own. One may type `cousin`, or else the part
is drawn by lot. Then anyone types `start`. `help` lists the commands, and `rules` sums up the game.
Games are kept in memory, and connections aren't encrypted.

## The game
Each relative starts with three boxes, three padlocks and their keys. The cousin starts with a copy of
one key of each relative's, and the family doesn't know which.

The relatives share a birthday, and each year each has one present to give. They have 4 days to mail
it in the first year, then 3, then 2. The cousin's keys carry over, and so does everything else.

- **By day,** each relative makes up to three moves: `put`, `lock`, `unlock`, `open`, and at most one
  `send`. A padlock snaps shut without its key. Anything can be mailed, in a box or by itself.
- **The cousin** sees into every box in the post whose padlocks can all be unlocked, and keeps a copy
  of each key that's found inside.
- **By night,** the cousin may `copy` one key that's mailed by itself, or `delay` one parcel by a
  day. Then the post is delivered. A game has one more delay than it has relatives.
- **On the birthday,** a present that the cousin has seen scores 2 for the cousin. One that its
  recipient can get at, unseen, scores 1 for the family. Any other is late, and scores 1 for the
  cousin. The higher score after three years wins.

Here's a first day for ann:

    put gift1 in tin
    ann puts gift1 in the tin. 2 moves left.
    lock tin with red
    ann snaps the red padlock on the tin. 1 move left.
    send tin to bob
    ann mails tin [locked: red; holds: gift1 for bob] to bob. 0 moves left.

Unless the cousin has the red key, all that the cousin sees is:

    ann mails tin [locked: red; won't open] to bob.

Now how does bob get in? Ann could mail the key, though not while the tin is held up. Bob could add
his own padlock and mail the tin back. Or next time, he could mail her an open padlock first.

## What's proved, and what's only tested
Proved, for every call that returns:
- No move puts anything in a box or takes anything out unless the player holds the key to every
  padlock on it. A padlock comes off only with its own key. With all the keys, a box does open.
- The search of the post opens every box that the cousin's keys and those found inside can open, and
  no other. The list of things that the cousin may be shown has just the parcels, what's in those
  boxes, and the padlocks on the boxes among them.
- Each time something is mailed, the cousin learns just the presents and keys that this search finds.
  Only a key that's mailed by itself can be copied.
- Every present that has been bought is in exactly one place. No move or delivery loses or adds a
  thing, and no box is ever inside itself.
- Each present gets one outcome, as its year ends, which never changes. It's spoiled exactly when the
  cousin has seen it, and is otherwise a surprise exactly when its recipient can get at it.
- A relative moves only their own things, by day and with a move to spare. The cousin moves only at
  night. A refused move changes nothing.
- A parcel can be delayed once on a trip, and otherwise reaches its addressee at the next delivery.

Only tested:
- That other legal moves are accepted and do what they say, the numbers of days, moves, parcels and
  delays, and the cousin's second look after copying a key. Random games are compared with a plain
  model.
- Adding up the points, the wording of every screen, and sending each line to just the right players.
- Reading commands, rooms, tickets, time limits, and slow or flooding clients. A script plays 100
  games at once on the built server.

## The code
| In src/ | What it has |
|-|-|
| things, world | The things, their places, and the moves that change those |
| reach, cousin | What can be opened, and what the cousin knows |
| presents, game | Scores, turns and the calendar |
| command, screen, host | Lines in, words out, and who is told what |
| room, hall, talk, main | Players and timers, the shared state, connections, and startup |
