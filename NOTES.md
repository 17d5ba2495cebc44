# Notes

## Rules that must always hold
1. A box opens only when every padlock on it can be unlocked.
2. The cousin sees everything that's reachable with the keys obtained so far, including keys found
   inside, and nothing more. No line from the room tells the cousin what the family has hidden, such as
   a relative's packing or `done`.
3. Every present is in exactly one place. Nothing is lost or doubled, and no box ends up inside
   itself.
4. Each present is scored once, and is a surprise only if it came in time and the cousin never saw it.
5. Nobody moves my things, takes back my parcel or plays out of turn, and a move that's refused costs
   me nothing.
6. With `unsend`, I get back just what I mailed today. However often I use it, at most three of my moves
   stand at the end of the day, and at most one is a send.
7. While anyone stays connected, nothing puts off a deadline, so nobody can hold up a parcel, or the
   game, for ever. A player who's the only one connected, even the cousin, can restart the clock by
   dropping and rejoining, and may do so any number of times.
8. Until I type `done`, my day ends only if its time runs out or I've been away for a minute. While my
   whole family is cut off, each day lasts its full time. A game that everyone was cut off from comes
   back just as it was left.
9. A connection that has been ended can't act for me, or take my place back.
10. A finished game's ticket shows that game's ending, and nothing of any other game.
11. Nose-bot never cheats, and never keeps us waiting. It's bound by every rule that binds a human
    cousin, and its move depends only on what a person in its place would have been shown, and on lots.
    Whatever we hide in our hands, or in boxes that it can't open, changes nothing.
12. Nose-bot's diary tells all that it got and did, and nothing that didn't happen.

## Other rules that a player would notice

### Moves
- Relatives take their turns at the same time. After a third move, the mover alone is told to type
  `done`, and a further move is refused. The family's `look` shows a turn that has ended as `done`.
- A relative's key works only while it's loose in their hand, and isn't used up. A key can be locked
  in its own box, for good.
- `open` gives its player the padlocks and the contents. Boxes that were inside stay shut.
- `unsend` is refused with the first of these that fits: there's no game, it's from the cousin, it isn't
  that relative's turn, or they have no parcel of today's in the post.
- The cousin's turn ends with its one move, or with `done`. Copying a key that the cousin already has is
  refused, and doesn't use up the night.
- The cousin can't use a key that's mailed by itself without copying it. A new key opens only what's in
  the post now, and not a box that has gone by.

### Who sees what
- The family sees all its own things and moves, but not the cousin's keys, copies or peeks. It learns
  of a peek on the birthday, and of the keys when the game ends.
- The cousin is always shown a parcel's sender, addressee and outermost thing, and its padlocks.
- The family and the cousin are told the outermost thing of a parcel that's taken back, and the family
  alone is told the moves left. The lines are the same whether or not the cousin got anything from it.
- What the cousin got from other parcels with that parcel's keys outlasts `unsend` too, and all of it stays
  in nose-bot's diary. Otherwise, the game goes on as though the parcel had never been mailed.
- What a present is stays secret until the cousin sees it, or a birthday announces it. A late one's is
  never announced.
- Each side can tell when the other's turn ended, and what that gives away is accepted. For example, a
  night that runs out of time tells the family that no key was copied.

### Birthdays
- Recipients also use keys that they can unpack, at no cost in moves. Only the present comes out, and
  its boxes stay locked as they were.
- A late present stays in play, but is never scored again, even if it arrives or is seen. It's
  unwrapped on a later birthday, if its recipient can get at it then.
- Equal scores are a draw.

### Time and absences
- A day or a night lasts at most 5 minutes, with a warning a minute before. Unused moves are lost.
- A player who quits or is cut off in a game keeps their place, which only their ticket gets back. How
  long a turn waits for them depends on who else is away.
  - Ordinarily, it waits until they've been away for a minute.
  - While no relative is connected, a day lasts until its deadline, unless every relative's latest
    connection ended with `quit`. The first relative back, by day or by night, gives each one who's still
    away a fresh minute, even one who quit.
  - While nobody is connected, the game stands still. The first rejoin gives its day or night a fresh 5
    minutes, with the warning. For those 5 minutes, that turn and any later ones wait for absent players
    too, unless they were done.
- A game with nobody connected ends after its 10 minutes, or at once if every player's latest connection
  ended with `quit`. The room's name is then free.
- Everyone reads "Time's up." when a turn reaches its deadline, or ends without a player of that side
  who's no longer waited for. That's so even if the absent player was done, or the line would tell the
  cousin that they weren't.

### Rooms and tickets
- Anyone who knows a room's name can join it before a game, and start one. A room with no game ends when
  its last player has gone.
- A room holds five people, and says "That's enough to play" when the third joins, whoever is to be the
  cousin.
- The last `cousin` or `cousin computer` decides the part. A person gets it for one game, and nose-bot
  doesn't get it back when that person has played or left.
- Rejoining ends the old connection. A connection that's already in a room can't `join` or `rejoin`.
- A player who's away when a game ends loses their place. One who stays keeps their ticket for the next
  game, and it then shows only that game's ending.

### Nose-bot
- Its night looks to the family like a person's, but has no "Time's up." It has no ticket or place in the
  room, never chats, and never counts as connected or away.
- Any key that it can see makes a parcel worth delaying on a year's last night, even one that it has.
  Each key or parcel that fits a line of its list is as likely as any other.
- In its diary, within one send or copy, the copy comes first, then keys, then presents, each in the order
  that a human cousin is told them. What a copy brings about is dated that night.

### Lines and connections
- Names of rooms and players are up to 16 letters and digits, and case is ignored.
- A line has at most 512 bytes of UTF-8, with no control characters. A refusal begins with `!`, and
  leaves the connection open.
- After a burst of 50, a client's lines are slowed to 10 a second. One that's too long counts once
  for each 512 bytes. Joining a room again, or rejoining it, earns no fresh burst. A client that's being
  slowed is sent its output, and loses no line.
- A client is disconnected if it falls 64 KB behind, takes none of its waiting output for a minute, or
  is silent for an hour.
