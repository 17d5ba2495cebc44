# Notes

## Rules that must always hold
1. A box opens only when every padlock on it can be unlocked.
2. The cousin sees everything that's reachable with the keys obtained so far, including keys found
   inside, and nothing more.
3. Every present is in exactly one place. Nothing is lost or doubled, and no box ends up inside
   itself.
4. Each present is scored once, and is a surprise only if it came in time and the cousin never saw it.
5. Nobody moves my things or plays out of turn, and a move that's refused costs me nothing.
6. While anyone stays connected, nothing puts off a deadline, so nobody can hold up a parcel, or the
   game, for ever.
7. Until I type `done`, my day ends only if its time runs out or I've been away for a minute.
8. A game that everyone was cut off from comes back just as it was left.
9. No line from the room tells the cousin what the family has hidden, such as a relative's packing or
   `done`.
10. Nose-bot never cheats. Its move depends only on what a person in its place would have been shown,
    and on lots. Whatever we hide in our hands, or in boxes that it can't open, changes nothing.
11. Nose-bot is bound by every rule that binds a human cousin, and never keeps us waiting.
12. Its diary tells all that it got and did, and nothing that didn't happen.
13. With `unsend`, I get back just what I mailed today, and nobody else can take it back.
14. However often I take a parcel back, at most three of my moves stand at the end of the day, and at
    most one is a send.
15. While my whole family is cut off, each day lasts its full time, and still nobody can put off a
    deadline.
16. A connection that has been ended can't act for me, or take my place back.
17. A finished game's ticket shows that game's ending, and nothing of any other game.

## Other rules that a player would notice
- Relatives take their turns at the same time. After a third move, the mover alone is told to type
  `done`, and a further move is refused. The family's `look` shows a turn that has ended as `done`.
- `unsend` is refused with the first of these that fits: there's no game, it's from the cousin, it isn't
  that relative's turn, or they have no parcel of today's in the post.
- The family and the cousin are told the outermost thing of a parcel that's taken back, and the family
  alone is told the moves left. The lines are the same whether or not the cousin got anything from it.
- What the cousin got through a parcel outlasts `unsend`, even from other parcels that its keys opened,
  and stays in nose-bot's diary. Otherwise, the game goes on as though it had never been mailed.
- The cousin's turn ends with its one move, or with `done`.
- There's no night when the post is empty.
- A loose key is one that's mailed by itself. The cousin sees it, but can't use it without spending the
  night's move on a copy. A key that's found inside a box is obtained at once, for free and for good.
- A new key doesn't open a box that has gone by. The cousin opens only what's in the post now.
- Each side can tell when the other's turn ended, and what that gives away is accepted. For example, a
  night that runs out of time tells the family that no key was copied.
- The family sees all its own things and moves, but not the cousin's keys, copies or peeks. It learns
  of a peek on the birthday, and of the keys when the game ends.
- The cousin is always shown a parcel's sender, addressee and outermost thing, and its padlocks.
- What a present is stays secret until the cousin sees it, or a birthday announces it. A late one's is
  never announced.
- A relative's key works only while it's loose in their hand, and isn't used up. A key can be locked
  in its own box, for good.
- `open` gives its player the padlocks and the contents. Boxes that were inside stay shut.
- On a birthday, recipients also use keys that they can unpack, at no cost in moves. Only the present
  comes out, and its boxes stay locked as they were.
- A late present stays in play, but is never scored again, even if it arrives or is seen. It's
  unwrapped on a later birthday, if its recipient can get at it then.
- Equal scores are a draw.
- Copying a key that the cousin already has is refused, and doesn't use up the night.
- While anyone is connected, a day or a night lasts at most 5 minutes, with a warning a minute before.
  Unused moves are lost.
- A player who quits or is cut off in a game keeps their place, which only their ticket gets back.
  Rejoining ends the old connection. Once they've been away for a minute, turns don't wait for them.
- But while no relative is connected, a day lasts until its deadline, unless every relative's latest
  connection ended with `quit`. The first relative back, by day or by night, gives each one who's still
  away a fresh minute, even one who quit.
- Everyone reads "Time's up." when a turn reaches its deadline, or ends without a player of that side
  who's no longer waited for. That's so even if the absent player was done, or the line would tell the
  cousin that they weren't.
- The last `cousin` or `cousin computer` decides the part. A person gets it for one game. Nose-bot keeps
  it until a person types `cousin` or the room ends, and doesn't get it back when that person has played
  or left.
- A room that has chosen the computer still takes five people, though only 2 to 4 can start. "That's
  enough to play" comes when a third person joins, whoever is to be the cousin.
- Nose-bot's night looks to the family just like a person's, but takes no time, and has no "Time's up."
  It has no ticket or place in the room, never chats, and never counts as connected or away.
- Any key that nose-bot can see makes a parcel worth delaying on a year's last night, even one that it
  has. Each key or parcel that fits a line of its list is as likely as any other.
- The diary is shown only when a game has been played to its end. Within one send or copy, the copy comes
  first, then keys, then presents, each in the order that a human cousin is told them. What a copy
  brings about is dated that night.
- A player who's away when a game ends loses their place. One who stays keeps their ticket for the next
  game, and it then shows only that game's ending.
- A `rejoin` from a connection that's already in a room is refused, and shows no ending.
- A room has no password. Anyone who knows its name can join it before a game, and start one.
- Nobody can join a game that has begun. A room with no game ends when its last player has gone.
- A game is kept for 10 minutes after its last connection goes, and stands still meanwhile. Then it
  ends, and the room's name is free. It ends at once if every player's latest connection ended with
  `quit`.
- At most 1,000 such games are kept. To keep one more, the one that has been deserted longest ends.
- The first rejoin of a kept game gives its day or night a fresh 5 minutes, with the warning. For those
  5 minutes, that turn and any later ones wait for absent players too. A turn that ended stays ended.
  There's no limit on these restarts, so a player who's the only one connected can keep a game for ever.
- A player counts as connected until the server notices otherwise. If a network fails without closing
  its connections, the game's clock runs on until then.
- Names of rooms and players are up to 16 letters and digits, and case is ignored.
- A line has at most 512 bytes of UTF-8, with no control characters. A refusal begins with `!`, and
  leaves the connection open.
- After a burst of 50, a client's lines are slowed to 10 a second. One that's too long counts once
  for each 512 bytes. Joining a room again, or rejoining it, earns no fresh burst.
- Being slowed holds up only what a client sends. It's still sent its output, and loses no line.
- A client is disconnected if it falls 64 KB behind, takes none of its waiting output for a minute, or
  is silent for an hour.
