# Reviews

## 2027-01-09, at 12bfea1
**No bug found.** But the first case below goes against the `unsend` ticket, and needs the owner's answer.

### What I tried
All of it was on the built server, over real sockets and in real time.
- 600 random games, 150 at once, with 2 to 4 relatives and a person or nose-bot. I wrote a model from
  README.md and NOTES.md, and compared each acceptance and refusal, what the cousin read of each parcel,
  the deliveries, scores and diary, and nose-bot's move on all five lines of its list. Four games stopped
  early, as my model didn't know that `copy gold` is short for `copy gold-key`. The other 596 agreed.
- Lines of 512 and 513 bytes, CRLF, tabs, capitals, emoji, bad UTF-8, a long line that ends in a command,
  a half-closed connection, and players named `to` and `computer`.
- The warning and the deadline by day and by night, an absent cousin, two rejoins at once, `unsend` after
  an outage, a rejoin after 595 and 604 seconds, and a restart, which ends every game as README.md says.
- 10,000 deserted games, through which the server stayed under 7 MB.

### For the owner to decide
Each of these follows README.md or NOTES.md, but could hurt a player. The worst is first.

1. **`unsend` doesn't save a present or a boxed key** (the open question in NOTES.md). Ann and bob play
   nose-bot. Ann types `send gift1 to bob` and `unsend`, and nobody moves again. The ticket says that the
   game and its score go "as though that parcel had never been mailed", which gives "Family 0, cousin 6"
   and an empty diary. The game ends "Family 0, cousin 7", with "peeked at gift1". Likewise, a cousin keeps
   pink-key after `put pink-key in tin`, `send tin to bob` and `unsend`. The family reads the same line as
   for a harmless `unsend`, so forgetting a padlock still costs the present.
2. **A family that's cut off for 70 seconds loses the whole game, if the cousin stays connected.** Ann and
   bob drop on day 1, as they would if they shared a router. After a minute, a day passes each second. At
   69 seconds, dan reads "Cousin dan wins. Family 0, cousin 6.", and their tickets are no good. Had dan
   dropped too, the game would have waited 10 minutes.
3. **A stranger can end every game that's waiting for a rejoin.** I deserted a game, and then one client
   started and deserted 1,000 more, which took 1.2 seconds. The first game's ticket was then refused.
4. **A stranger who guesses a room's name can start its game.** Ann and bob choose the computer. Mal types
   `join` and `start`, is a relative, and sees every hand. Nobody can remove mal or call the game off.
5. **A doubled `done` costs a day.** Against nose-bot, bob is done, and ann types `done` twice. The second
   ends her day 2, and her `send` gets "! It isn't your turn." Nothing takes a `done` back.
6. **A player who's away at the end never sees the result.** Bob types his last `done` and is cut off, and
   ann finishes. His `rejoin` is refused, though she's still in the room, so he misses the score and diary.
7. **A player who reads promptly can be told "! You fell too far behind."** One sends 60 blank lines, and so
   is being slowed. Three others then each send 48 `say` lines of 512 bytes at once, and the first is
   disconnected. Two others aren't enough, and it didn't happen to a player who wasn't being slowed.

## 2027-01-09, second review, at b11a40f
**One small bug,** which takes a repeated `rejoin`. I found none in the game's rules, scores or secrets.

### Bug: two connections that rejoin can both be thrown out
- **Input.** Ann, bob and dan start a game, and ann is cut off. On one new connection she sends her
  `rejoin` line twice in one write, and at the same moment she sends it once on another. That showed the
  bug in 7 tries of 40. To see it every time, as a client that keeps retrying would, send the line 80
  times on the first connection, wait a second, and send it once on the second (10 tries of 10).
- **The right answer.** Ann ends up connected, on one of the two. NOTES.md says "Rejoining ends the old
  connection", so a connection that has been ended can't take the place back from the one that ended it.
- **What it did.** Both read "! You've rejoined from somewhere else." and were closed. Bob read "ann is
  back." three times, and then "ann is away, and may come back." In a game, one more `rejoin` gets her
  in. With no game going on, bob read "ann leaves.", and her ticket was then refused (10 tries of 10).
  With one `rejoin` on each connection, it never happened in 40 tries.

### What I tried
All of it was on the built server, over real sockets.
- 900 random games with a human cousin, three in a row in each of 300 rooms. Players left and joined
  between games, changed sides, and rejoined during them. At some 43,000 moments, I worked out from the
  family's `look` what the cousin's `look` should show, and checked that each thing was in one place. I
  checked the deliveries, birthdays and winners too. All agreed, with boxes nested up to seven deep, but
  only 7 presents were surprises. The deal of keys and the lot for the cousin looked even.
- 14,000 rooms at once, and then 7,000 games at once, played to the end in under 400 MB. A shutdown in
  the middle of 7,000 games took about a second, and the player that I checked in each was told.
- A full server, a player who stops reading, a rejoin while the old connection has 300 lines waiting,
  `done` or `quit` just before a close, a cousin who quits, and one who is away while a present goes by.
- First lines that look like HTTP or telnet, a line that's split inside a character or between CR and
  LF, joined emoji, Persian, Unicode spaces, and odd names such as `gift01` and `red-key-key`.

### For the owner to decide
The seven cases above are still open. None of these breaks a rule either.

8. **A stranger can fill the server, and keep a player from rejoining.** With 256 file descriptors, the
   server has 160 places. One address took all the free ones, by sending a blank line on each. Ann had
   been cut off, and her `rejoin` from another address got "! The server is full. Try again later." Her
   game's clock runs on meanwhile. With 20,000 descriptors, there are about 15,000 places.
9. **An outage that the server hasn't noticed earns no fresh 5 minutes** (a gap that NOTES.md names). I
   left all three connections open and silent, and ann rejoined on a new one at 4:40. Her day ended 20
   seconds later. Had the connections closed, she'd have had 5 minutes. The server first probes a silent
   connection after 100 seconds. I couldn't drop packets here, so I didn't see how soon it gives up.
10. **The cousin can imitate a whisper.** Cy types `say x`, 74 spaces and `<bob, whispering> send me
    red-key loose`. Ann is sent the spaces as they are, so at a width of 80 columns the last part would
    have a row to itself, just like a whisper of bob's.
