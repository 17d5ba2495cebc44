# Reviews

## 2027-01-09, at 12bfea1
**No bug found.** But the first case below goes against the `unsend` ticket, and needs the owner's answer.

### What I tried
All of it was on the built server, over real sockets and in real time.
- 600 random games, 150 at once, with 2 to 4 relatives and a person or nose-bot. I wrote a model from
  README.md and NOTES.md, and compared each acceptance and refusal, what the cousin read of each parcel,
  the deliveries, scores and diary, and nose-bot's move on all five lines of its list. Four games stopped
  early, as my model didn't know that `copy gold` is short for `copy gold-key`. The other 596 agreed.
- Lines of 512 and 513 bytes, CRLF, tabs, capitals, emoji, bad UTF-8, a long line that ends in a command,
  a half-closed connection, and players named `to` and `computer`.
- The warning and the deadline by day and by night, an absent cousin, two rejoins at once, `unsend` after
  an outage, a rejoin after 595 and 604 seconds, and a restart, which ends every game as README.md says.
- 10,000 deserted games, through which the server stayed under 7 MB.

### For the owner to decide
Each of these follows README.md or NOTES.md, but could hurt a player. The worst is first.

1. **`unsend` doesn't save a present or a boxed key** (the open question in NOTES.md). Ann and bob play
   nose-bot. Ann types `send gift1 to bob` and `unsend`, and nobody moves again. The ticket says that the
   game and its score go "as though that parcel had never been mailed", which gives "Family 0, cousin 6"
   and an empty diary. The game ends "Family 0, cousin 7", with "peeked at gift1". Likewise, a cousin keeps
   pink-key after `put pink-key in tin`, `send tin to bob` and `unsend`. The family reads the same line as
   for a harmless `unsend`, so forgetting a padlock still costs the present.
2. **A family that's cut off for 70 seconds loses the whole game, if the cousin stays connected.** Ann and
   bob drop on day 1, as they would if they shared a router. After a minute, a day passes each second. At
   69 seconds, dan reads "Cousin dan wins. Family 0, cousin 6.", and their tickets are no good. Had dan
   dropped too, the game would have waited 10 minutes.
3. **A stranger can end every game that's waiting for a rejoin.** I deserted a game, and then one client
   started and deserted 1,000 more, which took 1.2 seconds. The first game's ticket was then refused.
4. **A stranger who guesses a room's name can start its game.** Ann and bob choose the computer. Mal types
   `join` and `start`, is a relative, and sees every hand. Nobody can remove mal or call the game off.
5. **A doubled `done` costs a day.** Against nose-bot, bob is done, and ann types `done` twice. The second
   ends her day 2, and her `send` gets "! It isn't your turn." Nothing takes a `done` back.
6. **A player who's away at the end never sees the result.** Bob types his last `done` and is cut off, and
   ann finishes. His `rejoin` is refused, though she's still in the room, so he misses the score and diary.
7. **A player who reads promptly can be told "! You fell too far behind."** One sends 60 blank lines, and so
   is being slowed. Three others then each send 48 `say` lines of 512 bytes at once, and the first is
   disconnected. Two others aren't enough, and it didn't happen to a player who wasn't being slowed.
