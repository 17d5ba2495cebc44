// What the server says, where the tests of several subjects need it.

pub const warning = "60 seconds left for this turn.\n"
pub const rejoined_elsewhere = "! You've rejoined from somewhere else.\n"
pub const bad_ticket = "! That ticket is no good, or its game is over.\n"
pub const game_over = "That game is over. Type `join ROOM NAME` to play again.\n"

// The line that would rejoin, out of the reply to a `join`. It has no line ending.
pub fn rejoin_line(reply: Str) -> Text {
  (_, rest) = reply.cut_text("connect again and type: ")
  (rest else panic("there's no ticket in: {reply}")).lines()[0]
}
