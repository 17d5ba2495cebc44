// What a ticket shows once its game is over.
import server/scenarios { close, write_bytes }
import ./replies { bad_ticket, game_over, rejoined_elsewhere }
import ./scenes { end_day, gather, receive, send, start_game, with_server }

// Plays the computer until ann has ended the last day, after bob. Returns the ending that she read.
fn finish_after_bob(is_bob_cut_off: Bool) -> Text {
  for _ in 0..8 { end_day() }
  _ = send("bob", "done\n")
  if is_bob_cut_off { close("bob") }
  (_, rest) = send("ann", "done\n").cut_text("\n\n")
  ending = (rest else panic("the game didn't end")).trim_suffix("Type `start` to play again.\n")
  expect ending == """
    == Cousin nose-bot wins. Family 0, cousin 6. ==
    Keys in nose-bot's pockets: pink-key, teal-key.
    The diary of nose-bot:
      Began with pink-key, teal-key.

    """
  ending
}

// Sends the first lines of a new connection, and returns what follows the welcome.
fn send_afresh(connection: Str, text: Str) -> Text {
  expect receive(connection).starts_with("Welcome")
  send(connection, text)
}

test "a player who was away at the end reads the ending, until the next game" with scenarios {
  with_server(() => {
    rejoin = start_game(cousin: :computer, deal: :pink_and_teal)["bob"]
    ending = finish_after_bob(is_bob_cut_off: true)
    expect send_afresh("bob", rejoin) == ending + game_over
    expect send("bob", rejoin) == ending + game_over
    expect send("bob", "look\n") == "! First type: join ROOM NAME\n"
    expect send("ann", "start\n") == "! With the computer, it takes 2 to 4 players.\n"
    expect send("bob", "join attic bob\n").ends_with("In the room: ann, bob.\n")
    expect send("bob", rejoin) == "! You're already in a room.\n"

    // The old ticket doesn't get the place of a new player with the same name.
    expect send_afresh("phone", rejoin) == ending + game_over
    expect send("ann", "start\n").contains("The family is ann, bob.")
    expect send("phone", rejoin) == bad_ticket
  })
}

test "a game's ending goes with its room" with scenarios {
  with_server(() => {
    rejoin = start_game(cousin: :computer, deal: :pink_and_teal)["bob"]
    ending = finish_after_bob(is_bob_cut_off: true)
    expect send_afresh("bob", rejoin) == ending + game_over
    expect send("ann", "quit\n") == "Goodbye.\n"
    expect send("bob", rejoin) == bad_ticket
    gather("attic", ["cat"])
    expect send("bob", rejoin) == bad_ticket
  })
}

test "a player who kept their place reads the ending on a rejoin, and a newcomer doesn't"
    with scenarios {
  with_server(() => {
    rejoin = start_game(cousin: :computer, deal: :pink_and_teal)["bob"]
    ending = finish_after_bob(is_bob_cut_off: false)
    expect send_afresh("phone", rejoin) == ending + "bob is back.\nIn the room: ann, bob.\n"
    last_words = write_bytes("bob", "", 1s)
    expect last_words.is_closed() and last_words.bytes().ends_with(rejoined_elsewhere)
    expect receive("ann") == "bob is back.\n"
    expect send_afresh("laptop", gather("attic", ["cat"])["cat"])
      == "cat is back.\nIn the room: ann, bob, cat.\n"
  })
}
