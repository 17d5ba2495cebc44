// These tests run the real main on a simulated network and clock.
import tasks
import server/scenarios { close, wait, write_bytes, write_bytes_until }
import ./tests/replies { bad_ticket, game_over, rejoined_elsewhere, warning }
import ./tests/scenes {
  Deal, end_day, end_game, gather, receive, receive_at, send, start_game, with_server,
}

test "only a player's own ticket gets their place back" with scenarios {
  with_server(() => {
    rejoin = start_game()["ann"]
    _ = send("ann", "put gift1 tin\n")
    close("ann")
    expect receive("dan") == "ann is away, and may come back.\n"
    expect send("spy", "join attic ann\n").ends_with("! A game is going on in that room.\n")
    expect send("spy", "rejoin attic {"0".repeat(32)}\n").starts_with("! That ticket is no good")
    expect send("dan", rejoin) == "! You're already in a room.\n"
    expect send("phone", rejoin).contains("tin [holds: gift1 for bob]")
    expect send("phone", "lock tin red\n") == "ann snaps the red padlock on the tin. 1 move left.\n"
  })
}

test "of two who rejoin at once, one keeps the place, and the old connection ends" with scenarios {
  with_server(() => {
    rejoin = start_game()["ann"]
    _ = simulate(only: [], () => tasks.map(["phone", "laptop"], name => send(name, rejoin)))
    expect write_bytes("ann", "", 1s).is_closed()
    expect receive("bob") == "ann is back.\nann is back.\n"
    replies = ["phone", "laptop"].map(name => send(name, "say hi\n"))
    expect replies.count(reply => reply.contains("<ann> hi")) == 1
  })
}

test "a relative's rejoin tells the cousin nothing of their packing" with scenarios {
  with_server(() => {
    rejoin = start_game()["ann"]
    _ = send("ann", "put gift1 in tin\n")
    close("ann")
    _ = send("ann", rejoin)
    expect receive("dan") == "ann is away, and may come back.\nann is back.\n"
  })
}

test "a relative's leaving doesn't tell the cousin whether they were done" with scenarios {
  typed = each("done\n", "")
  with_server(() => {
    start_game()
    _ = send("ann", typed)
    close("ann")
    expect receive("dan") == "ann is away, and may come back.\n"
  })
}

test "the warning doesn't tell the cousin who is done" with scenarios {
  typed = each("done\n", "")
  with_server(() => {
    start_game()
    began = Clock.monotonic()
    _ = send("ann", typed)
    expect receive_at("dan", began + 4m) == warning
  })
}

test "a day's end doesn't tell the cousin whether an absent relative was done" with scenarios {
  typed = each("done\n", "")
  with_server(() => {
    start_game()
    _ = send("ann", typed)
    close("ann")
    wait(2m)
    expect receive("dan") == "ann is away, and may come back.\n"
    _ = send("bob", "done\n")
    wait(1s)
    expect receive("dan").starts_with("Time's up.\n\n== Year 1, day 2.")
  })
}

test "the computer's night takes no time, and doesn't show whether it copied" with scenarios {
  deal = each(Deal.all)
  with_server(() => {
    start_game(cousin: :computer, deal: deal)
    _ = send("ann", "send red-key to bob\n")
    began = Clock.monotonic()
    expect end_day() == """

      == Year 1, night 1. Birthday in 4 days. Family 0, cousin 0. Delays left: 3. ==
      nose-bot is going through the post...
      Delivered: red-key, from ann to bob.

      == Year 1, day 2. Birthday in 3 days. Family 0, cousin 0. Delays left: 3. ==

      """
    expect Clock.monotonic() - began < 500ms
    for _ in 0..7 { end_day() }
    expect end_day().contains(match deal {
      :red_and_blue => "Keys in nose-bot's pockets: red-key, blue-key.\n"
      :pink_and_teal => "Keys in nose-bot's pockets: pink-key, teal-key, red-key.\n"
    })
  })
}

test "the computer delays a shut box on the last night, whatever is in it" with scenarios {
  (contents, day, deal) = (each("gift1", "crate"), each(3, 4), each(Deal.all))
  with_server(() => {
    start_game(cousin: :computer, deal: deal)
    _ = send("ann", "put {contents} in tin\nlock tin with red\nlock tin with pink\n")
    for _ in 1..day { end_day() }
    _ = send("ann", "send tin to bob\n")
    night = end_day()
    if day == 3 {
      expect night.contains("Delivered: tin, from ann to bob.\n")
      expect night.ends_with("Delays left: 3. ==\n")
    } else {
      expect night.contains("Held up: tin, from ann to bob.\n")
      expect night.contains("gift1, from ann to bob, is late")
      expect night.ends_with(
        "== Year 2, day 1. Birthday in 3 days. Family 0, cousin 2. Delays left: 2. ==\n"
      )
    }
  })
}

test "the computer spends a spare delay early, and keeps one for each birthday" with scenarios {
  with_server(() => {
    family = ["ann", "bob", "cat"]
    start_game(family, :computer)
    expect send("ann", "look\n").contains("Delays left: 4.")
    _ = send("ann", "put gift1 in tin\nlock tin with red\nlock tin with pink\n")
    _ = send("bob", "put gift2 in trunk\nlock trunk with blue\nlock trunk with teal\n")
    end_day(family)
    _ = send("ann", "send tin to bob\n")
    expect end_day(family).contains("Held up: tin, from ann to bob.\n")
    _ = send("bob", "send trunk to cat\n")
    night = end_day(family)
    expect night.contains("Delivered: tin, from ann to bob.\nDelivered: trunk, from bob to cat.\n")
    expect night.ends_with("Delays left: 3. ==\n")
  })
}

test "relatives who finish at once give the computer just one move" with scenarios {
  with_server(() => {
    start_game(cousin: :computer)
    lines = [("ann", "send red-key bob\ndone\n"), ("bob", "send blue-key ann\ndone\n")]
    replies = simulate(only: [], () => tasks.map(lines, ((name, text)) => send(name, text)))
    for heard in replies {
      expect heard.count("nose-bot is going through the post...") == 1
      expect heard.count("Delivered: ") == 2 and heard.count("== Year 1, day ") == 1
    }
  })
}

test "the computer's diary comes after its keys, and each game has a fresh one" with scenarios {
  with_server(() => {
    start_game(cousin: :computer, deal: :pink_and_teal)
    _ = send("ann", "put gift1 in tin\nput red-key in tin\nsend tin to bob\n")
    _ = send("bob", "send blue-key to ann\n")
    expect end_game(9) == """
      Cousin nose-bot wins. Family 0, cousin 7. ==
      Keys in nose-bot's pockets: pink-key, teal-key, red-key, blue-key.
      The diary of nose-bot:
        Began with pink-key, teal-key.
        Year 1, day 1: found red-key.
        Year 1, day 1: peeked at gift1.
        Year 1, night 1: copied blue-key.
      Type `start` to play again.

      """

    Random.below.answer_next(Deal.red_and_blue.seed)
    expect send("ann", "start\n").contains("The nosy cousin is nose-bot.")
    expect end_game(9)
      .ends_with("nose-bot:\n  Began with red-key, blue-key.\nType `start` to play again.\n")
  })
}

test "the diary dates a peek by the send or the copy that brought it about" with scenarios {
  deal = each(Deal.all)
  with_server(() => {
    start_game(cousin: :computer, deal: deal)
    _ = send("ann", "send red to bob\n")
    for _ in 1..4 { end_day() }
    _ = send("bob", "put gift2 in trunk\nlock trunk with red\nsend trunk to ann\n")
    _ = send("ann", "send red-key to bob\n")
    night = end_day()
    expect night.contains("as nose-bot has told everyone. (cousin +2)")
    entries = end_game(5).lines().filter(line => line.starts_with("  Year"))
    if deal == :red_and_blue {
      expect night.count("Held up") == 1 and night.contains("Held up: red-key, from ann to bob.")
      expect entries == ["  Year 1, day 4: peeked at gift2.", "  Year 1, night 4: delayed red-key."]
    } else {
      expect not night.contains("Held up")
      expect entries
        == ["  Year 1, night 4: copied red-key.", "  Year 1, night 4: peeked at gift2."]
    }
  })
}

const family_of_three = ["ann", "bob", "cat"]

test "a parcel that's taken back leaves the post, and another can be mailed" with scenarios {
  with_server(() => {
    start_game(family_of_three, deal: :pink_and_teal)
    expect send("ann", "help\n").contains("\n  unsend ")
    _ = send("ann", "send red-key to bob\n")
    for name in ["bob", "cat", "dan"] { _ = receive(name) }
    for heard in [send("ann", "unsend\n"), receive("bob"), receive("cat")] {
      expect heard == "ann takes red-key back from the post. 3 moves left.\n"
    }

    expect receive("dan") == "ann takes red-key back from the post.\n"
    for name in ["ann", "bob", "cat", "dan"] {
      expect send(name, "look\n").contains("\nThe post is empty.\n")
    }

    _ = send("ann", "send red to bob\n")
    end_day(family_of_three)
    _ = receive("dan")
    expect send("dan", "copy red-key\n") == "! That key isn't loose in the post.\n"
    expect send("dan", "done\n").contains("== Year 1, day 2.")
    expect receive("bob").contains("  padlocks  red, blue, teal, purple\n")
    expect receive("ann").contains("  keys      red-key, pink-key, orange-key\n")
  })
}

test "a box comes back as it was packed, and can go to someone else" with scenarios {
  with_server(() => {
    start_game(family_of_three)
    _ = send("ann", "put gift1 in tin\nlock tin with red\nlock tin with pink\n")
    end_day(family_of_three)
    _ = receive("dan")
    _ = send("ann", "send tin to cat\n")
    expect send("ann", "unsend\n") == "ann takes tin back from the post. 3 moves left.\n"
    expect receive("dan").ends_with("to cat.\nann takes tin back from the post.\n")
    for heard in [send("ann", "send tin to bob\n"), receive("bob"), receive("cat")] {
      expect heard.lines().last()
        == "ann mails tin [locked: red, pink; holds: gift1 for bob] to bob. 2 moves left."
    }

    end_day(family_of_three)
    _ = receive("dan")
    expect send("dan", "done\n")
      .starts_with("Delivered: tin, from ann to bob.\n\n== Year 1, day 3.")
  })
}

test "other moves stand when a parcel is taken back, and an empty post has no night"
    with scenarios {
  with_server(() => {
    start_game(family_of_three)
    _ = send("ann", "send orange to bob\nput gift1 in tin\nlock tin with red\n")
    for heard in [send("ann", "unsend\n"), receive("bob"), receive("cat")] {
      expect heard.lines().last() == "ann takes orange back from the post. 1 move left."
    }

    expect send("ann", "look\n").contains("tin [locked: red; holds: gift1 for bob]")
    expect send("ann", "lock tin with orange\n")
      == "ann snaps the orange padlock on the tin. 0 moves left.\nType `done` to end your turn.\n"
    expect send("ann", "send tin to bob\n") == "! You have no moves left. Type `done`.\n"
    end_day(family_of_three)
    expect receive("dan").contains("ann takes orange back from the post.\n\n== Year 1, day 2.")
  })
}

test "only a parcel's sender can take it back, once, and in their turn" with scenarios {
  with_server(() => {
    gather("cellar", ["eve"])
    expect send("eve", "unsend\n") == "! No game is going on. Type `start` to begin one.\n"
    start_game(family_of_three)
    _ = send("ann", "send red to bob\n")
    for name in ["bob", "dan"] { _ = receive(name) }
    expect send("bob", "unsend\n") == "! You have no parcel to take back.\n"
    expect send("dan", "unsend\n") == "! Only a relative can do that.\n"
    expect send("ann", "unsend red\n") == "! Type it as: unsend\n"
    expect send("ann", "unsend\n") == "ann takes red back from the post. 3 moves left.\n"
    expect send("ann", "unsend\n") == "! You have no parcel to take back.\n"
    _ = send("ann", "send pink to cat\n")
    expect send("ann", "send red to bob\n") == "! You can mail only one parcel a day.\n"
    expect send("ann", "done\nunsend\n") == "ann is done for the day.\n! It isn't your turn.\n"
    for name in ["bob", "cat"] { _ = send(name, "done\n") }
    for name in ["ann", "bob", "dan"] { expect receive(name).contains("== Year 1, night 1.") }
    for name in family_of_three { expect send(name, "unsend\n") == "! It isn't your turn.\n" }
    expect send("dan", "unsend\n") == "! Only a relative can do that.\n"
  })
}

test "a parcel that's held up from an earlier day can't be taken back" with scenarios {
  with_server(() => {
    start_game(family_of_three)
    _ = send("ann", "send red to bob\n")
    end_day(family_of_three)
    _ = receive("dan")
    _ = send("dan", "delay red\n")
    _ = receive("ann")
    expect send("ann", "unsend\n") == "! You have no parcel to take back.\n"
    expect send("ann", "send pink to cat\nunsend\n")
      .ends_with("ann takes pink back from the post. 3 moves left.\n")
    expect send("ann", "look\n").contains("  padlocks  pink, orange\n")
    end_day(family_of_three)
    _ = receive("dan")
    expect send("dan", "done\n").starts_with(
      "Delivered: red, from ann to bob.\n\n"
        + "== Year 1, day 3. Birthday in 2 days. Family 0, cousin 0. Delays left: 3. =="
    )
  })
}

test "a parcel can be taken back after a rejoin" with scenarios {
  with_server(() => {
    rejoin = start_game(family_of_three)["ann"]
    _ = send("ann", "send red to bob\n")
    close("ann")
    _ = send("ann", rejoin)
    expect send("ann", "unsend\n") == "ann takes red back from the post. 3 moves left.\n"
  })
}

test "a loose key that's taken back ten times gives the computer nothing" with scenarios {
  with_server(() => {
    start_game(cousin: :computer, deal: :pink_and_teal)
    expect send("ann", "send red-key to bob\nunsend\n".repeat(10))
      == "ann mails red-key to bob. 2 moves left.\nann takes red-key back from the post. 3 moves left.\n".repeat(
        10
      )
    for _ in 0..8 { expect not end_day().contains("night") }
    last_day = end_day()
    expect not last_day.contains("night") and last_day.ends_with("""
      == Cousin nose-bot wins. Family 0, cousin 6. ==
      Keys in nose-bot's pockets: pink-key, teal-key.
      The diary of nose-bot:
        Began with pink-key, teal-key.
      Type `start` to play again.

      """)
  })
}

test "the computer keeps what it got from a parcel that's taken back, and says so" with scenarios {
  with_server(() => {
    start_game(cousin: :computer, deal: :pink_and_teal)
    _ = send(
      "ann",
      "put gift1 in tin\nput red-key in tin\n" + "send tin to bob\nunsend\n".repeat(2),
    )
    expect end_game(9) == """
      Cousin nose-bot wins. Family 0, cousin 7. ==
      Keys in nose-bot's pockets: pink-key, teal-key, red-key.
      The diary of nose-bot:
        Began with pink-key, teal-key.
        Year 1, day 1: found red-key.
        Year 1, day 1: peeked at gift1.
      Type `start` to play again.

      """
  })
}

test "relatives who take parcels back at once each get their own" with scenarios {
  with_server(() => {
    start_game(family_of_three)
    parcels = [("ann", "red", "bob"), ("bob", "blue", "cat"), ("cat", "gold", "ann")]
    _ = simulate(only: [], () => tasks.map(parcels, ((name, parcel, to)) => {
      send(name, "send {parcel} to {to}\nunsend\nunsend\n".repeat(3))
    }))

    heard = receive("dan")
    for (name, parcel, _) in parcels {
      expect heard.count("{name} takes {parcel} back from the post.\n") == 3
    }

    expect heard.count(" takes ") == 9
    expect send("ann", "look\n").ends_with("The post is empty.\nMoves left: ann 3, bob 3, cat 3.\n")
  })
}

test "a connection that's replaced can't take the place back with a line that was waiting"
    with scenarios {
  is_in_game = each(true, false)
  with_server(() => {
    rejoin = gather("attic", ["ann", "bob", "dan"])["ann"]
    if is_in_game {
      _ = send("dan", "cousin\nstart\n")
      close("ann")
    }

    _ = write_bytes("phone", rejoin.repeat(80), 10ms)
    wait(1s)
    greeting = write_bytes("laptop", rejoin, 1s)
    expect greeting.bytes().contains("ann is back.") and not greeting.is_closed()
    last_words = write_bytes_until("phone", "", 5s, reply => reply.is_closed())
    expect last_words.is_closed() and last_words.bytes().ends_with(rejoined_elsewhere)
    expect receive("laptop") == ""
    heard = receive("bob")
    expect heard.count("ann is back.") == 2 and not heard.contains("ann leaves.")
    if is_in_game {
      expect send("laptop", "put gift1 in tin\n") == "ann puts gift1 in the tin. 2 moves left.\n"
    } else {
      expect send("laptop", "look\n") == "In the room: ann, bob, dan.\n"
    }
  })
}

// How many times a connection sends its `rejoin` line, and how many tenths of a second late.
type Repeats = Int where 1 <= it <= 80
type Lateness = Int where 0 <= it <= 12
type Attempts = List<(Repeats, Lateness)> where 1 <= it.size <= 4

test "however a player's rejoins race, each counts once, and just one connection is left" (
  attempts: Attempts,
  is_in_game: Bool,
) with scenarios {
  with_server(() => {
    rejoin = gather("attic", ["ann", "bob", "dan"])["ann"]
    if is_in_game { _ = send("dan", "cousin\nstart\n") }
    _ = receive("bob")
    replies = tasks.map_index(attempts.size, at => {
      (repeats, lateness) = attempts[at]
      _ = tasks.sleep(100ms * lateness)
      write_bytes_until("phone{at}", rejoin.repeat(repeats), 6s, reply => reply.is_closed())
    })

    expect replies.count(reply => not reply.is_closed()) == 1
    expect replies.all(reply => reply.is_closed() == reply.bytes().ends_with(rejoined_elsewhere))
    expect receive("bob") == "ann is back.\n".repeat(attempts.size)
  })
}

// Plays the computer until ann has ended the last day, after bob. Returns the ending that she read.
fn finish_after_bob(is_bob_cut_off: Bool) -> Text {
  for _ in 0..8 { end_day() }
  _ = send("bob", "done\n")
  if is_bob_cut_off { close("bob") }
  (_, rest) = send("ann", "done\n").cut_text("\n\n")
  ending = (rest else panic("the game didn't end")).trim_suffix("Type `start` to play again.\n")
  expect ending == """
    == Cousin nose-bot wins. Family 0, cousin 6. ==
    Keys in nose-bot's pockets: pink-key, teal-key.
    The diary of nose-bot:
      Began with pink-key, teal-key.

    """
  ending
}

// Sends the first lines of a new connection, and returns what follows the welcome.
fn send_afresh(connection: Str, text: Str) -> Text {
  expect receive(connection).starts_with("Welcome")
  send(connection, text)
}

test "a player who was away at the end reads the ending, until the next game" with scenarios {
  with_server(() => {
    rejoin = start_game(cousin: :computer, deal: :pink_and_teal)["bob"]
    ending = finish_after_bob(is_bob_cut_off: true)
    expect send_afresh("bob", rejoin) == ending + game_over
    expect send("bob", rejoin) == ending + game_over
    expect send("bob", "look\n") == "! First type: join ROOM NAME\n"
    expect send("ann", "start\n") == "! With the computer, it takes 2 to 4 players.\n"
    expect send("bob", "join attic bob\n").ends_with("In the room: ann, bob.\n")
    expect send("bob", rejoin) == "! You're already in a room.\n"

    // The old ticket doesn't get the place of a new player with the same name.
    expect send_afresh("phone", rejoin) == ending + game_over
    expect send("ann", "start\n").contains("The family is ann, bob.")
    expect send("phone", rejoin) == bad_ticket
  })
}

test "a game's ending goes with its room" with scenarios {
  with_server(() => {
    rejoin = start_game(cousin: :computer, deal: :pink_and_teal)["bob"]
    ending = finish_after_bob(is_bob_cut_off: true)
    expect send_afresh("bob", rejoin) == ending + game_over
    expect send("ann", "quit\n") == "Goodbye.\n"
    expect send("bob", rejoin) == bad_ticket
    gather("attic", ["cat"])
    expect send("bob", rejoin) == bad_ticket
  })
}

test "a player who kept their place reads the ending on a rejoin, and a newcomer doesn't"
    with scenarios {
  with_server(() => {
    rejoin = start_game(cousin: :computer, deal: :pink_and_teal)["bob"]
    ending = finish_after_bob(is_bob_cut_off: false)
    expect send_afresh("phone", rejoin) == ending + "bob is back.\nIn the room: ann, bob.\n"
    last_words = write_bytes("bob", "", 1s)
    expect last_words.is_closed() and last_words.bytes().ends_with(rejoined_elsewhere)
    expect receive("ann") == "bob is back.\n"
    expect send_afresh("laptop", gather("attic", ["cat"])["cat"])
      == "cat is back.\nIn the room: ann, bob, cat.\n"
  })
}
