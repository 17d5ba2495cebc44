// These tests run the real main on a simulated network and clock.
import tasks
import server/scenarios { close }
import ./tests/scenes { Deal, end_day, end_game, gather, receive, send, start_game, with_server }

test "the computer's night takes no time, and doesn't show whether it copied" with scenarios {
  deal = each(Deal.all)
  with_server(() => {
    start_game(cousin: :computer, deal: deal)
    _ = send("ann", "send red-key to bob\n")
    began = Clock.monotonic()
    expect end_day() == """

      == Year 1, night 1. Birthday in 4 days. Family 0, cousin 0. Delays left: 3. ==
      nose-bot is going through the post...
      Delivered: red-key, from ann to bob.

      == Year 1, day 2. Birthday in 3 days. Family 0, cousin 0. Delays left: 3. ==

      """
    expect Clock.monotonic() - began < 500ms
    for _ in 0..7 { end_day() }
    expect end_day().contains(match deal {
      :red_and_blue => "Keys in nose-bot's pockets: red-key, blue-key.\n"
      :pink_and_teal => "Keys in nose-bot's pockets: pink-key, teal-key, red-key.\n"
    })
  })
}

test "the computer delays a shut box on the last night, whatever is in it" with scenarios {
  (contents, day, deal) = (each("gift1", "crate"), each(3, 4), each(Deal.all))
  with_server(() => {
    start_game(cousin: :computer, deal: deal)
    _ = send("ann", "put {contents} in tin\nlock tin with red\nlock tin with pink\n")
    for _ in 1..day { end_day() }
    _ = send("ann", "send tin to bob\n")
    night = end_day()
    if day == 3 {
      expect night.contains("Delivered: tin, from ann to bob.\n")
      expect night.ends_with("Delays left: 3. ==\n")
    } else {
      expect night.contains("Held up: tin, from ann to bob.\n")
      expect night.contains("gift1, from ann to bob, is late")
      expect night.ends_with(
        "== Year 2, day 1. Birthday in 3 days. Family 0, cousin 2. Delays left: 2. ==\n"
      )
    }
  })
}

test "the computer spends a spare delay early, and keeps one for each birthday" with scenarios {
  with_server(() => {
    family = ["ann", "bob", "cat"]
    start_game(family, :computer)
    expect send("ann", "look\n").contains("Delays left: 4.")
    _ = send("ann", "put gift1 in tin\nlock tin with red\nlock tin with pink\n")
    _ = send("bob", "put gift2 in trunk\nlock trunk with blue\nlock trunk with teal\n")
    end_day(family)
    _ = send("ann", "send tin to bob\n")
    expect end_day(family).contains("Held up: tin, from ann to bob.\n")
    _ = send("bob", "send trunk to cat\n")
    night = end_day(family)
    expect night.contains("Delivered: tin, from ann to bob.\nDelivered: trunk, from bob to cat.\n")
    expect night.ends_with("Delays left: 3. ==\n")
  })
}

test "relatives who finish at once give the computer just one move" with scenarios {
  with_server(() => {
    start_game(cousin: :computer)
    lines = [("ann", "send red-key bob\ndone\n"), ("bob", "send blue-key ann\ndone\n")]
    replies = simulate(only: [], () => tasks.map(lines, ((name, text)) => send(name, text)))
    for heard in replies {
      expect heard.count("nose-bot is going through the post...") == 1
      expect heard.count("Delivered: ") == 2 and heard.count("== Year 1, day ") == 1
    }
  })
}

test "the computer's diary comes after its keys, and each game has a fresh one" with scenarios {
  with_server(() => {
    start_game(cousin: :computer, deal: :pink_and_teal)
    _ = send("ann", "put gift1 in tin\nput red-key in tin\nsend tin to bob\n")
    _ = send("bob", "send blue-key to ann\n")
    expect end_game(9) == """
      Cousin nose-bot wins. Family 0, cousin 7. ==
      Keys in nose-bot's pockets: pink-key, teal-key, red-key, blue-key.
      The diary of nose-bot:
        Began with pink-key, teal-key.
        Year 1, day 1: found red-key.
        Year 1, day 1: peeked at gift1.
        Year 1, night 1: copied blue-key.
      Type `start` to play again.

      """

    Random.below.answer_next(Deal.red_and_blue.seed)
    expect send("ann", "start\n").contains("The nosy cousin is nose-bot.")
    expect end_game(9)
      .ends_with("nose-bot:\n  Began with red-key, blue-key.\nType `start` to play again.\n")
  })
}

test "the diary dates a peek by the send or the copy that brought it about" with scenarios {
  deal = each(Deal.all)
  with_server(() => {
    start_game(cousin: :computer, deal: deal)
    _ = send("ann", "send red to bob\n")
    for _ in 1..4 { end_day() }
    _ = send("bob", "put gift2 in trunk\nlock trunk with red\nsend trunk to ann\n")
    _ = send("ann", "send red-key to bob\n")
    night = end_day()
    expect night.contains("as nose-bot has told everyone. (cousin +2)")
    entries = end_game(5).lines().filter(line => line.starts_with("  Year"))
    if deal == :red_and_blue {
      expect night.count("Held up") == 1 and night.contains("Held up: red-key, from ann to bob.")
      expect entries == ["  Year 1, day 4: peeked at gift2.", "  Year 1, night 4: delayed red-key."]
    } else {
      expect not night.contains("Held up")
      expect entries
        == ["  Year 1, night 4: copied red-key.", "  Year 1, night 4: peeked at gift2."]
    }
  })
}

const family_of_three = ["ann", "bob", "cat"]

test "a parcel that's taken back leaves the post, and another can be mailed" with scenarios {
  with_server(() => {
    start_game(family_of_three, deal: :pink_and_teal)
    expect send("ann", "help\n").contains("\n  unsend ")
    _ = send("ann", "send red-key to bob\n")
    for name in ["bob", "cat", "dan"] { _ = receive(name) }
    for heard in [send("ann", "unsend\n"), receive("bob"), receive("cat")] {
      expect heard == "ann takes red-key back from the post. 3 moves left.\n"
    }

    expect receive("dan") == "ann takes red-key back from the post.\n"
    for name in ["ann", "bob", "cat", "dan"] {
      expect send(name, "look\n").contains("\nThe post is empty.\n")
    }

    _ = send("ann", "send red to bob\n")
    end_day(family_of_three)
    _ = receive("dan")
    expect send("dan", "copy red-key\n") == "! That key isn't loose in the post.\n"
    expect send("dan", "done\n").contains("== Year 1, day 2.")
    expect receive("bob").contains("  padlocks  red, blue, teal, purple\n")
    expect receive("ann").contains("  keys      red-key, pink-key, orange-key\n")
  })
}

test "a box comes back as it was packed, and can go to someone else" with scenarios {
  with_server(() => {
    start_game(family_of_three)
    _ = send("ann", "put gift1 in tin\nlock tin with red\nlock tin with pink\n")
    end_day(family_of_three)
    _ = receive("dan")
    _ = send("ann", "send tin to cat\n")
    expect send("ann", "unsend\n") == "ann takes tin back from the post. 3 moves left.\n"
    expect receive("dan").ends_with("to cat.\nann takes tin back from the post.\n")
    for heard in [send("ann", "send tin to bob\n"), receive("bob"), receive("cat")] {
      expect heard.lines().last()
        == "ann mails tin [locked: red, pink; holds: gift1 for bob] to bob. 2 moves left."
    }

    end_day(family_of_three)
    _ = receive("dan")
    expect send("dan", "done\n")
      .starts_with("Delivered: tin, from ann to bob.\n\n== Year 1, day 3.")
  })
}

test "other moves stand when a parcel is taken back, and an empty post has no night"
    with scenarios {
  with_server(() => {
    start_game(family_of_three)
    _ = send("ann", "send orange to bob\nput gift1 in tin\nlock tin with red\n")
    for heard in [send("ann", "unsend\n"), receive("bob"), receive("cat")] {
      expect heard.lines().last() == "ann takes orange back from the post. 1 move left."
    }

    expect send("ann", "look\n").contains("tin [locked: red; holds: gift1 for bob]")
    expect send("ann", "lock tin with orange\n")
      == "ann snaps the orange padlock on the tin. 0 moves left.\nType `done` to end your turn.\n"
    expect send("ann", "send tin to bob\n") == "! You have no moves left. Type `done`.\n"
    end_day(family_of_three)
    expect receive("dan").contains("ann takes orange back from the post.\n\n== Year 1, day 2.")
  })
}

test "only a parcel's sender can take it back, once, and in their turn" with scenarios {
  with_server(() => {
    gather("cellar", ["eve"])
    expect send("eve", "unsend\n") == "! No game is going on. Type `start` to begin one.\n"
    start_game(family_of_three)
    _ = send("ann", "send red to bob\n")
    for name in ["bob", "dan"] { _ = receive(name) }
    expect send("bob", "unsend\n") == "! You have no parcel to take back.\n"
    expect send("dan", "unsend\n") == "! Only a relative can do that.\n"
    expect send("ann", "unsend red\n") == "! Type it as: unsend\n"
    expect send("ann", "unsend\n") == "ann takes red back from the post. 3 moves left.\n"
    expect send("ann", "unsend\n") == "! You have no parcel to take back.\n"
    _ = send("ann", "send pink to cat\n")
    expect send("ann", "send red to bob\n") == "! You can mail only one parcel a day.\n"
    expect send("ann", "done\nunsend\n") == "ann is done for the day.\n! It isn't your turn.\n"
    for name in ["bob", "cat"] { _ = send(name, "done\n") }
    for name in ["ann", "bob", "dan"] { expect receive(name).contains("== Year 1, night 1.") }
    for name in family_of_three { expect send(name, "unsend\n") == "! It isn't your turn.\n" }
    expect send("dan", "unsend\n") == "! Only a relative can do that.\n"
  })
}

test "a parcel that's held up from an earlier day can't be taken back" with scenarios {
  with_server(() => {
    start_game(family_of_three)
    _ = send("ann", "send red to bob\n")
    end_day(family_of_three)
    _ = receive("dan")
    _ = send("dan", "delay red\n")
    _ = receive("ann")
    expect send("ann", "unsend\n") == "! You have no parcel to take back.\n"
    expect send("ann", "send pink to cat\nunsend\n")
      .ends_with("ann takes pink back from the post. 3 moves left.\n")
    expect send("ann", "look\n").contains("  padlocks  pink, orange\n")
    end_day(family_of_three)
    _ = receive("dan")
    expect send("dan", "done\n").starts_with(
      "Delivered: red, from ann to bob.\n\n"
        + "== Year 1, day 3. Birthday in 2 days. Family 0, cousin 0. Delays left: 3. =="
    )
  })
}

test "a parcel can be taken back after a rejoin" with scenarios {
  with_server(() => {
    rejoin = start_game(family_of_three)["ann"]
    _ = send("ann", "send red to bob\n")
    close("ann")
    _ = send("ann", rejoin)
    expect send("ann", "unsend\n") == "ann takes red back from the post. 3 moves left.\n"
  })
}

test "a loose key that's taken back ten times gives the computer nothing" with scenarios {
  with_server(() => {
    start_game(cousin: :computer, deal: :pink_and_teal)
    expect send("ann", "send red-key to bob\nunsend\n".repeat(10))
      == "ann mails red-key to bob. 2 moves left.\nann takes red-key back from the post. 3 moves left.\n".repeat(
        10
      )
    for _ in 0..8 { expect not end_day().contains("night") }
    last_day = end_day()
    expect not last_day.contains("night") and last_day.ends_with("""
      == Cousin nose-bot wins. Family 0, cousin 6. ==
      Keys in nose-bot's pockets: pink-key, teal-key.
      The diary of nose-bot:
        Began with pink-key, teal-key.
      Type `start` to play again.

      """)
  })
}

test "the computer keeps what it got from a parcel that's taken back, and says so" with scenarios {
  with_server(() => {
    start_game(cousin: :computer, deal: :pink_and_teal)
    _ = send(
      "ann",
      "put gift1 in tin\nput red-key in tin\n" + "send tin to bob\nunsend\n".repeat(2),
    )
    expect end_game(9) == """
      Cousin nose-bot wins. Family 0, cousin 7. ==
      Keys in nose-bot's pockets: pink-key, teal-key, red-key.
      The diary of nose-bot:
        Began with pink-key, teal-key.
        Year 1, day 1: found red-key.
        Year 1, day 1: peeked at gift1.
      Type `start` to play again.

      """
  })
}

test "relatives who take parcels back at once each get their own" with scenarios {
  with_server(() => {
    start_game(family_of_three)
    parcels = [("ann", "red", "bob"), ("bob", "blue", "cat"), ("cat", "gold", "ann")]
    _ = simulate(only: [], () => tasks.map(parcels, ((name, parcel, to)) => {
      send(name, "send {parcel} to {to}\nunsend\nunsend\n".repeat(3))
    }))

    heard = receive("dan")
    for (name, parcel, _) in parcels {
      expect heard.count("{name} takes {parcel} back from the post.\n") == 3
    }

    expect heard.count(" takes ") == 9
    expect send("ann", "look\n").ends_with("The post is empty.\nMoves left: ann 3, bob 3, cat 3.\n")
  })
}
