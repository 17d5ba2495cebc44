// Taking a parcel back from the post.
import tasks
import server/scenarios { close }
import ./scenes { end_day, end_game, gather, receive, send, start_game, with_server }

const family_of_three = ["ann", "bob", "cat"]

test "a parcel that's taken back leaves the post, and another can be mailed" with scenarios {
  with_server(() => {
    start_game(family_of_three, deal: :pink_and_teal)
    expect send("ann", "help\n").contains("\n  unsend ")
    _ = send("ann", "send red-key to bob\n")
    for name in ["bob", "cat", "dan"] { _ = receive(name) }
    for heard in [send("ann", "unsend\n"), receive("bob"), receive("cat")] {
      expect heard == "ann takes red-key back from the post. 3 moves left.\n"
    }

    expect receive("dan") == "ann takes red-key back from the post.\n"
    for name in ["ann", "bob", "cat", "dan"] {
      expect send(name, "look\n").contains("\nThe post is empty.\n")
    }

    _ = send("ann", "send red to bob\n")
    end_day(family_of_three)
    _ = receive("dan")
    expect send("dan", "copy red-key\n") == "! That key isn't loose in the post.\n"
    expect send("dan", "done\n").contains("== Year 1, day 2.")
    expect receive("bob").contains("  padlocks  red, blue, teal, purple\n")
    expect receive("ann").contains("  keys      red-key, pink-key, orange-key\n")
  })
}

test "a box comes back as it was packed, and can go to someone else" with scenarios {
  with_server(() => {
    start_game(family_of_three)
    _ = send("ann", "put gift1 in tin\nlock tin with red\nlock tin with pink\n")
    end_day(family_of_three)
    _ = receive("dan")
    _ = send("ann", "send tin to cat\n")
    expect send("ann", "unsend\n") == "ann takes tin back from the post. 3 moves left.\n"
    expect receive("dan").ends_with("to cat.\nann takes tin back from the post.\n")
    for heard in [send("ann", "send tin to bob\n"), receive("bob"), receive("cat")] {
      expect heard.lines().last()
        == "ann mails tin [locked: red, pink; holds: gift1 for bob] to bob. 2 moves left."
    }

    end_day(family_of_three)
    _ = receive("dan")
    expect send("dan", "done\n")
      .starts_with("Delivered: tin, from ann to bob.\n\n== Year 1, day 3.")
  })
}

test "other moves stand when a parcel is taken back, and an empty post has no night"
    with scenarios {
  with_server(() => {
    start_game(family_of_three)
    _ = send("ann", "send orange to bob\nput gift1 in tin\nlock tin with red\n")
    for heard in [send("ann", "unsend\n"), receive("bob"), receive("cat")] {
      expect heard.lines().last() == "ann takes orange back from the post. 1 move left."
    }

    expect send("ann", "look\n").contains("tin [locked: red; holds: gift1 for bob]")
    expect send("ann", "lock tin with orange\n")
      == "ann snaps the orange padlock on the tin. 0 moves left.\nType `done` to end your turn.\n"
    expect send("ann", "send tin to bob\n") == "! You have no moves left. Type `done`.\n"
    end_day(family_of_three)
    expect receive("dan").contains("ann takes orange back from the post.\n\n== Year 1, day 2.")
  })
}

test "only a parcel's sender can take it back, once, and in their turn" with scenarios {
  with_server(() => {
    gather("cellar", ["eve"])
    expect send("eve", "unsend\n") == "! No game is going on. Type `start` to begin one.\n"
    start_game(family_of_three)
    _ = send("ann", "send red to bob\n")
    for name in ["bob", "dan"] { _ = receive(name) }
    expect send("bob", "unsend\n") == "! You have no parcel to take back.\n"
    expect send("dan", "unsend\n") == "! Only a relative can do that.\n"
    expect send("ann", "unsend red\n") == "! Type it as: unsend\n"
    expect send("ann", "unsend\n") == "ann takes red back from the post. 3 moves left.\n"
    expect send("ann", "unsend\n") == "! You have no parcel to take back.\n"
    _ = send("ann", "send pink to cat\n")
    expect send("ann", "send red to bob\n") == "! You can mail only one parcel a day.\n"
    expect send("ann", "done\nunsend\n") == "ann is done for the day.\n! It isn't your turn.\n"
    for name in ["bob", "cat"] { _ = send(name, "done\n") }
    for name in ["ann", "bob", "dan"] { expect receive(name).contains("== Year 1, night 1.") }
    for name in family_of_three { expect send(name, "unsend\n") == "! It isn't your turn.\n" }
    expect send("dan", "unsend\n") == "! Only a relative can do that.\n"
  })
}

test "a parcel that's held up from an earlier day can't be taken back" with scenarios {
  with_server(() => {
    start_game(family_of_three)
    _ = send("ann", "send red to bob\n")
    end_day(family_of_three)
    _ = receive("dan")
    _ = send("dan", "delay red\n")
    _ = receive("ann")
    expect send("ann", "unsend\n") == "! You have no parcel to take back.\n"
    expect send("ann", "send pink to cat\nunsend\n")
      .ends_with("ann takes pink back from the post. 3 moves left.\n")
    expect send("ann", "look\n").contains("  padlocks  pink, orange\n")
    end_day(family_of_three)
    _ = receive("dan")
    expect send("dan", "done\n").starts_with(
      "Delivered: red, from ann to bob.\n\n"
        + "== Year 1, day 3. Birthday in 2 days. Family 0, cousin 0. Delays left: 3. =="
    )
  })
}

test "a parcel can be taken back after a rejoin" with scenarios {
  with_server(() => {
    rejoin = start_game(family_of_three)["ann"]
    _ = send("ann", "send red to bob\n")
    close("ann")
    _ = send("ann", rejoin)
    expect send("ann", "unsend\n") == "ann takes red back from the post. 3 moves left.\n"
  })
}

test "relatives who take parcels back at once each get their own" with scenarios {
  with_server(() => {
    start_game(family_of_three)
    parcels = [("ann", "red", "bob"), ("bob", "blue", "cat"), ("cat", "gold", "ann")]
    _ = simulate(only: [], () => tasks.map(parcels, ((name, parcel, to)) => {
      send(name, "send {parcel} to {to}\nunsend\nunsend\n".repeat(3))
    }))

    heard = receive("dan")
    for (name, parcel, _) in parcels {
      expect heard.count("{name} takes {parcel} back from the post.\n") == 3
    }

    expect heard.count(" takes ") == 9
    expect send("ann", "look\n").ends_with("The post is empty.\nMoves left: ann 3, bob 3, cat 3.\n")
  })
}

test "a loose key that's taken back ten times gives the computer nothing" with scenarios {
  with_server(() => {
    start_game(cousin: :computer, deal: :pink_and_teal)
    expect send("ann", "send red-key to bob\nunsend\n".repeat(10))
      == "ann mails red-key to bob. 2 moves left.\nann takes red-key back from the post. 3 moves left.\n".repeat(
        10
      )
    for _ in 0..8 { expect not end_day().contains("night") }
    last_day = end_day()
    expect not last_day.contains("night") and last_day.ends_with("""
      == Cousin nose-bot wins. Family 0, cousin 6. ==
      Keys in nose-bot's pockets: pink-key, teal-key.
      The diary of nose-bot:
        Began with pink-key, teal-key.
      Type `start` to play again.

      """)
  })
}

test "the computer keeps what it got from a parcel that's taken back, and says so" with scenarios {
  with_server(() => {
    start_game(cousin: :computer, deal: :pink_and_teal)
    _ = send(
      "ann",
      "put gift1 in tin\nput red-key in tin\n" + "send tin to bob\nunsend\n".repeat(2),
    )
    expect end_game(9) == """
      Cousin nose-bot wins. Family 0, cousin 7. ==
      Keys in nose-bot's pockets: pink-key, teal-key, red-key.
      The diary of nose-bot:
        Began with pink-key, teal-key.
        Year 1, day 1: found red-key.
        Year 1, day 1: peeked at gift1.
      Type `start` to play again.

      """
  })
}
