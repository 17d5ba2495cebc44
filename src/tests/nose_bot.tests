// The computer's nights, and its diary.
import tasks
import server/scenarios
import ./scenes { Deal, end_day, end_game, send, start_game, with_server }

test "the computer's night takes no time, and doesn't show whether it copied" with scenarios {
  deal = each(Deal.all)
  with_server(() => {
    start_game(cousin: :computer, deal: deal)
    _ = send("ann", "send red-key to bob\n")
    began = Clock.monotonic()
    expect end_day() == """

      == Year 1, night 1. Birthday in 4 days. Family 0, cousin 0. Delays left: 3. ==
      nose-bot is going through the post...
      Delivered: red-key, from ann to bob.

      == Year 1, day 2. Birthday in 3 days. Family 0, cousin 0. Delays left: 3. ==

      """
    expect Clock.monotonic() - began < 500ms
    for _ in 0..7 { end_day() }
    expect end_day().contains(match deal {
      :red_and_blue => "Keys in nose-bot's pockets: red-key, blue-key.\n"
      :pink_and_teal => "Keys in nose-bot's pockets: pink-key, teal-key, red-key.\n"
    })
  })
}

test "the computer delays a shut box on the last night, whatever is in it" with scenarios {
  (contents, day, deal) = (each("gift1", "crate"), each(3, 4), each(Deal.all))
  with_server(() => {
    start_game(cousin: :computer, deal: deal)
    _ = send("ann", "put {contents} in tin\nlock tin with red\nlock tin with pink\n")
    for _ in 1..day { end_day() }
    _ = send("ann", "send tin to bob\n")
    night = end_day()
    if day == 3 {
      expect night.contains("Delivered: tin, from ann to bob.\n")
      expect night.ends_with("Delays left: 3. ==\n")
    } else {
      expect night.contains("Held up: tin, from ann to bob.\n")
      expect night.contains("gift1, from ann to bob, is late")
      expect night.ends_with(
        "== Year 2, day 1. Birthday in 3 days. Family 0, cousin 2. Delays left: 2. ==\n"
      )
    }
  })
}

test "the computer spends a spare delay early, and keeps one for each birthday" with scenarios {
  with_server(() => {
    family = ["ann", "bob", "cat"]
    start_game(family, :computer)
    expect send("ann", "look\n").contains("Delays left: 4.")
    _ = send("ann", "put gift1 in tin\nlock tin with red\nlock tin with pink\n")
    _ = send("bob", "put gift2 in trunk\nlock trunk with blue\nlock trunk with teal\n")
    end_day(family)
    _ = send("ann", "send tin to bob\n")
    expect end_day(family).contains("Held up: tin, from ann to bob.\n")
    _ = send("bob", "send trunk to cat\n")
    night = end_day(family)
    expect night.contains("Delivered: tin, from ann to bob.\nDelivered: trunk, from bob to cat.\n")
    expect night.ends_with("Delays left: 3. ==\n")
  })
}

test "relatives who finish at once give the computer just one move" with scenarios {
  with_server(() => {
    start_game(cousin: :computer)
    lines = [("ann", "send red-key bob\ndone\n"), ("bob", "send blue-key ann\ndone\n")]
    replies = simulate(only: [], () => tasks.map(lines, ((name, text)) => send(name, text)))
    for heard in replies {
      expect heard.count("nose-bot is going through the post...") == 1
      expect heard.count("Delivered: ") == 2 and heard.count("== Year 1, day ") == 1
    }
  })
}

test "the computer's diary comes after its keys, and each game has a fresh one" with scenarios {
  with_server(() => {
    start_game(cousin: :computer, deal: :pink_and_teal)
    _ = send("ann", "put gift1 in tin\nput red-key in tin\nsend tin to bob\n")
    _ = send("bob", "send blue-key to ann\n")
    expect end_game(9) == """
      Cousin nose-bot wins. Family 0, cousin 7. ==
      Keys in nose-bot's pockets: pink-key, teal-key, red-key, blue-key.
      The diary of nose-bot:
        Began with pink-key, teal-key.
        Year 1, day 1: found red-key.
        Year 1, day 1: peeked at gift1.
        Year 1, night 1: copied blue-key.
      Type `start` to play again.

      """

    Random.below.answer_next(Deal.red_and_blue.seed)
    expect send("ann", "start\n").contains("The nosy cousin is nose-bot.")
    expect end_game(9)
      .ends_with("nose-bot:\n  Began with red-key, blue-key.\nType `start` to play again.\n")
  })
}

test "the diary dates a peek by the send or the copy that brought it about" with scenarios {
  deal = each(Deal.all)
  with_server(() => {
    start_game(cousin: :computer, deal: deal)
    _ = send("ann", "send red to bob\n")
    for _ in 1..4 { end_day() }
    _ = send("bob", "put gift2 in trunk\nlock trunk with red\nsend trunk to ann\n")
    _ = send("ann", "send red-key to bob\n")
    night = end_day()
    expect night.contains("as nose-bot has told everyone. (cousin +2)")
    entries = end_game(5).lines().filter(line => line.starts_with("  Year"))
    if deal == :red_and_blue {
      expect night.count("Held up") == 1 and night.contains("Held up: red-key, from ann to bob.")
      expect entries == ["  Year 1, day 4: peeked at gift2.", "  Year 1, night 4: delayed red-key."]
    } else {
      expect not night.contains("Held up")
      expect entries
        == ["  Year 1, night 4: copied red-key.", "  Year 1, night 4: peeked at gift2."]
    }
  })
}
