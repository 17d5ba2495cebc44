// How long a game waits for players who are away.
import tasks
import server/scenarios { close, wait }
import ./replies { bad_ticket, warning }
import ./scenes { end_day, receive, receive_at, send, start_game, with_server }

// Cuts ann and bob off ten seconds into a game, as dan stays connected.
fn cut_family_off(began: MonotonicTime) {
  wait(began + 10s - Clock.monotonic())
  for name in ["ann", "bob"] { close(name) }
  expect receive("dan").count(" is away, and may come back.\n") == 2
}

fn cut_everyone_off() {
  for name in ["ann", "bob", "dan"] { close(name) }
}

// While others of the family are connected.

test "the game waits a minute for a player who's away, and then no longer" with scenarios {
  with_server(() => {
    start_game()
    close("ann")
    _ = send("bob", "done\n")
    wait(55s)
    expect receive("bob") == ""
    wait(5s)
    expect receive("bob").contains("== Year 1, day 2.")
    for _ in 0..8 {
      _ = send("bob", "done\n")
      wait(2s)
    }

    expect receive("dan").contains("== Cousin dan wins. Family 0, cousin 6. ==")
    expect send("dan", "look\n") == "In the room: bob, dan.\n"
  })
}

test "a relative has just a minute while another stays connected" with scenarios {
  with_server(() => {
    rejoins = start_game()
    began = Clock.monotonic()
    _ = send("bob", "done\n")
    wait(10s)
    close("ann")
    wait(30s)
    _ = send("phone", rejoins["bob"])  // He was never away, so this earns her nothing.
    expect receive_at("phone", began + 70s).starts_with("Time's up.\n\n== Year 1, day 2.")
  })
}

test "time isn't said to be up for a side whose players are all there" with scenarios {
  with_server(() => {
    rejoins = start_game()
    close("dan")
    wait(2m)
    _ = send("bob", "done\n")
    expect send("ann", "done\n").contains("ann is done for the day.\n\n== Year 1, day 2.")
    _ = send("dan", rejoins["dan"])
    close("bob")
    _ = send("ann", "send red-key bob\ndone\n")
    wait(2m)
    expect receive("dan").contains("Time's up.\n\n== Year 1, night 2.")
    expect send("dan", "done\n").starts_with("Delivered: red-key")
  })
}

test "time is up just once when the computer's night follows an absence" with scenarios {
  with_server(() => {
    rejoins = start_game(cousin: :computer)
    close("bob")
    wait(2m)
    _ = send("ann", "send red-key to bob\ndone\n")
    heard = receive("ann")  // The rooms' clock ticks once a second.
    expect heard.count("Time's up.") == 1 and heard.contains("Time's up.\n\n== Year 1, night 1.")
    expect heard.contains("== Year 1, day 2.")
    expect send("bob", rejoins["bob"]).contains("keys      red-key, blue-key, teal-key, purple-key")
  })
}

// While the whole family is away.

test "while the whole family is cut off, each day lasts its five minutes" with scenarios {
  with_server(() => {
    rejoin = start_game()["ann"]
    began = Clock.monotonic()
    _ = send("ann", "put gift1 in tin\n")
    cut_family_off(began)
    expect receive_at("dan", began + 4m) == warning
    expect receive_at("dan", began + 5m).starts_with("Time's up.\n\n== Year 1, day 2.")
    wait(began + 6m - Clock.monotonic())
    view = send("ann", rejoin)
    expect view.contains("== Year 1, day 2. Birthday in 3 days. Family 0, cousin 0.")
    expect view.contains("tin [holds: gift1 for bob]")
    expect view.ends_with("Moves left: ann 3, bob 3.\n")
    expect receive_at("ann", began + 9m + 1s) == warning
    expect receive_at("ann", began + 10m + 1s).starts_with("Time's up.\n\n== Year 1, day 3.")
  })
}

test "when the first relative is back, the others have a fresh minute" with scenarios {
  does_ann_return = each(false, true)
  with_server(() => {
    rejoins = start_game()
    began = Clock.monotonic()
    _ = send("bob", "done\n")
    cut_family_off(began)
    wait(began + 2m - Clock.monotonic())
    expect send("bob", rejoins["bob"]).ends_with("Moves left: ann 3, bob done.\n")
    if does_ann_return {
      wait(30s)
      expect send("ann", rejoins["ann"]).ends_with("Moves left: ann 3, bob done.\n")
      expect receive("bob") == "ann is back.\n"
      expect receive_at("bob", began + 4m) == warning
    }

    day_ends = began + if does_ann_return { 5m } else { 3m }
    expect receive_at("bob", day_ends).starts_with("Time's up.\n\n== Year 1, day 2.")
  })
}

test "a relative who quit has the fresh minute too, even if the first is back by night"
    with scenarios {
  with_server(() => {
    rejoins = start_game()
    began = Clock.monotonic()
    _ = send("ann", "send red to bob\n")
    end_day()
    wait(began + 10s - Clock.monotonic())
    close("bob")
    _ = send("ann", "quit\n")
    wait(began + 2m - Clock.monotonic())
    expect send("bob", rejoins["bob"]).contains("== Year 1, night 1.")
    wait(began + 140s - Clock.monotonic())
    _ = send("dan", "done\n")
    expect send("bob", "done\n").ends_with("bob is done for the day.\n")
    expect receive_at("bob", began + 3m).starts_with("Time's up.\n\n== Year 1, day 3.")
  })
}

test "a family that has quit isn't waited for" with scenarios {
  with_server(() => {
    start_game()
    began = Clock.monotonic()
    wait(10s)
    for name in ["ann", "bob"] { _ = send(name, "quit\n") }
    _ = receive("dan")
    expect receive_at("dan", began + 70s).starts_with("Time's up.\n\n== Year 1, day 2.")
    wait(8s)
    expect receive("dan").contains("== Cousin dan wins. Family 0, cousin 6. ==")
  })
}

test "a family is waited for if one was cut off, though the rest quit" with scenarios {
  with_server(() => {
    start_game()
    began = Clock.monotonic()
    wait(10s)
    _ = send("ann", "quit\n")
    close("bob")
    _ = receive("dan")
    expect receive_at("dan", began + 4m) == warning
    expect receive_at("dan", began + 5m).starts_with("Time's up.\n\n== Year 1, day 2.")
  })
}

test "the cousin's night goes on as usual while the family is cut off" with scenarios {
  with_server(() => {
    start_game()
    began = Clock.monotonic()
    _ = send("ann", "send red-key to bob\ndone\n")
    _ = send("bob", "done\n")
    cut_family_off(began)
    wait(2m)
    expect send("dan", "done\n").starts_with("Delivered: red-key, from ann to bob.\n")
    dawn = Clock.monotonic()
    expect receive_at("dan", dawn + 4m) == warning
    expect receive_at("dan", dawn + 5m).starts_with("Time's up.\n\n== Year 1, day 3.")
  })
}

// While everyone is away.

test "a game that everyone was cut off from comes back as it was, with a fresh five minutes"
    with scenarios {
  with_server(() => {
    rejoin = start_game()["ann"]
    _ = send("ann", "put gift1 in tin\n")
    _ = send("bob", "done\n")
    wait(2m)
    cut_everyone_off()
    wait(9m)
    expect send("eve", "join attic eve\n").ends_with("! A game is going on in that room.\n")
    came_back = Clock.monotonic()
    view = send("ann", rejoin)
    expect view.contains("== Year 1, day 1.") and view.contains("tin [holds: gift1 for bob]")
    expect view.ends_with("Moves left: ann 2, bob done.\n")
    expect receive_at("ann", came_back + 4m) == warning
    expect receive_at("ann", came_back + 5m).starts_with("Time's up.\n\n== Year 1, day 2.")
  })
}

test "after an outage, the cousin can't run out the family's day by coming back first"
    with scenarios {
  with_server(() => {
    rejoins = start_game()
    cut_everyone_off()
    wait(3m)
    expect send("dan", rejoins["dan"]).contains("dan is back.")
    wait(4m)
    view = send("bob", rejoins["bob"])
    expect view.contains("== Year 1, day 1.") and view.ends_with("Moves left: ann 3, bob 3.\n")
  })
}

test "after an outage by night, the night waits for the cousin" with scenarios {
  with_server(() => {
    rejoins = start_game()
    _ = send("ann", "send red-key bob\ndone\n")
    _ = send("bob", "done\n")
    wait(270s)
    cut_everyone_off()
    wait(2m)
    came_back = Clock.monotonic()
    expect send("ann", rejoins["ann"]).contains("== Year 1, night 1.")
    expect receive_at("ann", came_back + 4m) == warning
    expect send("dan", rejoins["dan"] + "delay red-key\n").contains("Held up: red-key")
  })
}

test "a whole family can come back at once" with scenarios {
  with_server(() => {
    rejoins = start_game()
    cut_everyone_off()
    wait(1s)
    views = simulate(only: [], () => tasks.map(rejoins.keys(), name => send(name, rejoins[name])))
    expect views.all(view => view.contains("== Year 1, day 1."))
    wait(11m)
    expect send("ann", "look\n").contains("== Year 1, day 3.")
  })
}

test "a game against the computer stands still through an outage" with scenarios {
  with_server(() => {
    rejoins = start_game(cousin: :computer)
    _ = send("ann", "send red-key to bob\n")
    for name in ["ann", "bob"] { close(name) }
    wait(9m)
    view = send("ann", rejoins["ann"])
    expect view.contains("== Year 1, day 1.")
    expect view.contains("In the post:\n  ann to bob: red-key\n")
  })
}

test "a game that nobody comes back to ends after ten minutes" with scenarios {
  with_server(() => {
    rejoins = start_game()
    cut_everyone_off()
    wait(11m)
    expect send("dan", rejoins["dan"]).ends_with(bad_ticket)
    expect send("eve", "join attic eve\n").ends_with("In the room: eve.\n")
  })
}

test "a game ends at once when everyone has quit" with scenarios {
  with_server(() => {
    rejoin = start_game()["ann"]
    for name in ["ann", "bob", "dan"] { _ = send(name, "quit\n") }
    expect send("phone", rejoin).ends_with(bad_ticket)
    expect send("phone", "join attic ann\n").ends_with("In the room: ann.\n")
  })
}

test "a game is kept for everyone if one was cut off, though the rest quit" with scenarios {
  first_back = each("ann", "bob", "dan")
  with_server(() => {
    rejoins = start_game()
    close("ann")
    for name in ["bob", "dan"] { _ = send(name, "quit\n") }
    expect send("phone", rejoins[first_back]).contains("{first_back} is back.")
    for name, rejoin in rejoins { expect send("{name}2", rejoin).contains("{name} is back.") }
  })
}

test "the computer keeps no room alive, and a new room hasn't chosen it" with scenarios {
  quits = each(false, true)
  with_server(() => {
    rejoins = start_game(cousin: :computer)
    _ = send("ann", "send red-key to bob\n")
    for name in ["ann", "bob"] {
      if quits { _ = send(name, "quit\n") } else { close(name) }
    }

    if not quits { wait(11m) }
    expect send("phone", rejoins["ann"]).ends_with(bad_ticket)
    expect send("eve", "join attic eve\nstart\n")
      .ends_with("In the room: eve.\n! It takes at least 3 players, or 2 and `cousin computer`.\n")
  })
}
