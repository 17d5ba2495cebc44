// Moves, and how days and nights go by while everyone is connected.
import tasks
import server/scenarios { close, wait, write_bytes, write_bytes_until }
import ./replies { warning }
import ./scenes { end_day, receive, receive_at, send, start_game, with_server }

test "a whole game, in which the cousin lets one double-locked present by" with scenarios {
  with_server(() => {
    start_game()
    for (ann, bob) in [
      ("put gift1 tin\nlock tin red\nlock tin pink\ndone", "send gift2 ann\ndone"),
      ("send tin bob\ndone", "done"),
      ("send red-key bob\ndone", "done"),
      ("send pink-key bob\ndone", "done"),
    ] {
      _ = send("ann", "{ann}\n")
      _ = send("bob", "{bob}\n")
      expect send("dan", "done\n").contains("Delivered: ")
    }

    birthday = receive("ann")
    expect birthday.contains("What a surprise!") and birthday.contains("as dan has told everyone")
    for _ in 0..5 {
      for name in ["ann", "bob"] { _ = send(name, "done\n") }
    }

    ending = receive("dan")
    expect ending.contains("== Cousin dan wins. Family 1, cousin 6. ==")
    expect not ending.contains("diary")
    expect send("bob", "cousin\nstart\n").contains("The family is ann, dan.")
  })
}

test "a move that's refused says why, costs nothing and is heard by nobody else" with scenarios {
  with_server(() => {
    start_game()
    _ = send("ann", "lock tin with red\n")
    _ = receive("bob")
    for (line, reason) in [
      ("put gift1 in tin", "The tin is locked, so nothing can go in."),
      ("put crate in crate", "A box can't go inside itself."),
      ("unlock tin with pink", "The pink padlock isn't on the tin."),
      ("open crate", "The crate is already unlocked and empty."),
      ("send tin to ann", "You can't mail things to yourself."),
      ("send tin to dan", "No relative has that name."),
      ("send blue to bob", "That takes blue, which isn't loose in your hand."),
    ] {
      expect send("ann", "{line}\n") == "! {reason}\n"
    }

    expect receive("bob") == "" and receive("dan") == ""
    view = send("ann", "look\n")
    expect view.contains("tin [locked: red; empty], crate, hatbox\n")
    expect view.ends_with("Moves left: ann 2, bob 3.\n")
  })
}

test "by night only the family whispers, and the cousin may name a key by its color"
    with scenarios {
  with_server(() => {
    start_game(deal: :pink_and_teal)
    _ = send("ann", "send red-key to bob\n")
    end_day()
    _ = receive("dan")
    for heard in [send("bob", "whisper good night\n"), receive("ann")] {
      expect heard == "<bob, whispering> good night\n"
    }

    expect send("dan", "whisper hello\n") == "! Only a relative can do that.\n"
    expect send("dan", "delay tin\n")
      == "! That isn't a parcel in the post, or it has been delayed already.\n"
    expect send("dan", "copy red\n").starts_with("You pocket a copy of red-key.\n")
  })
}

test "a relative who has mailed everything is shown with nothing" with scenarios {
  with_server(() => {
    start_game()
    for things in [
      ["gift1", "crate", "hatbox"],
      ["red", "pink", "orange"],
      ["red-key", "pink-key", "orange-key"],
    ] {
      for thing in things { _ = send("ann", "put {thing} in tin\n") }
      end_day()
    }

    _ = send("ann", "send tin to bob\n")
    expect send("ann", "look\n").contains("\nann has:\n  nothing\nbob has:\n")
  })
}

test "relatives who finish at once bring on just one night" with scenarios {
  with_server(() => {
    start_game()
    lines = [("ann", "send gift1 bob\ndone\n"), ("bob", "send gift2 ann\ndone\n")]
    _ = simulate(only: [], () => tasks.map(lines, ((name, text)) => send(name, text)))
    heard = receive("dan")
    expect heard.count("You peek at") == 2 and heard.count("== Year 1, night 1.") == 1
    expect not heard.contains("Delivered")
  })
}

test "a `done` after the third move ends that day, and not the next" with scenarios {
  with_server(() => {
    start_game()
    _ = send("bob", "done\n")
    expect send("ann", "put gift1 in tin\nlock tin with red\nlock tin with orange\n")
      .ends_with("on the tin. 0 moves left.\nType `done` to end your turn.\n")
    expect receive("bob").ends_with("on the tin. 0 moves left.\n") and receive("dan") == ""
    view = send("bob", "look\n")
    expect view.starts_with("== Year 1, day 1.")
      and view.ends_with("Moves left: ann 0, bob done.\n")
    expect send("ann", "send tin to bob\n") == "! You have no moves left. Type `done`.\n"
    expect send("ann", "done\n").contains("== Year 1, day 2.")
    expect send("ann", "send tin to bob\n").ends_with("to bob. 2 moves left.\n")
  })
}

test "night waits for a relative whose third move was a send, until the deadline" with scenarios {
  with_server(() => {
    start_game()
    began = Clock.monotonic()
    _ = send("bob", "done\n")
    _ = send("ann", "put gift1 in tin\nlock tin with red\nsend tin to bob\n")
    expect receive("dan").starts_with("ann mails tin [locked: red; ")
    expect send("dan", "delay tin\n") == "! It isn't your turn.\n"
    expect receive_at("dan", began + 4m) == warning
    expect receive_at("dan", began + 5m).starts_with("Time's up.\n\n== Year 1, night 1.")
    expect send("ann", "look\n").ends_with("Moves left: ann done, bob done.\n")
  })
}

test "a day or a night ends after five minutes, with one warning" with scenarios {
  with_server(() => {
    start_game()
    _ = send("ann", "send red-key bob\n")
    wait(270s)
    expect receive("ann") == warning
    wait(30s)
    expect receive("ann").starts_with("Time's up.\n\n== Year 1, night 1.")
    wait(5m)
    expect receive("ann").contains("Time's up.\nDelivered: red-key, from ann to bob.\n")
  })
}

test "each day has its full five minutes, and a game in which nobody moves ends" with scenarios {
  with_server(() => {
    start_game()
    for _ in 0..9 {
      wait(295s)
      expect receive("dan") == warning

      // The rooms' clock ticks once a second.
      expect write_bytes("dan", "", 6s).bytes().starts_with("Time's up.")
    }

    expect send("dan", "look\n") == "In the room: ann, bob, dan.\n"
  })
}

test "no moving, talking or reconnecting makes a day last longer" with scenarios {
  with_server(() => {
    rejoin = start_game()["ann"]
    wait(4m)
    _ = send("ann", "put gift1 tin\nsay wait for me\nlook\nstart\n")
    close("ann")
    _ = send("phone", rejoin)
    wait(50s)
    expect not receive("bob").contains("Time's up.")
    wait(12s)
    expect receive("bob").starts_with("Time's up.\n\n== Year 1, day 2.")
  })
}

test "taking a parcel back doesn't make the day last longer" with scenarios {
  with_server(() => {
    start_game()
    began = Clock.monotonic()
    _ = send("ann", "send red to bob\n")
    wait(270s)
    _ = send("ann", "unsend\n")
    expect receive_at("ann", began + 5m).starts_with("Time's up.\n\n== Year 1, day 2.")
  })
}

test "the day after the computer's night has its full five minutes" with scenarios {
  with_server(() => {
    start_game(cousin: :computer)
    _ = send("ann", "send red-key to bob\n")
    wait(270s)
    expect receive("ann") == warning
    heard = write_bytes_until("ann", "", 31s, reply => reply.bytes().contains("== Year 1, day 2."))
    began = Clock.monotonic()
    expect heard.bytes().utf8_lossy().count("Time's up.") == 1
    expect receive_at("ann", began + 4m) == warning
    expect receive_at("ann", began + 5m).starts_with("Time's up.\n\n== Year 1, day 3.")
  })
}
