// Joining and leaving a room, choosing the cousin, and starting a game.
import tasks
import server/scenarios { close, write_bytes }
import ./scenes { end_day, gather, receive, send, start_game, with_server }

test "a name is free again once its player has gone" with scenarios {
  with_server(() => {
    gather("attic", ["ann", "bob", "cat"])
    expect send("other", "join attic ann\n").ends_with("! That name is taken here.\n")
    expect write_bytes("ann", "quit\n", 1s).is_closed()
    close("cat")
    expect receive("bob") == "ann leaves.\ncat leaves.\n"
    expect send("other", "join attic ann\n").contains("ann joins. In the room: bob, ann.")
  })
}

test "of six who join at once, five get in" with scenarios {
  with_server(() => {
    replies = simulate(only: [], () => tasks.map_index(6, i => send("p{i}", "join attic p{i}\n")))
    expect replies.count(reply => reply.contains("! That room is full.")) == 1
  })
}

test "a game needs three players, and takes no more once it has begun" with scenarios {
  with_server(() => {
    gather("cellar", ["di", "ed"])
    expect send("di", "start\n") == "! It takes at least 3 players, or 2 and `cousin computer`.\n"
    start_game()
    expect send("flo", "join attic flo\n").ends_with("! A game is going on in that room.\n")
    expect send("ann", "start\n") == "! The game has already begun.\n"
  })
}

test "the third to join is enough to play, even if the computer has been chosen" with scenarios {
  with_server(() => {
    gather("attic", ["ann"])
    _ = send("ann", "cousin computer\n")
    for name in ["bob", "cat", "dan"] { gather("attic", [name]) }
    expect receive("ann") == """
      bob joins. In the room: ann, bob.
      cat joins. In the room: ann, bob, cat.
      That's enough to play. Anyone can type `start`.
      dan joins. In the room: ann, bob, cat, dan.

      """
  })
}

test "two can play once the computer is chosen, and neither is the cousin" with scenarios {
  with_server(() => {
    gather("attic", ["ann", "bob"])
    expect send("ann", "help\n").contains("\n  cousin computer ")
    expect send("ann", "start\n") == "! It takes at least 3 players, or 2 and `cousin computer`.\n"
    expect send("bob", "cousin computer\n") == "nose-bot will be the cousin.\n"
    expect receive("ann") == "nose-bot will be the cousin.\n"
    for opening in [send("ann", "start\n"), receive("bob")] {
      expect opening.starts_with("The family is ann, bob. The nosy cousin is nose-bot.\n")
      expect opening.contains("Delays left: 3.") and not opening.contains("Your keys")
    }

    expect send("ann", "cousin computer\n") == "! Wait for this game to end.\n"
    expect send("bob", "delay tin\n") == "! Only the cousin can do that.\n"
  })
}

test "the computer takes 2 to 4 players" with scenarios {
  size = each(1..=5)
  with_server(() => {
    names = ["ann", "bob", "cat", "di", "ed"][..size]
    gather("attic", names)
    _ = send("ann", "cousin computer\n")
    reply = send("ann", "start\n")
    if size is 1 | 5 {
      expect reply == "! With the computer, it takes 2 to 4 players.\n"
    } else {
      expect reply.starts_with("The family is {names.join(", ")}. The nosy cousin is nose-bot.")
    }
  })
}

test "the computer and a person can each take the part from the other" with scenarios {
  (first, second, cousin) =
    each(("cousin computer", "cousin", "cat"), ("cousin", "cousin computer", "nose-bot"))
  with_server(() => {
    gather("attic", ["ann", "bob", "cat"])
    _ = send("ann", "{first}\n")
    expect send("cat", "{second}\nstart\n").contains("The nosy cousin is {cousin}.")
  })
}

test "the computer doesn't get the part back when the person who took it leaves" with scenarios {
  with_server(() => {
    gather("attic", ["ann", "bob", "dan"])
    _ = send("ann", "cousin computer\n")
    _ = send("dan", "cousin\nquit\n")
    expect receive("ann") == "dan will be the cousin.\ndan leaves.\n"
    expect send("ann", "start\n") == "! It takes at least 3 players, or 2 and `cousin computer`.\n"
  })
}

test "the computer keeps the part when its chooser leaves, and game after game" with scenarios {
  with_server(() => {
    gather("attic", ["ann", "bob", "cat"])
    _ = send("cat", "cousin computer\nquit\n")
    for _ in 0..2 {
      expect send("ann", "start\n").contains("The family is ann, bob. The nosy cousin is nose-bot.")
      for _ in 0..8 { end_day() }
      expect end_day().contains("== Cousin nose-bot wins. Family 0, cousin 6. ==")
    }

    expect send("ann", "look\n") == "In the room: ann, bob.\n"
  })
}
