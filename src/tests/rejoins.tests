// Getting a place back with a ticket, and what becomes of the old connection.
import tasks
import server/scenarios { close, wait, write_bytes, write_bytes_until }
import ./replies { rejoined_elsewhere }
import ./scenes { gather, receive, send, start_game, with_server }

// How many times a connection sends its `rejoin` line, and how many tenths of a second late.
type Repeats = Int where 1 <= it <= 80
type Lateness = Int where 0 <= it <= 12
type Attempts = List<(Repeats, Lateness)> where 1 <= it.size <= 4

test "only a player's own ticket gets their place back" with scenarios {
  with_server(() => {
    rejoin = start_game()["ann"]
    _ = send("ann", "put gift1 tin\n")
    close("ann")
    expect receive("dan") == "ann is away, and may come back.\n"
    expect send("spy", "join attic ann\n").ends_with("! A game is going on in that room.\n")
    expect send("spy", "rejoin attic {"0".repeat(32)}\n").starts_with("! That ticket is no good")
    expect send("dan", rejoin) == "! You're already in a room.\n"
    expect send("phone", rejoin).contains("tin [holds: gift1 for bob]")
    expect send("phone", "lock tin red\n") == "ann snaps the red padlock on the tin. 1 move left.\n"
  })
}

test "of two who rejoin at once, one keeps the place, and the old connection ends" with scenarios {
  with_server(() => {
    rejoin = start_game()["ann"]
    _ = simulate(only: [], () => tasks.map(["phone", "laptop"], name => send(name, rejoin)))
    expect write_bytes("ann", "", 1s).is_closed()
    expect receive("bob") == "ann is back.\nann is back.\n"
    replies = ["phone", "laptop"].map(name => send(name, "say hi\n"))
    expect replies.count(reply => reply.contains("<ann> hi")) == 1
  })
}

test "a connection that's replaced can't take the place back with a line that was waiting"
    with scenarios {
  is_in_game = each(true, false)
  with_server(() => {
    rejoin = gather("attic", ["ann", "bob", "dan"])["ann"]
    if is_in_game {
      _ = send("dan", "cousin\nstart\n")
      close("ann")
    }

    _ = write_bytes("phone", rejoin.repeat(80), 10ms)
    wait(1s)
    greeting = write_bytes("laptop", rejoin, 1s)
    expect greeting.bytes().contains("ann is back.") and not greeting.is_closed()
    last_words = write_bytes_until("phone", "", 5s, reply => reply.is_closed())
    expect last_words.is_closed() and last_words.bytes().ends_with(rejoined_elsewhere)
    expect receive("laptop") == ""
    heard = receive("bob")
    expect heard.count("ann is back.") == 2 and not heard.contains("ann leaves.")
    if is_in_game {
      expect send("laptop", "put gift1 in tin\n") == "ann puts gift1 in the tin. 2 moves left.\n"
    } else {
      expect send("laptop", "look\n") == "In the room: ann, bob, dan.\n"
    }
  })
}

test "however a player's rejoins race, each counts once, and just one connection is left" (
  attempts: Attempts,
  is_in_game: Bool,
) with scenarios {
  with_server(() => {
    rejoin = gather("attic", ["ann", "bob", "dan"])["ann"]
    if is_in_game { _ = send("dan", "cousin\nstart\n") }
    _ = receive("bob")
    replies = tasks.map_index(attempts.size, at => {
      (repeats, lateness) = attempts[at]
      _ = tasks.sleep(100ms * lateness)
      write_bytes_until("phone{at}", rejoin.repeat(repeats), 6s, reply => reply.is_closed())
    })

    expect replies.count(reply => not reply.is_closed()) == 1
    expect replies.all(reply => reply.is_closed() == reply.bytes().ends_with(rejoined_elsewhere))
    expect receive("bob") == "ann is back.\n".repeat(attempts.size)
  })
}
