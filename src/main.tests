// These tests run the real main on a simulated network and clock.
import tasks
import server/scenarios { checkpoint, close, send_sigterm, write_bytes }

fn with_server(scenario: fn()) {
  scenarios.run(main, settings: ["--listen", "127.0.0.1:8090"], scenario)
}

// Sends text on the named connection, which stays open, and returns what arrives within a second.
fn send(connection: Str, text: Str) -> Text {
  write_bytes(connection, text, 1s).bytes().utf8_lossy()
}

fn receive(connection: Str) -> Text { send(connection, "") }

// Joins each player on a connection of the same name, and reads all that they've been sent.
fn gather(room: Str, names: [Str]) {
  for name in names {
    expect send(name, "join {room} {name}\n").contains("{name} joins.")
  }

  for name in names { _ = receive(name) }
}

test "players hear their own room, and no other" with scenarios {
  with_server(() => {
    gather("attic", ["ann", "bob"])
    gather("cellar", ["cy"])
    expect send("ann", "say Hello!\r\n") == "<ann> Hello!\n"
    expect receive("bob") == "<ann> Hello!\n"
    expect receive("cy") == ""
  })
}

test "a bad line is refused, and the connection carries on" with scenarios {
  with_server(() => {
    expect receive("ann").starts_with("Welcome")
    expect send("ann", "say hi\n") == "! First type: join ROOM NAME\n"
    expect send("ann", "{"x".repeat(2000)}\n") == "! A line can have at most 512 bytes.\n"
    gather("attic", ["ann"])
    expect send("ann", "join cellar ann\n") == "! You're already in a room.\n"
  })
}

test "a name is free again once its player has gone" with scenarios {
  with_server(() => {
    gather("attic", ["ann", "bob", "cy"])
    expect send("other", "join attic ann\n").ends_with("! That name is taken here.\n")
    expect write_bytes("ann", "quit\n", 1s).is_closed()
    close("cy")
    expect receive("bob") == "ann leaves.\ncy leaves.\n"
    expect send("other", "join attic ann\n").contains("ann joins. In the room: bob, ann.")
  })
}

test "of six who join at once, five get in" with scenarios {
  with_server(() => {
    replies = simulate(only: [], () => tasks.map_index(6, i => send("p{i}", "join attic p{i}\n")))
    expect replies.count(reply => reply.contains("! That room is full.")) == 1
  })
}

test "a shutdown tells the players, and doesn't wait for them" with scenarios {
  with_server(() => {
    gather("attic", ["ann"])
    since = checkpoint()
    send_sigterm()
    expect since.exit_codes() == [0]
    expect receive("ann") == "! The server is shutting down.\n"
  })
}
