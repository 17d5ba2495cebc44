// Clients that send too fast are slowed, and nobody loses a line or a connection by it.
import tasks
import server/scenarios { close, send_sigterm, wait, write_bytes, write_bytes_until }
import ./scenes { gather, receive, send, start_game, with_server }

const longest_say = "say {"x".repeat(508)}\n"

type LineCount = Int where 0 <= it < 60
type Visits = List<LineCount> where it.size <= 5

// Ways to be slowed for two seconds. The last is by the room, and the others by the connection.
table Flood | line: Str | times: Int {
  blank     | "\n"      | 70
  refused   | "what\n"  | 70
  too_long  | " "       | 70 * 512
  looks     | "look\n"  | 70
  rejoined  | "look\n"  | 20
}

type Delay = Int where 200 <= it <= 1500  // in milliseconds
type Burst = Int where 35 <= it <= 55     // Four of these are more than an outbox holds.

// Sends lines, and reads promptly until `wanted` of the longest have been said, or for 20 seconds.
fn send_and_hear(connection: Str, text: Str, wanted: Int) -> Text {
  reply = write_bytes_until(connection, text, 20s, so_far => {
    so_far.bytes().count(byte => byte == '>') >= wanted
  })

  expect not reply.is_closed()
  reply.bytes().utf8_lossy()
}

// The pace of one connection.

test "a flood of lines is slowed to ten a second" with scenarios {
  with_server(() => {
    gather("attic", ["ann", "bob"])
    _ = write_bytes("ann", "say hi\n".repeat(1000), 10ms)
    wait(5s)
    heard = write_bytes("bob", "", 10ms).bytes().utf8_lossy().count("<ann> hi")
    expect 95 <= heard <= 105
  })
}

test "a flood of long lines is slowed too" with scenarios {
  with_server(() => {
    answers = write_bytes("ann", "{"x".repeat(520)}\n".repeat(100), 10ms).bytes().utf8_lossy()
    expect 1 <= answers.count("! A line can have") <= 52
  })
}

test "whatever a client sends, it's read at ten lines of 512 bytes a second" with scenarios {
  start = each("", "look", "nonsense", "say ", "\u{1b}")

  // Each of these counts as 100 lines, which is the burst and five seconds more.
  (size, lines) = each((10, 100), (512, 100), (600, 50), (51_000, 1))
  with_server(() => {
    gather("attic", ["ann", "bob"])
    _ = write_bytes("ann", "{start.pad_end(size)}\n".repeat(lines) + "say at last\n", 10ms)
    wait(4s)
    expect write_bytes("bob", "", 500ms).bytes().is_empty()
    expect receive("bob") == "<ann> at last\n"
  })
}

// The pace of a place in a room, however many connections it has had.

test "the cousin can't cut off a slow reader by rejoining for fresh bursts" with scenarios {
  with_server(() => {
    rejoin = start_game()["dan"]
    burst = "say {"x".repeat(500)}\n".repeat(49)
    for at in 0..8 { _ = write_bytes("dan{at}", rejoin + burst, 10ms) }
    expect not write_bytes("ann", "", 1s).is_closed()
  })
}

test "coming back to a room earns no fresh burst, and loses no line" (visits: Visits)
    with scenarios {
  way = each("join", "rejoin", "rejoin a game")
  with_server(() => {
    rejoin = gather("attic", ["ann", "bob", "dan"])["dan"]
    if way == "join" { close("dan") }
    if way == "rejoin a game" { _ = send("bob", "start\n") }
    _ = receive("ann")
    (hello, goodbye) = if way == "join" { ("join attic dan\n", "quit\n") } else { (rejoin, "") }
    began = Clock.monotonic()
    for at, lines in visits {
      typed = "{hello}{"say hi\n".repeat(lines)}say bye\n{goodbye}"
      _ = write_bytes_until("dan{at}", typed, 7s, reply => reply.bytes().contains("<dan> bye"))
    }

    said = visits.sum() + visits.size
    expect said + visits.size <= 50 + (Clock.monotonic() - began).ms() / 100
    expect receive("ann").count("<dan> ") == said
  })
}

test "rejoins that come at once are slowed, and no other player is" with scenarios {
  with_server(() => {
    rejoin = start_game()["ann"]
    _ = tasks.map_index(100, at => write_bytes("phone{at}", rejoin, 10ms))
    heard = write_bytes("bob", "say hi\n".repeat(40), 10ms).bytes().utf8_lossy()
    expect 50 <= heard.count("ann is back.") <= 53 and heard.count("<bob> hi") == 40
    wait(5s)
    expect receive("dan").count("ann is back.") == 100
  })
}

// While a player is being slowed.

test "a player who's being slowed keeps up with a room that all talks at once" with scenarios {
  with_server(() => {
    names = ["ann", "bob", "cat", "dan"]
    gather("attic", names)
    wait(6s)
    heard = tasks.map(names, name => {
      if name == "ann" { return send_and_hear(name, "\n".repeat(60), 144) }
      _ = tasks.sleep(20ms)
      send_and_hear(name, longest_say.repeat(48), 144)
    })

    expect heard.all(lines => lines.count("> {"x".repeat(508)}\n") == 144)
    expect send("ann", "look\n") == "In the room: ann, bob, cat, dan.\n"
  })
}

test "however a player is slowed, and whatever the room says, no line is lost either way" (
  flood: Flood,
  delay: Delay,
  bursts: [Burst; 4],
) with scenarios {
  with_server(() => {
    rejoin = gather("attic", ["ann", "p0", "p1", "p2", "p3"])["ann"]
    wait(6s)
    _ = send("ann", if flood == :rejoined { "look\n".repeat(50) } else { "" })
    (slowed, hello) = if flood == :rejoined { ("phone", rejoin) } else { ("ann", "") }
    wanted = bursts.sum() + 1
    heard = tasks.map_index(5, at => {
      if at == 4 {
        return send_and_hear(slowed, "{hello}{flood.line.repeat(flood.times)}\nsay bye\n", wanted)
      }

      _ = tasks.sleep(1ms * delay)
      send_and_hear("p{at}", longest_say.repeat(bursts[at]), wanted)
    })

    for lines in heard {
      expect lines.count("<ann> bye\n") == 1
      for at, burst in bursts { expect lines.count("<p{at}> {"x".repeat(508)}\n") == burst }
    }
  })
}

test "a player who's being slowed and has stopped reading is still dropped" with scenarios {
  with_server(() => {
    gather("attic", ["ann", "bob", "cat"])
    _ = write_bytes("ann", "\n".repeat(2000), 10ms)
    _ = tasks.map(["bob", "cat"], name => send_and_hear(name, longest_say.repeat(150), 300))
    last_words = write_bytes_until("ann", "", 5s, reply => reply.is_closed())
    expect last_words.is_closed() and last_words.bytes().ends_with("! You fell too far behind.\n")
    expect receive("bob") == "ann leaves.\n"
  })
}

test "a shutdown tells a player who's being slowed" with scenarios {
  with_server(() => {
    gather("attic", ["ann", "bob"])
    _ = write_bytes("ann", "\n".repeat(2000), 10ms)
    _ = write_bytes("bob", each("say hi\n", ""), 10ms)
    send_sigterm()
    last_words = write_bytes_until("ann", "", 5s, reply => reply.is_closed())
    expect last_words.bytes().ends_with("! The server is shutting down.\n")
  })
}
