// Helpers for scenes, which run the real main on a simulated network and clock. A connection is
// usually named after its player.
import server/scenarios { wait, write_bytes }
import /src/main
import ./replies { rejoin_line }

pub fn with_server(scenario: fn()) {
  scenarios.run(main.main, settings: ["--listen", "127.0.0.1:8090"], scenario)
}

// Sends text on the named connection, which stays open, and returns what arrives within a second.
pub fn send(connection: Str, text: Str) -> Text {
  write_bytes(connection, text, 1s).bytes().utf8_lossy()
}

pub fn receive(connection: Str) -> Text { send(connection, "") }

// Returns what arrives within two seconds of `due`, and expects nothing before that.
pub fn receive_at(connection: Str, due: MonotonicTime) -> Text {
  wait(due - Clock.monotonic() - 3s)
  expect receive(connection) == ""
  write_bytes(connection, "", 4s).bytes().utf8_lossy()
}

// Joins on a connection of the same name, and returns the line that would rejoin.
pub fn join(room: Str, name: Str) -> Text { rejoin_line(send(name, "join {room} {name}\n")) + "\n" }

// Joins each player, and reads all that they've been sent.
pub fn gather(room: Str, names: [Str]) {
  for name in names { _ = join(room, name) }

  for name in names { _ = receive(name) }
}
