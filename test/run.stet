// Plays 100 games of five at once on the built server, over real sockets, and then deserts more
// games than it keeps. PROGRAM is its path, and PORT is a free port.
import exec
import net
import settings
import tasks

const rooms = 100

// What the first relative mails on each of the nine days: its presents, in full view, and decoys.
const parcels = ["gift1", "tin", "red", "red-key", "gift5", "crate", "pink", "gift9", "pink-key"]

fn main() {
  program = Env.get("PROGRAM") else panic("PROGRAM isn't set")
  port = settings.port("PORT") else panic("PORT isn't set")
  command = exec.any_program(program, ["--listen", "127.0.0.1:{port}"])
  :started(server) = exec.start(command, exec.Start { output: :pipe, error: :inherit })
    else panic("the server didn't start")
  if Exec.stream(server, :output)?.next() is none { panic("the server didn't start") }

  endings = tasks.map_index(rooms, room => play_game(port, room))
  if not endings.all(ending => ending.contains("Cousin p4 wins. Family 0, cousin 15.")) {
    panic("a game had the wrong score")
  }

  // The server may not have noticed the last few go. hall.tests tries the exact limit.
  rejoins = List.filled_by(1_050, room => desert_game(port, room))
  _ = ask(net.connect("127.0.0.1", port), rejoins[0], "! That ticket is no good")
  _ = ask(net.connect("127.0.0.1", port), rejoins[60], "== Year 1, day 1.")

  if exec.stop(server, :term, 10s) is not :exited(0) { panic("the server didn't stop cleanly") }
}

// Returns the last that the cousin is told.
fn play_game(port: net.Port, room: Int) -> Text {
  var players = List<net.Conn>()
  for at in 0..5 {
    player = net.connect("127.0.0.1", port)
    _ = ask(player, "join room{room} p{at}", "p{at} joins.")
    players.push(player)
  }

  cousin = players[4]
  speech = "x".repeat(508)  // This makes the longest line that's allowed.
  _ = ask(cousin, "say {speech}", "<p4> {speech}\n")
  var morning = ask(cousin, "cousin\nstart", "The family is packing")
  for day, parcel in parcels {
    _ = ask(players[0], "send {parcel} to p1", "p0 mails {parcel}")
    for relative in players[..4] { relative.add("done\n".bytes) }
    _ = read_until(cousin, "Your move")
    is_last = day == parcels.size - 1
    morning = ask(cousin, "done", if is_last { "play again" } else { "The family is packing" })
  }

  morning
}

// Returns the line with which one of its players can rejoin. Their connections end with the call.
fn desert_game(port: net.Port, room: Int) -> Text {
  players = List.filled_by(3, _ => net.connect("127.0.0.1", port))
  replies = List.filled_by(3, at => ask(players[at], "join left{room} p{at}", "p{at} joins."))
  _ = ask(players[0], "start", "== Year 1, day 1.")
  (_, rest) = replies[0].cut_text("connect again and type: ")
  (rest else panic("there was no ticket")).lines()[0]
}

fn ask(player: net.Conn, line: Str, wanted: Str) -> Text {
  player.add("{line}\n".bytes)
  read_until(player, wanted)
}

fn read_until(player: net.Conn, wanted: Str) -> Text {
  var received = ""
  while not received.contains(wanted) {
    received.add((player.next() else panic("the connection ended early")).utf8_lossy())
  }

  received
}
