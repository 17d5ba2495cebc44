// Plays 100 games of five at once on the built server, over real sockets, and 100 of four against
// the computer. Then it floods rooms with chat, and deserts more games than are kept. PROGRAM is
// its path, and PORT is a free port.
import exec
import net
import settings
import tasks

const rooms = 100

// What the first relative mails on each of the nine days: its presents, in full view, and decoys.
// Each goes to the wrong relative first, and is taken back.
const parcels = ["gift1", "tin", "red", "red-key", "gift5", "crate", "pink", "gift9", "pink-key"]

// A box of each relative's, and their colors.
const kits = [
  ("tin", ["red", "pink", "orange"]),
  ("trunk", ["blue", "teal", "purple"]),
  ("hamper", ["gold", "silver", "bronze"]),
  ("coffer", ["green", "black", "white"]),
]

fn main() {
  program = Env.get("PROGRAM") else panic("PROGRAM isn't set")
  port = settings.port("PORT") else panic("PORT isn't set")
  command = exec.any_program(program, ["--listen", "127.0.0.1:{port}"])
  :started(server) = exec.start(command, exec.Start { output: :pipe, error: :inherit })
    else panic("the server didn't start")
  if Exec.stream(server, :output)?.next() is none { panic("the server didn't start") }

  endings = tasks.map_index(rooms, room => play_game(port, room))
  if not endings.all(ending => ending.contains("Cousin p4 wins. Family 0, cousin 15.")) {
    panic("a game had the wrong score")
  }

  diaries = tasks.map_index(rooms, room => play_computer(port, room))
  if not diaries.all(diary => diary.count("peeked at") == 12 and diary.count("-key") == 12) {
    panic("a diary left something out")
  }

  _ = tasks.map_index(rooms, max_tasks: 10, room => flood_room(port, room))

  // The server may not have noticed the last few go. hall.tests tries the exact limit.
  rejoins = List.filled_by(1_050, room => desert_game(port, room))
  _ = ask(net.connect("127.0.0.1", port), rejoins[0], "! That ticket is no good")
  _ = ask(net.connect("127.0.0.1", port), rejoins[60], "== Year 1, day 1.")

  if exec.stop(server, :term, 10s) is not :exited(0) { panic("the server didn't stop cleanly") }
}

// Returns the last that the cousin is told.
fn play_game(port: net.Port, room: Int) -> Text {
  var players = List<net.Conn>()
  for at in 0..5 {
    player = net.connect("127.0.0.1", port)
    _ = ask(player, "join room{room} p{at}", "p{at} joins.")
    players.push(player)
  }

  cousin = players[4]
  speech = "x".repeat(508)  // This makes the longest line that's allowed.
  _ = ask(cousin, "say {speech}", "<p4> {speech}\n")
  var morning = ask(cousin, "cousin\nstart", "The family is packing")
  for day, parcel in parcels {
    _ = ask(players[0], "send {parcel} to p2\nunsend", "back from the post. 3 moves left.")
    _ = ask(players[0], "send {parcel} to p1", "p0 mails {parcel}")
    for relative in players[..4] { relative.add("done\n".bytes) }
    _ = read_until(cousin, "Your move")
    is_last = day == parcels.size - 1
    morning = ask(cousin, "done", if is_last { "play again" } else { "The family is packing" })
  }

  morning
}

// Everyone mails their presents in full view, and their keys in boxes. Returns the diary.
fn play_computer(port: net.Port, room: Int) -> Text {
  players = List.filled_by(4, _ => net.connect("127.0.0.1", port))
  for at, player in players { _ = ask(player, "join bot{room} p{at}", "p{at} joins.") }
  var morning = ask(players[0], "cousin computer\nstart", "You have 3 moves")
  for day in 0..9 {
    for at, player in players {
      (box, colors) = kits[at]
      to = "p{(at + 1) % 4}"
      moves = match day {
        0 | 4 | 7 => "send gift{day / 3 * 4 + at + 1} to {to}\n"
        1 => colors.map(color => "put {color}-key in {box}\n").join("")
        2 => "send {box} to {to}\n"
        else => ""
      }

      if at == 0 {
        _ = ask(player, "{moves}done", "p0 is done")
      } else {
        player.add("{moves}done\n".bytes)
      }
    }

    morning = read_until(players[0], if day == 8 { "play again" } else { "You have 3 moves" })
  }

  (_, diary) = morning.cut_text("The diary of nose-bot:")
  diary else panic("there was no diary")
}

// One player is being slowed while the other four each send a full burst of the longest lines.
fn flood_room(port: net.Port, room: Int) {
  players = List.filled_by(5, _ => net.connect("127.0.0.1", port))
  for at, player in players { _ = ask(player, "join loud{room} p{at}", "p{at} joins.") }
  speech = "x".repeat(508)
  players[0].add("{"\n".repeat(52)}say bye\n".bytes)
  for talker in players[1..] { talker.add("say {speech}\n".repeat(49).bytes) }
  _ = tasks.map(players, player => {
    var heard = read_until(player, "<p0> bye\n")
    while heard.count(speech) < 4 * 49 { heard.add(read_until(player, "\n")) }
  })
}

// Returns the line with which one of its players can rejoin. Their connections end with the call.
fn desert_game(port: net.Port, room: Int) -> Text {
  players = List.filled_by(3, _ => net.connect("127.0.0.1", port))
  replies = List.filled_by(3, at => ask(players[at], "join left{room} p{at}", "p{at} joins."))
  _ = ask(players[0], "start", "== Year 1, day 1.")
  (_, rest) = replies[0].cut_text("connect again and type: ")
  (rest else panic("there was no ticket")).lines()[0]
}

fn ask(player: net.Conn, line: Str, wanted: Str) -> Text {
  player.add("{line}\n".bytes)
  read_until(player, wanted)
}

fn read_until(player: net.Conn, wanted: Str) -> Text {
  var received = ""
  while not received.contains(wanted) {
    received.add((player.next() else panic("the connection ended early")).utf8_lossy())
  }

  received
}
