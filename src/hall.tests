import ./tests/clients { connect, reply_to }
import ./tests/replies { bad_ticket, rejoin_line }

test "a ticket to a room that doesn't exist leaves no room behind" with Shared = new() {
  expect reply_to(connect(), "rejoin attic 0") == bad_ticket
  expect shared_state.read(Shared, hall => hall.rooms.is_empty())
}

test "a client that falls too far behind is cut off, and the others aren't" {
  var hall = Hall {}, tx = Tx.for_test()
  (slow, quick) = (hall.connect(), hall.connect())
  hall.join(edit tx, slow, "attic", "ann")
  hall.join(edit tx, quick, "attic", "bob")
  for _ in 0..200 {
    hall.handle(edit tx, quick, :say("x".repeat(500)))
    expect not hall.take_output(quick).is_last
  }

  backlog = hall.take_output(slow)
  expect backlog.is_last and backlog.text.ends_with("! You fell too far behind.\n")
  expect backlog.text.size < max_outbox_size + 100
}

type VisitorNumber = Int where 0 <= it < 6

// What one of a few visitors does. A line is built from words that the game knows.
type Step = reconnect | wait | line(Verb, Noun, Noun)

type Verb =
  | join
  | start
  | cousin
  | look
  | done
  | put
  | lock
  | unlock
  | open
  | send
  | unsend
  | delay
  | whisper

type Noun = tin | trunk | red | blue | gift1 | gift2 | p0 | p1 | p2 | computer

test "whatever visitors do, nothing panics, and nothing is left ten minutes after they've gone" (
  steps: List<(VisitorNumber, Step)>,
) {
  var hall = Hall {}, tx = Tx.for_test()
  var clients = List.filled_by(6, _ => hall.connect())
  for at in 0..3 { hall.join(edit tx, clients[at], "attic", "p{at}") }
  hall.handle(edit tx, clients[0], :start)
  for (at, step) in steps {
    match step {
      :reconnect => {
        hall.disconnect(edit tx, clients[at])
        clients[at] = hall.connect()
      }
      :wait => for _ in 0..3 { hall.sound_alarm(edit tx, "attic", Clock.monotonic() + 1h) }
      :line(:join, name, _) => hall.join(edit tx, clients[at], "attic", name.name) catch _ {}
      :line(verb, first, second) => for line in [
        "{verb.name}",
        "{verb.name} {first.name}",
        "{verb.name} {first.name} {second.name}",
      ] {
        typed = command.parse(line) catch _ { continue }
        if typed is some(:in_room(request)) {
          hall.handle(edit tx, clients[at], request) catch _ {}
        }
      }
    }
  }

  for client in clients { hall.disconnect(edit tx, client) }
  hall.sound_alarm(edit tx, "attic", Clock.monotonic() + 10m)
  expect hall.rooms.is_empty() and hall.clients.is_empty() and hall.deserted.is_empty()
}

// Starts a game, cuts all its players off, and returns a ticket to it.
fn Hall.desert(edit self, edit tx: Tx, room_name: Str) -> ignorable Text {
  clients = List.filled_by(3, _ => @connect())
  for at, client in clients { @join(edit tx, client, room_name, "p{at}") }
  ticket = copy rejoin_line(@take_output(clients[0]).text).last_bytes(32)
  @handle(edit tx, clients[0], :start)
  for client in clients { @disconnect(edit tx, client) }
  ticket
}

test "a thousand deserted games are kept, and one more ends the one that's been deserted longest" {
  var hall = Hall {}, tx = Tx.for_test()
  tickets = List.filled_by(1000, at => hall.desert(edit tx, "room{at}"))
  expect hall.rooms.size() == 1000

  // A game that's rejoined no longer counts, and nor does one that has ended.
  (stayer, quitter) = (hall.connect(), hall.connect())
  hall.rejoin(edit tx, stayer, "room0", tickets[0])
  hall.sound_alarm(edit tx, "room500", Clock.monotonic() + 10m)
  for name in ["attic", "cellar"] { hall.desert(edit tx, name) }
  expect hall.rooms.size() == 1001

  // A room with no game isn't kept, so it takes no game's place.
  hall.join(edit tx, quitter, "porch", "ann")
  hall.disconnect(edit tx, quitter)
  expect hall.rooms.size() == 1001 and hall.rooms.has("room1")

  // A game that's deserted again is the newest.
  hall.disconnect(edit tx, stayer)
  expect hall.rooms.size() == 1000 and not hall.rooms.has("room1") and hall.rooms.has("room2")
  hall.desert(edit tx, "shed")
  expect hall.rooms.size() == 1000 and not hall.rooms.has("room2") and hall.rooms.has("room0")
}
