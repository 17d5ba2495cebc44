// Helpers that stand in for connections, since the random tests need many steps or exact times.
import shared_state
import /src/command { Refused }
import /src/hall { Shared }
import /src/player { ClientId }
import ./replies { rejoin_line }

pub fn connect() -> ClientId { shared_state.change(Shared, (state, _) => state.connect()) }

pub fn disconnect(client: ClientId) {
  shared_state.change(Shared, (state, tx) => state.disconnect(edit tx, client))
}

pub fn output(client: ClientId) -> Text {
  shared_state.change(Shared, (state, _) => state.take_output(client).text)
}

pub fn type_line(client: ClientId, line: Str) -> ignorable Text {
  typed = command.parse(line) else panic("that line is blank")
  outcome = shared_state.change(Shared, (state, tx) => state.run(edit tx, client, typed))
  expect outcome == :ran
  output(client)
}

// Like `type_line`, but returns a refusal as its player would read it.
pub fn reply_to(client: ClientId, line: Str) -> ignorable Text {
  type_line(client, line) catch Refused(e) { "! {e.reason}\n" }
}

// Returns the line that would rejoin.
pub fn join(client: ClientId, room_name: Str, name: Str) -> Text {
  rejoin_line(type_line(client, "join {room_name} {name}"))
}
