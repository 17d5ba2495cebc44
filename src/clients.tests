// Helpers that stand in for connections, for tests that need many steps or exact times.
import shared_state
import ./command
import ./hall { Shared }
import ./room { ClientId }

pub fn connect() -> ClientId { shared_state.change(Shared, (state, _) => state.connect()) }

pub fn disconnect(client: ClientId) {
  shared_state.change(Shared, (state, tx) => state.disconnect(edit tx, client))
}

pub fn output(client: ClientId) -> Text {
  shared_state.change(Shared, (state, _) => state.take_output(client).text)
}

pub fn type_line(client: ClientId, line: Str) -> ignorable Text {
  typed = command.parse(line) else panic("that line is blank")
  decision = shared_state.change(Shared, (state, tx) => state.run(edit tx, client, typed))
  expect decision == :allowed
  output(client)
}

// Returns the line that would rejoin.
pub fn join(client: ClientId, room_name: Str, name: Str) -> Text {
  (_, rest) = type_line(client, "join {room_name} {name}").cut_text("and type: ")
  (rest else panic("{name} couldn't join")).lines()[0]
}
