// A room's lines, until the hall takes them. There are just two ways to add one, and main.stet says
// who may use each, so that no line escapes the proofs of secrecy.
import ./player { ClientId }

// One or more lines for a client, without the last line's ending.
pub data Message { to: ClientId, text: Text }

pub type Outgoing {
  pub readonly messages: List<Message> = [],
  pub readonly own_lines: ProofOnly<List<Message>> = proof_only([]),  // all that was ever told
}

pub fn Outgoing.new() -> Outgoing { Outgoing {} }

// Sends words of the room's own.
pub fn Outgoing.tell(edit self, to: ClientId, text: Str) {
  @messages.push(Message { to, text })
  @own_lines = proof_only(@own_lines + [Message { to, text }])
}

// Sends words of the game's.
pub fn Outgoing.relay(edit self, to: ClientId, text: Str) { @messages.push(Message { to, text }) }

pub fn Outgoing.take_messages(edit self) -> List<Message> { replace(edit @messages, []) }
