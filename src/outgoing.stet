// A room's lines, until the hall takes them. There are just two ways to add one, and main.stet says
// who may use each, so that no line escapes the proofs of secrecy.
import ./host { Host, Notice }
import ./player { ClientId, Player }

// One or more lines for a client, without the last line's ending.
pub data Message { to: ClientId, text: Text }

pub type Outgoing {
  pub readonly messages: List<Message> = [],
  pub readonly own_lines: ProofOnly<List<Message>> = proof_only([]),  // all that was ever told
}

pub fn Outgoing.new() -> Outgoing { Outgoing {} }

// Sends words of the room's own.
pub fn Outgoing.tell(edit self, to: ClientId, text: Str) {
  @messages.push(Message { to, text })
  @own_lines = proof_only(@own_lines + [Message { to, text }])
}

pub spec fn copies_for(players: [Player], text: Str) -> [Message] {
  opaque
  players.filter_map(player => {
    if player.presence is :here(client) { Message { to: client, text } } else { none }
  })
}

pub fn Outgoing.tell_all(edit self, players: [Player], text: Str) {
  claim @own_lines == old @own_lines + copies_for(players, text)

  for player in players {
    if player.presence is :here(client) { @tell(client, text) }
  }
}

// Sends words of the game's.
pub fn Outgoing.relay(edit self, to: ClientId, text: Str) { @messages.push(Message { to, text }) }

// Whether a message is a copy of a notice, for a player who may read that.
spec fn is_for_reader(message: Message, notice: Notice, host: Host, players: [Player]) -> Bool {
  message.text == notice.text and any player in players {
    player.presence == :here(message.to) and notice.audience.includes(host.role_of(player.name))
  }
}

// Takes the game's notices, and relays each to the connected players who may read it.
pub fn Outgoing.pass_on_notices(edit self, edit host: Host, players: [Player]) {
  claim (old @messages).is_prefix_of(@messages)
  claim @own_lines == old @own_lines
  claim every message in @messages[(old @messages).size..] {
    any notice in (old host).pending_notices() { is_for_reader(message, notice, host, players) }
  }

  // Nobody who's connected misses a notice that's for them.
  claim every notice in (old host).pending_notices() {
    every player in players {
      if player.presence is :here(client) and notice.audience.includes(host.role_of(player.name)) {
        @messages.has(Message { to: client, text: notice.text })
      }
    }
  }

  for notice in host.take_notices() {
    for player in players {
      if player.presence is :here(client) and notice.audience.includes(host.role_of(player.name)) {
        @relay(client, notice.text)
      }
    }
  }
}

pub fn Outgoing.take_messages(edit self) -> List<Message> { replace(edit @messages, []) }
