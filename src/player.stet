// The people in a room, and which connection each of them has.
import sha256

pub type ClientId = distinct Int

// A player who is cut off during a game keeps their place, and can come back with their ticket.
pub type Presence = here(ClientId) | away(Absence)

pub data Absence { since: MonotonicTime, has_quit: Bool }

pub data Player { name: Text, ticket: Text, presence: Presence }

pub fn Player.has_been_away(self, time: Duration, now: MonotonicTime) -> Bool {
  @presence is :away(absence) and now - absence.since >= time
}

pub spec fn is_everyone_away(players: [Player]) -> Bool {
  every player in players { player.presence is not :here(_) }
}

pub fn is_deserted(players: [Player]) -> Bool { players.all(player => player.presence is :away(_)) }

pub fn holder_of(players: [Player], ticket: Str) -> Int? {
  players.find_where(player => sha256.constant_time_eq(player.ticket, ticket))
}

pub fn position_of(players: [Player], client: ClientId) -> Int {
  players.find_where(player => player.presence == :here(client))
    else panic("the hall sends a client only to the room that it's in")
}
