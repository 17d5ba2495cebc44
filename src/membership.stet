// Who has a place in a room: joining, leaving, and what a ticket is good for.
part of room

// The end of a game, and the tickets of all who played it.
data Finished { ending: Text, tickets: List<Text> }

// What a ticket was good for. `replaced` is the player's old client if it's still connected, since
// a dead connection can take a long time to be noticed.
pub type Rejoined = back(replaced: ClientId?) | ending_only | bad_ticket

pub fn Room.join(edit self, client: ClientId, name: Str) {
  require not @has(client)

  // A newcomer gets no part in a game that has begun, and takes nobody's place.
  claim succeeds
    == (old @playing is none
      and old @players.size < 5
      and every player in old @players { player.name != name })
  claim (old @players).is_prefix_of(@players) and identical(@playing, old @playing)

  if @playing is not none { fail refused("A game is going on in that room.") }
  if @players.any(player => player.name == name) { fail refused("That name is taken here.") }
  if @players.size >= max_players { fail refused("That room is full.") }
  ticket = codec.hex(Random.bytes(16))
  @players.push(Player { name, ticket, presence: :here(client) })
  @unsent.tell(
    client,
    "If you're cut off in a game, connect again and type: rejoin {@name} {ticket}",
  )
  @tell_all("{name} joins. In the room: {@names().join(", ")}.")
  if @players.size == min_players { @tell_all("That's enough to play. Anyone can type `start`.") }
}

// Answers a ticket. It shows the ending of the room's last game if it was a ticket to that, and it
// gets back its player's place if they still have one. A ticket that does neither is bad.
pub fn Room.rejoin(edit self, client: ClientId, ticket: Str, now: MonotonicTime) -> Rejoined {
  require not @has(client)
  spec has_place = any player in old @players { player.ticket == ticket }
  claim (result == :bad_ticket) == not (has_place or (old self).has_ending_for(ticket))

  // Only a player's own ticket takes their place.
  claim @players.size == old @players.size
  claim every at, player in old @players { @players[at] == player or player.ticket == ticket }

  // It always does.
  claim (result is :back(_)) == has_place
  claim if has_place {
    any at, player in old @players { @players[at] == Player { ..player, presence: :here(client) } }
  }

  // The game comes back just as it was left. The first one back restarts its clock.
  claim if has_place and is_everyone_away(old @players) and old @playing is some(was) {
    @playing is some(next)
      and identical(next.host, was.host)
      and next.timer == Timer { deadline: now + 5m, has_warned: false }
      and next.waits_for_all_until == now + 5m
  } else if old @playing is some(was)
      and has_no_relative_here(was.host, old @players)
      and not has_no_relative_here(was.host, @players) {
    // The first relative back earns the others a fresh minute, and moves no deadline.
    @playing is some(next)
      and identical(next.host, was.host)
      and next.timer == was.timer
      and next.waits_for_all_until == max(was.waits_for_all_until, now + 1m)
  } else {
    identical(@playing, old @playing)
  }

  has_shown_ending = @show_ending(client, ticket)
  at = holder_of(@players, ticket) else {
    if not has_shown_ending { return :bad_ticket }
    @unsent.tell(client, "That game is over. Type `join ROOM NAME` to play again.")
    return :ending_only
  }

  if edit @playing is some(playing) { playing.welcome_back(@players, @players[at], now) }
  before = replace(edit @players[at].presence, :here(client))
  @tell_all("{@players[at].name} is back.")
  @show(client)
  :back(if before is :here(replaced) { replaced } else { none })
}

spec fn Room.has_ending_for(self, ticket: Str) -> Bool {
  @finished is some(kept) and any known in kept.tickets { known == ticket }
}

// Sends the ending of the room's last game if this was a ticket to it, and returns whether it was.
fn Room.show_ending(edit self, client: ClientId, ticket: Str) -> Bool {
  claim result == @has_ending_for(ticket)
  claim identical(self, Room { ..old self, unsent: @unsent })
  claim @unsent.own_lines == old @unsent.own_lines
  claim if result and @finished is some(kept) {
    @unsent.messages == old @unsent.messages + [Message { to: client, text: kept.ending }]
  } else {
    @unsent.messages == old @unsent.messages
  }

  finished = @finished else return false
  if not finished.tickets.any(known => sha256.constant_time_eq(known, ticket)) { return false }
  @unsent.relay(client, finished.ending)
  true
}

pub fn Room.disconnect(edit self, client: ClientId, has_quit: Bool, now: MonotonicTime) {
  // A player who is cut off in a game keeps their place, and the game goes on.
  claim identical(@playing, old @playing)
  claim if @playing is not none {
    @players.size == old @players.size and every at, player in old @players {
      @players[at] == Player { ..player, presence: @players[at].presence }
        and @players[at].presence
          == if player.presence == :here(client) {
            :away(Absence { since: now, has_quit })
          } else {
            player.presence
          }
    }
  }

  at = position_of(@players, client)
  if @playing is not none {
    @players[at].presence = :away(Absence { since: now, has_quit })
    return @tell_all("{@players[at].name} is away, and may come back.")
  }

  player = @players.remove(at)
  if @chosen_cousin == :person(player.name) { @chosen_cousin = none }
  @tell_all("{player.name} leaves.")
}

// Keeps the game's ending, and frees the places of those who are away.
fn Room.finish_game(edit self) {
  proved require @playing is some(ended) and ended.host.is_over()

  playing = @playing.take() else panic("only a game can finish")
  tickets = @players.map(player => player.ticket)
  @finished = Finished { ending: playing.host.ending(), tickets }
  @players.retain(player => player.presence is :here(_))
  @tell_all(play_again_line)
}

fn Room.has(self, client: ClientId) -> Bool {
  @players.any(player => player.presence == :here(client))
}
