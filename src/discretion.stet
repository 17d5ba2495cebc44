// Proves that a room's own lines and refusals don't depend on what's hidden in its game. Each proof
// takes a step in two rooms that are alike, but whose games may differ in every hand, box and key,
// and in who has moved or is done. Nothing calls this code.
part of room

// Whether two games have the same players, and have come to the same day or night.
spec fn are_in_step(a: Room, b: Room) -> Bool {
  if a.playing is some(one) and b.playing is some(other) {
    identical(one.host.cast, other.host.cast) and one.host.phases_left() == other.host.phases_left()
  } else {
    a.playing is none and b.playing is none
  }
}

// All that a room's own lines may depend on, and the lines themselves.
spec fn are_alike(a: Room, b: Room) -> Bool {
  are_in_step(a, b)
    and a.name == b.name
    and a.players == b.players
    and a.chosen_cousin == b.chosen_cousin
    and a.finished?.tickets == b.finished?.tickets
    and a.unsent.own_lines == b.unsent.own_lines
    and if a.playing is some(one) and b.playing is some(other) {
      one.timer == other.timer and one.waits_for_all_until == other.waits_for_all_until
    }
}

// Shows that two rooms are alike, if `applies`. Each `require` is a goal of its own, since a search
// for all the fields at once is too long to be steady.
proof fn compare_fields(a: Room, b: Room, applies: Bool) {
  require if applies { are_in_step(a, b) }
  require if applies { a.players == b.players }
  require if applies { a.name == b.name and a.chosen_cousin == b.chosen_cousin }
  require if applies { a.finished?.tickets == b.finished?.tickets }
  require if applies and a.playing is some(one) and b.playing is some(other) {
    one.timer == other.timer and one.waits_for_all_until == other.waits_for_all_until
  }

  require if applies { a.unsent.own_lines == b.unsent.own_lines }
  claim if applies { are_alike(a, b) }
}

// What running a game does to all that: nothing, unless a day or a night ends.
spec fn has_run_discreetly(before: Room, after: Room, now: MonotonicTime) -> Bool {
  if are_in_step(before, after) { return are_alike(before, after) }
  was = before.playing else return false
  told = before.unsent.own_lines
    + if before.would_say_time_is_up(now) { copies_for(before.players, time_up_line) } else { [] }
  after.name == before.name
    and after.chosen_cousin == before.chosen_cousin
    and if after.playing is some(next) {
      after.players == before.players
        and after.unsent.own_lines == told
        and next.timer == Timer.start(now)
        and next.waits_for_all_until == was.waits_for_all_until
    } else {
      after.players == before.players.filter(player => player.presence is :here(_))
        and after.unsent.own_lines == told + copies_for(after.players, play_again_line)
    }
}

spec fn Room.would_say_time_is_up(self, now: MonotonicTime) -> Bool {
  @playing is some(playing) and playing.should_say_time_is_up(@players, now)
}

// Each of these returns the reason, if the room refuses.

fn Room.try_join(edit self, client: ClientId, name: Str) -> Text? {
  @join(client, name) catch e { return e.reason }
  none
}

fn Room.try_handle(edit self, client: ClientId, request: Request, now: MonotonicTime) -> Text? {
  @handle(client, request, now) catch e { return e.reason }
  none
}

// With no game there's nothing to hide, and each room would make up a ticket of its own.
pub fn joining_tells_nothing(
  edit a: Room,
  edit b: Room,
  client: ClientId,
  name: Str,
) -> ProofOnly<Bool> fails nothing {
  proved require are_alike(a, b) and a.playing is not none
  claim result

  (a_refusal, b_refusal) = (a.try_join(client, name), b.try_join(client, name))
  proof_only(are_alike(a, b) and a_refusal == b_refusal)
}

pub fn rejoining_tells_nothing(
  edit a: Room,
  edit b: Room,
  client: ClientId,
  ticket: Str,
  now: MonotonicTime,
) -> ProofOnly<Bool> fails nothing {
  proved require are_alike(a, b)
  claim result

  (a_answer, b_answer) = (a.rejoin(client, ticket, now), b.rejoin(client, ticket, now))
  prove holder_of(old a.players, ticket) == holder_of(old b.players, ticket)
  prove a.players == b.players
  prove if a.playing is not none { a.unsent.own_lines == b.unsent.own_lines }
  prove a.unsent.own_lines == b.unsent.own_lines
  proof_only(are_alike(a, b) and a_answer == b_answer)
}

pub fn leaving_tells_nothing(
  edit a: Room,
  edit b: Room,
  client: ClientId,
  has_quit: Bool,
  now: MonotonicTime,
) -> ProofOnly<Bool> fails nothing {
  proved require are_alike(a, b)
  claim result

  a.disconnect(client, has_quit, now)
  b.disconnect(client, has_quit, now)
  proof_only(are_alike(a, b))
}

pub fn requests_tell_nothing(
  edit a: Room,
  edit b: Room,
  client: ClientId,
  request: Request,
  now: MonotonicTime,
) -> ProofOnly<Bool> fails nothing {
  proved require are_alike(a, b) and request is not :act(_)
  claim result

  prove a.would_say_time_is_up(now) == b.would_say_time_is_up(now)
  (a_refusal, b_refusal) = (a.try_handle(client, request, now), b.try_handle(client, request, now))
  prove a_refusal == b_refusal
  prove if are_in_step(a, b) and request is :say(_) { a.unsent.own_lines == b.unsent.own_lines }
  prove if are_in_step(a, b) and request is :volunteer | :choose_computer {
    a.unsent.own_lines == b.unsent.own_lines
  }

  prove if are_in_step(a, b) and request is :look { a.unsent.own_lines == b.unsent.own_lines }
  prove if are_in_step(a, b) and request is :start { a.unsent.own_lines == b.unsent.own_lines }
  proof compare_fields(a, b, are_in_step(a, b))
  proof_only(a_refusal == b_refusal and if are_in_step(a, b) { are_alike(a, b) })
}

// The actions may be different players', and either may be refused, which is like doing nothing.
pub fn actions_tell_nothing(
  edit a: Room,
  edit b: Room,
  in_a: (ClientId, Action),
  in_b: (ClientId, Action),
  now: MonotonicTime,
) -> ProofOnly<Bool> fails nothing {
  proved require are_alike(a, b)
  claim result

  prove a.would_say_time_is_up(now) == b.would_say_time_is_up(now)
  _ = a.try_handle(in_a.0, :act(in_a.1), now)
  _ = b.try_handle(in_b.0, :act(in_b.1), now)
  proof compare_fields(a, b, are_in_step(a, b))
  proof_only(if are_in_step(a, b) { are_alike(a, b) })
}

pub fn alarms_tell_nothing(edit a: Room, edit b: Room, now: MonotonicTime) -> ProofOnly<Bool>
    fails nothing {
  proved require are_alike(a, b)
  claim result

  // Either both rooms say "Time's up.", or neither does.
  prove a.would_say_time_is_up(now) == b.would_say_time_is_up(now)
  a.sound_alarm(now)
  b.sound_alarm(now)

  prove if are_in_step(a, b) and (old a).alarm(now) == :end_turns {
    a.unsent.own_lines == b.unsent.own_lines
  }

  proof compare_fields(a, b, are_in_step(a, b))
  proof_only(if are_in_step(a, b) { are_alike(a, b) })
}

// The room says the same, whether it's a player or the clock that ends a day or a night.
pub fn dusk_and_dawn_tell_nothing(
  edit a: Room,
  edit b: Room,
  client: ClientId,
  action: Action,
  now: MonotonicTime,
) -> ProofOnly<Bool> fails nothing {
  proved require are_alike(a, b)
  claim result

  _ = a.try_handle(client, :act(action), now)
  b.sound_alarm(now)

  // `sound_alarm` claims this of `b`, and `handle` doesn't of `a`. Without it, the search is long.
  prove if not are_in_step(old a, a) { has_run_discreetly(old a, a, now) }
  proof_only(if are_in_step(a, b) and not are_in_step(old a, a) { are_alike(a, b) })
}
