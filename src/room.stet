// One room: it takes its players' requests, runs their game and passes on what the game says. Its
// part membership.stet has their comings and goings, and discretion.stet proves that the room's own
// lines give away nothing of the game.
part membership, discretion

import codec
import rate_limit
import sha256
import ./casting { cast_cousin, max_players, min_players }
import ./command { Action, Command, Refused, Request, refused }
import ./game { Role }
import ./host { Host, Opponent }
import ./outgoing { Message, Outgoing, copies_for }
import ./pacing { Allowances }
import ./player { Absence, ClientId, Player, holder_of, is_deserted, is_everyone_away, position_of }
import ./playing { Alarm, Playing, Timer, has_no_relative_here, is_family_cut_off, warning_time }

const deserted_time = 10m  // how long a game is kept with nobody connected

const time_up_line = "Time's up."
const play_again_line = "Type `start` to play again."

pub type Room {
  name: Text,
  players: List<Player> = [],
  allowances: Allowances,
  chosen_cousin: Opponent? = none,  // for the next game
  playing: Playing? = none,
  finished: Finished? = none,
  unsent: Outgoing = Outgoing(),
}
  // No two players share a name, and so a role, and no client plays two parts.
  claim every i, one in @players {
    every j, other in @players {
      i == j
        or (one.name != other.name and (one.presence is :away(_) or one.presence != other.presence))
    }
  }
  // Nobody ever waits for the computer, and no person has its part, to read what it's told.
  claim if @playing is some(now) and now.host.has_computer() {
    not now.host.is_night() and every player in @players { now.host.cast.names.has(player.name) }
  }
  // While anyone is connected, nothing puts off a deadline, until the game moves on. It never goes
  // back.
  claim every method {
    if old @playing is some(was) and @playing is some(now) {
      now.host.phases_left() < was.host.phases_left()
        or (now.host.phases_left() == was.host.phases_left()
          and (now.timer.deadline == was.timer.deadline or is_everyone_away(old @players)))
    }
  }
  // Nor does anything cut short the time to come back from an outage. It grows only when the first
  // relative is back.
  claim every method {
    if old @playing is some(was) and @playing is some(now) and not is_everyone_away(old @players) {
      now.waits_for_all_until == was.waits_for_all_until
        or (now.waits_for_all_until > was.waits_for_all_until
          and has_no_relative_here(was.host, old @players)
          and not has_no_relative_here(now.host, @players))
    }
  }
  // While nobody is connected, a game stands still.
  claim every pub method except [rejoin] {
    if is_everyone_away(old @players) { identical(@playing, old @playing) }
  }
  // A game ends only from its last day or night.
  claim every method {
    if old @playing is some(was) and @playing is none { was.host.phases_left() <= 2 }
  }
  // Its ending is kept for just its own players' tickets, from then until another game starts.
  claim @playing is none or @finished is none
  claim every method {
    if old @playing is not none and @playing is none {
      @finished is some(kept) and kept.tickets == (old @players).map(player => player.ticket)
    }
  }
  claim every method {
    if old @playing is none and @playing is none { @finished == old @finished }
  }

pub fn Room.new(name: Str) -> Room { Room { name, allowances: Allowances() } }

pub fn Room.is_deserted(self) -> Bool { is_deserted(@players) }

// Whether there's no reason to keep the room any longer.
pub fn Room.is_abandoned(self, now: MonotonicTime) -> Bool {
  // A game is kept until everyone has quit, or has been away for ten minutes.
  claim result
    == (is_everyone_away(@players)
      and (@playing is none
        or (every player in @players { player.presence is :away(gone) and gone.has_quit })
        or every player in @players { player.presence is :away(gone) and now - gone.since >= 10m }))
  claim never panics  // The hall asks every room at once, where a panic would end the server.

  if @playing is none { return @is_deserted() }
  @players.all(player => player.presence is :away(absence) and absence.has_quit)
    or @players.all(player => player.has_been_away(deserted_time, now))
}

pub fn Room.take_messages(edit self) -> List<Message> {
  claim result == old @unsent.messages and @unsent.messages.is_empty()

  @unsent.take_messages()
}

pub fn Room.count_line(edit self, client: ClientId, typed: Command) -> rate_limit.Decision {
  @allowances.count_line(@players, client, typed)
}

pub fn Room.handle(edit self, client: ClientId, request: Request, now: MonotonicTime) {
  // A client acts only in the role of its own player. If that ends the day, the computer may
  // follow.
  claim before Host.act(host, role, _) {
    if Host.advance called {
      role == :cousin and host.is_computers_night()
    } else {
      any player in old @players {
        player.presence == :here(client) and role == host.role_of(player.name)
      }
    }
  }

  // In a game, only the game refuses an action, and in its own words.
  claim if request is :act(_) and old @playing is not none and fails Refused(e) {
    Host.act failed e
  }

  // No line ends a relative's day, but their own `done`.
  claim every player in old @players {
    if old @playing is some(was) and was.host.is_relative_in_turn(player.name) {
      (player.presence == :here(client) and request == :act(:done))
        or (@playing is some(next)
          and next.host.phases_left() == was.host.phases_left()
          and next.host.is_relative_in_turn(player.name))
    }
  }

  name = copy @players[position_of(@players, client)].name
  match request {
    :say(text) => @tell_all("<{name}> {text}")
    :volunteer => @choose_cousin(:person(name))
    :choose_computer => @choose_cousin(:computer)
    :start => @start(now)
    :look => @show(client)
    :act(action) => {
      edit playing = @playing else fail refused("No game is going on. Type `start` to begin one.")
      playing.host.act(playing.host.role_of(name), action)
    }
  }

  @run_game(now)
}

fn Room.choose_cousin(edit self, opponent: Opponent) {
  if @playing is not none { fail refused("Wait for this game to end.") }
  @chosen_cousin = opponent
  @tell_all("{opponent.name()} will be the cousin.")
}

fn Room.start(edit self, now: MonotonicTime) {
  // The cousin isn't also a relative, and every other player is one.
  claim before Host.new(relatives, opponent, _) {
    every player in old @players {
      relatives.has(player.name) == (opponent != :person(player.name))
    }
  }

  if @playing is not none { fail refused("The game has already begun.") }
  opponent = cast_cousin(edit @chosen_cousin, @players)
  relatives = @names().filter(name => opponent != :person(name))
  @playing = Playing(relatives, opponent, now)
  @finished = none
}

// Sends a client the view of its own player. It takes no name, so it can't be given the wrong one.
fn Room.show(edit self, client: ClientId) {
  claim identical(self, Room { ..old self, unsent: @unsent })
  claim @playing is none or @unsent.own_lines == old @unsent.own_lines
  claim if @playing is some(playing) {
    any player in @players {
      text = playing.host.look(playing.host.role_of(player.name))
      player.presence == :here(client)
        and @unsent.messages == old @unsent.messages + [Message { to: client, text }]
    }
  }

  name = @players[position_of(@players, client)].name
  playing = @playing else return @unsent.tell(client, "In the room: {@names().join(", ")}.")
  @unsent.relay(client, playing.host.look(playing.host.role_of(name)))
}

spec fn Room.is_overdue(self, now: MonotonicTime) -> Bool {
  @playing is some(playing) and now >= playing.timer.deadline and not is_everyone_away(@players)
}

pub fn Room.has_alarm(self, now: MonotonicTime) -> Bool {
  claim if @is_overdue(now) { result }
  claim never panics  // The hall asks every room at once, where a panic would end the server.

  @alarm(now) is not none
}

fn Room.alarm(self, now: MonotonicTime) -> Alarm? {
  claim if @is_overdue(now) { result == :end_turns }

  (try @playing).alarm(@players, now)
}

pub fn Room.sound_alarm(edit self, now: MonotonicTime) {
  // Nobody loses a turn before the deadline, unless they've been away for a minute, and everyone
  // has had time to come back from an outage.
  claim if old @playing is some(was) and now < was.timer.deadline {
    (@playing is some(next) and identical(next.host, was.host)) or every player in old @players {
      if was.host.is_waiting_for(was.host.role_of(player.name)) {
        player.presence is :away(gone) and now - gone.since >= 1m and now >= was.waits_for_all_until
      }
    }
  }

  // While the whole family is cut off, each day lasts its full time.
  claim if old @playing is some(was) and is_family_cut_off(was.host, old @players) {
    now >= was.timer.deadline
      or was.host.is_phase_of(:cousin)
      or (@playing is some(next) and identical(next.host, was.host))
  }

  // At the deadline, the game moves on or ends, whatever its players have done.
  claim if (old self).is_overdue(now) and old @playing is some(was) and @playing is some(next) {
    next.host.phases_left() < was.host.phases_left()
  }

  claim (old self).alarm(now) == :warn or has_run_discreetly(old self, self, now)

  alarm = @alarm(now) else return
  edit playing = @playing else panic("only a game has alarms")
  match alarm {
    :warn => {
      playing.note_warning()
      @tell_all("{warning_time.seconds()} seconds left for this turn.")
    }
    :end_turns => {
      playing.host.end_all_turns()
      @run_game(now)
    }
  }
}

// Moves the game on once everyone has moved, and passes its notices to those who may read them.
fn Room.run_game(edit self, now: MonotonicTime) {
  claim before Host.advance(host) {
    every role: Role { not host.is_waiting_for(role) }
  }

  claim if old @playing is some(was) and @playing is some(next) {
    next.host.phases_left() < was.host.phases_left()
      or any role: Role { was.host.is_waiting_for(role) }
  }

  claim every role: Role {
    if old @playing is some(was) and was.host.is_waiting_for(role) { are_in_step(old self, self) }
  }

  claim has_run_discreetly(old self, self, now)
  claim if old @playing is not none { Outgoing.pass_on_notices called }
  claim before Outgoing.pass_on_notices(_, _, players) { players == old @players }

  edit playing = @playing else return
  @unsent.pass_on_notices(edit playing.host, @players)
  if not playing.host.waiting_for().is_empty() { return }
  if playing.should_say_time_is_up(@players, now) { @unsent.tell_all(@players, time_up_line) }
  playing.move_on(now)
  @unsent.pass_on_notices(edit playing.host, @players)
  if playing.host.is_over() { @finish_game() }
}

fn Room.names(self) -> List<Text> { @players.map(player => player.name) }

fn Room.tell_all(edit self, text: Str) {
  claim identical(self, Room { ..old self, unsent: @unsent })
  claim @unsent.own_lines == old @unsent.own_lines + copies_for(@players, text)

  @unsent.tell_all(@players, text)
}
