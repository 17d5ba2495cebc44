// A game against the clock: when each day or night ends, and whom it waits for.
//
// A day or a night ends at its deadline, or sooner if there's nobody left to wait for. It waits for
// each player whose turn hasn't ended, until they've been away for a minute. But an outage can cut
// several players off at once, so there are three exceptions:
// - While everyone is away, the clock stands still (`alarm`).
// - While the whole family is cut off, a day lasts until its deadline (`is_day_held_for_family`).
// - After either of those, the first one back earns the others time to follow (`welcome_back`).
import ./host { Host, Opponent }
import ./player { Player, is_deserted }

const turn_time = 5m  // the longest that a day or a night can last
pub const warning_time = 1m
const away_time = 1m  // how long the game waits for a player who has been cut off

// The time limit of a day or a night.
pub data Timer { deadline: MonotonicTime, has_warned: Bool = false }

// What the clock has to do.
pub type Alarm = warn | end_turns

pub type Playing {
  pub host: Host,
  pub readonly timer: Timer,
  // Until then, turns wait for absent players, however long they've been away.
  pub readonly waits_for_all_until: MonotonicTime = MonotonicTime.distant_past(),
}

pub fn Timer.start(now: MonotonicTime) -> Timer { Timer { deadline: now + turn_time } }

pub fn Playing.new(relatives: [Text], opponent: Opponent, now: MonotonicTime) -> Playing {
  Playing { host: Host(relatives, opponent, new_seed()), timer: Timer.start(now) }
}

fn new_seed() -> Int { Random.below(1 << 62) }

pub fn Playing.alarm(self, players: [Player], now: MonotonicTime) -> Alarm? {
  if is_deserted(players) { return none }
  if now >= @timer.deadline or not @has_anyone_to_wait_for(players, now) { return :end_turns }
  is_late = now + warning_time >= @timer.deadline
  if is_late and not @timer.has_warned { :warn } else { none }
}

pub fn Playing.note_warning(edit self) { @timer.has_warned = true }

fn Playing.has_anyone_to_wait_for(self, players: [Player], now: MonotonicTime) -> Bool {
  in_turn = @host.waiting_for()
  @is_day_held_for_family(players) or players.any(player => {
    not @has_given_up_on(player, now) and in_turn.has(@host.role_of(player.name))
  })
}

fn Playing.has_given_up_on(self, player: Player, now: MonotonicTime) -> Bool {
  player.has_been_away(away_time, now) and now >= @waits_for_all_until
}

// A day is held for a family that has gone, unless all of it has quit. A night is only the
// cousin's.
fn Playing.is_day_held_for_family(self, players: [Player]) -> Bool {
  claim result == (not @host.is_phase_of(:cousin) and is_family_cut_off(@host, players))

  not @host.is_phase_of(:cousin) and @is_family_away(players) and players.any(player => {
    @is_relative(player) and player.presence is :away(absence) and not absence.has_quit
  })
}

// Gives the others time to follow, if `returning` is the first one back from an outage. `players`
// are as they were just before that return.
pub fn Playing.welcome_back(edit self, players: [Player], returning: Player, now: MonotonicTime) {
  if is_deserted(players) {
    @timer = Timer.start(now)
    @waits_for_all_until = @timer.deadline
  } else if @is_family_away(players) and @is_relative(returning) {
    // The cousin is connected, so this gives time only to relatives.
    @waits_for_all_until = max(@waits_for_all_until, now + away_time)
  }
}

// Whether the day or night that's ending is announced with "Time's up." That isn't the same as
// having been ended by an alarm. The cousin reads it, so it mustn't depend on whether an absent
// relative was done, though that decides whether it's the alarm or the last `done` that ends a day.
pub fn Playing.should_say_time_is_up(self, players: [Player], now: MonotonicTime) -> Bool {
  now >= @timer.deadline or players.any(player => {
    @has_given_up_on(player, now) and @host.is_phase_of(@host.role_of(player.name))
  })
}

// Starts the next day or night that a person plays, with a fresh timer, or else ends the game.
pub fn Playing.move_on(edit self, now: MonotonicTime) {
  @host.advance()
  if @host.is_computers_night() { @play_computers_night() }
  @timer = Timer.start(now)
}

fn Playing.play_computers_night(edit self) {
  proved require @host.has_computer() and @host.is_waiting_for(:cousin)

  @host.play_computer(new_seed())
  @host.advance()
}

fn Playing.is_relative(self, player: Player) -> Bool { @host.role_of(player.name) != :cousin }

fn Playing.is_family_away(self, players: [Player]) -> Bool {
  players.all(player => player.presence is :away(_) or not @is_relative(player))
}

pub spec fn has_no_relative_here(host: Host, players: [Player]) -> Bool {
  every player in players {
    if host.cast.names.has(player.name) { player.presence is not :here(_) }
  }
}

pub spec fn is_family_cut_off(host: Host, players: [Player]) -> Bool {
  has_no_relative_here(host, players) and any player in players {
    host.cast.names.has(player.name) and player.presence is :away(gone) and not gone.has_quit
  }
}
