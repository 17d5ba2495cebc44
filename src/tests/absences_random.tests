// Players come and go at random, while the hall's real clock runs. A plain model, which is written
// from the rules, says when each day ends, and whether there's still a game to come back to.
import tasks
import /src/command { Refused }
import /src/hall { Shared }
import /src/player { ClientId }
import ./clients { connect, disconnect, join, output, type_line }

// Dan is the cousin. Nothing is mailed, so there are no nights.
const names = ["ann", "bob", "dan"]

type Who = Int where 0 <= it < 3

table Pause | seconds: Int {
  instant   | 1
  moment    | 10
  minute    | 60
  short     | 230
  long      | 590
}

type Step =
  | cut_off(Who)
  | quit(Who)
  | outage
  | family_leaves(ann_quits: Bool, bob_quits: Bool)
  | rejoin(Who)
  | done(Who)
  | wait(Pause)

type Steps = List<Step> where it.size <= 25

// Times are in half seconds. The clock ticks at even ones, and players act at odd ones.
const second = 2
const minute = 60 * second

data Person { left_at: Int? = none, has_quit: Bool = false, is_done: Bool = false }

data Model {
  people: List<Person> = List.filled(3, Person {}),
  now: Int = 1,
  day: Int = 1,
  deadline: Int = 1 + 5 * minute,
  recovers_at: Int = 0,
  empty_since: Int? = none,
  warnings: Int = 0,
  has_ended: Bool = false,
}

fn Model.is_family_away(self) -> Bool { @people[..2].all(person => person.left_at is not none) }

fn Model.next_day(edit self) {
  @day += 1
  @deadline = @now + 5 * minute
  for edit person in @people { person.is_done = false }
}

fn Model.pass_half_a_second(edit self) {
  @now += 1
  if @now % second != 0 { return }
  if @empty_since is some(since) {
    if @now - since >= 10 * minute { @has_ended = true }
    return
  }

  is_anyone_awaited = @people[..2].any(person => {
    not person.is_done and (@now < @recovers_at or @now - (person.left_at else @now) < minute)
  })

  is_family_awaited = @is_family_away() and not (@people[0].has_quit and @people[1].has_quit)
  if @now >= @deadline or not (is_anyone_awaited or is_family_awaited) { return @next_day() }
  if minute - second < @deadline - @now <= minute { @warnings += 1 }
}

fn Model.leave(edit self, who: Who, has_quit: Bool) {
  @people[who] = Person { ..@people[who], left_at: @now, has_quit }
  if @people.all(person => person.left_at is not none) { @empty_since = @now }
  if @people.all(person => person.has_quit) { @has_ended = true }
}

fn Model.come_back(edit self, who: Who) {
  // The first relative back starts the other's minute again.
  if who != 2 and @is_family_away() { @people[1 - who].left_at = @now }
  @people[who] = Person { is_done: @people[who].is_done }
  if @empty_since.take() is not none {
    @deadline = @now + 5 * minute
    @recovers_at = @deadline
  }
}

fn Model.finish(edit self, who: Who) {
  @people[who].is_done = true
  if @people[0].is_done and @people[1].is_done { @next_day() }
}

// The real players. `clients` has those who are connected.
type Party { clients: Map<Int, ClientId> = Map(), rejoins: List<Text> = [] }

fn Party.new() -> Party {
  var party = Party {}
  for who, name in names {
    party.clients[who] = connect()
    party.rejoins.push(join(party.clients[who], "attic", name))
  }

  for line in ["cousin", "start"] { type_line(party.clients[2], line) }
  party
}

fn Party.leave(edit self, edit model: Model, who: Who, quits: Bool) {
  client = @clients.swap_remove(who) else return
  if quits { type_line(client, "quit") }
  disconnect(client)
  model.leave(who, quits)
}

fn Party.take_step(edit self, edit model: Model, step: Step) {
  match step {
    :cut_off(who) => @leave(edit model, who, false)
    :quit(who) => @leave(edit model, who, true)
    :outage => for who in 0..3 { @leave(edit model, who, false) }
    :family_leaves(ann_quits, bob_quits) => {
      @leave(edit model, 0, ann_quits)
      @leave(edit model, 1, bob_quits)
    }
    :rejoin(who) => {
      client = connect()
      if model.has_ended {
        expect type_line(client, @rejoins[who]) fails Refused { .. }
        return
      }

      type_line(client, @rejoins[who])
      if @clients.get(who) is some(replaced) { disconnect(replaced) }
      @clients[who] = client
      model.come_back(who)
    }
    :done(who) => if who != 2 and @clients.has(who) and not model.people[who].is_done {
      type_line(@clients[who], "done")
      model.finish(who)
    }
    :wait(pause) => {
      for _, client in @clients { _ = output(client) }
      model.warnings = 0
      _ = tasks.sleep(1s * pause.seconds)
      for _ in 0..pause.seconds * second { model.pass_half_a_second() }
      if model.day > 9 { return }
      for _, client in @clients {
        expect output(client).count("seconds left") == model.warnings
      }
    }
  }
}

fn Party.compare(self, model: Model) {
  (year, day) = match model.day {
    1..=4 => (1, model.day)
    5..=7 => (2, model.day - 4)
    else => (3, model.day - 7)
  }

  turns = model.people.map(person => if person.is_done { "done" } else { "3" })
  for who, client in @clients {
    _ = output(client)
    view = type_line(client, "look")
    expect view.starts_with("== Year {year}, day {day}.")
    expect who == 2 or view.ends_with("Moves left: ann {turns[0]}, bob {turns[1]}.\n")
  }

  newcomer = connect()
  if model.has_ended {
    expect type_line(newcomer, "join attic eve").ends_with("In the room: eve.\n")
  } else {
    expect type_line(newcomer, "join attic eve") fails Refused { .. }
  }

  disconnect(newcomer)
}

fn play(steps: [Step]) {
  _ = tasks.sleep(500ms)
  var party = Party(), model = Model {}
  for step in steps {
    // A second passes after each step, or the room would slow a player down.
    for part in [step, :wait(:instant)] {
      party.take_step(edit model, part)
      if model.day > 9 { return }
      party.compare(model)
    }
  }
}

test "however players come and go, days end and games are kept as the rules say" (
  before: Steps,
  after: Steps,
) with Shared = hall.new() {
  // Few random runs would get as far as an outage that somebody comes back from.
  recovery: List<Step> = [:outage, :wait(:short), :rejoin(before.size % 3)]
  tasks.cancel_when(() => play(before + recovery + after), hall.keep_time)
}

test "however a family goes, and whenever one of it is back, days end as the rules say" (
  before: Steps,
  quits: (Bool, Bool),
  absence: Pause,
  is_first_done: Bool,
  after: Steps,
) with Shared = hall.new() {
  first = before.size % 2
  var recovery: List<Step> = [:family_leaves(quits.0, quits.1), :wait(absence), :rejoin(first)]
  if is_first_done {
    recovery.extend([:done(first), :wait(:moment), :wait(:minute)])
  }

  tasks.cancel_when(() => play(before + recovery + after), hall.keep_time)
}

test "rejoining again and again puts off no deadline" with Shared = hall.new() {
  steps = List.filled(30, Step.rejoin(2)) + [Step.wait(:short), Step.wait(:minute)]
  tasks.cancel_when(() => play(steps), hall.keep_time)
}
