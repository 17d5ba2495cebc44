// Plays random games against a plain model, in which a box really holds its contents. The model is
// written from the rules, and calls none of the game's code.
import random
import ./command { Action }
import ./computer
import ./game { Game, Trick }
import ./host { Host }
import ./presents { Outcome }
import ./things { BoxName, Color, Thing }
import ./world { Move }

data Item { thing: Thing, locks: List<Color> = [], contents: List<Item> = [] }
data Parcel { item: Item, from: Int, to: Int, nights: Int = 1, was_delayed: Bool = false }

data Model {
  hands: List<List<Item>>,
  keys: Set<Color>,
  post: List<Parcel> = [],
  seen: Set<Thing> = Set(),
  bought: List<(Thing, Int)> = [],  // each present, and its recipient
  outcomes: List<Outcome> = [],
  date: Text = "",
  diary: Text = "",
}

fn Model.write(edit self, deed: Str) { @diary.add("\n  {@date}: {deed}.") }

fn Item.uncover(self, keys: Set<Color>) -> List<Thing> {
  if not @locks.all(color => keys.has(color)) { return [@thing] }
  [@thing] + @contents.flat_map(item => item.uncover(keys))
}

// Returns what's uncovered, and adds the keys that are found in boxes to `keys`.
fn rummage(items: [Item], edit keys: Set<Color>) -> List<Thing> {
  for _ in Color.all {
    for thing in items.flat_map(item => copy item.uncover(keys)[1..]) {
      if thing is :key(color) { keys.add(color) }
    }
  }

  items.flat_map(item => item.uncover(keys))
}

fn pick_up(edit hand: List<Item>, thing: Thing) -> Item? {
  hand.remove(try hand.find_where(item => item.thing == thing))
}

fn keys_in(hand: [Item]) -> Set<Color> {
  Set.of(Color.all.filter(color => hand.any(item => item.thing == :key(color))))
}

// Returns none if the move can't be made.
fn Model.after(take self, seat: Int, move: Move) -> Model? {
  edit hand = @hands[seat]
  keys = keys_in(hand)
  match move {
    :put(thing, name) => {
      item = try pick_up(edit hand, thing)
      var box = try pick_up(edit hand, :box(name))
      if not box.locks.is_empty() { return none }
      box.contents.push(item)
      hand.push(box)
    }
    :lock(name, color) => {
      _ = try pick_up(edit hand, :padlock(color))
      var box = try pick_up(edit hand, :box(name))
      box.locks.push(color)
      hand.push(box)
    }
    :unlock(name, color) => {
      var box = try pick_up(edit hand, :box(name))
      if not keys.has(color) { return none }
      _ = box.locks.remove(try box.locks.find(color))
      hand.extend([box, Item { thing: :padlock(color) }])
    }
    :open(name) => {
      box = try pick_up(edit hand, :box(name))
      if box == Item { thing: box.thing } or box.locks.any(color => not keys.has(color)) {
        return none
      }

      hand.append(box.contents + box.locks.map(color => Item { thing: :padlock(color) }))
      hand.push(Item { thing: box.thing })
    }
    :send(thing, to) => {
      if to == seat { return none }
      item = try pick_up(edit hand, thing)
      @post.push(Parcel { item, from: seat, to })
    }
  }

  self
}

// Returns what comes back. By day, a parcel that was never delayed is one of today's.
fn Model.unsend(edit self, seat: Int) -> Thing? {
  parcel = @post.remove(try @post.find_where(each => each.from == seat and not each.was_delayed))
  @hands[seat].push(parcel.item)
  parcel.item.thing
}

// Returns false if the trick can't be played.
fn Model.meddle(edit self, trick: Trick) -> Bool {
  match trick {
    :copy_key(color) => {
      is_loose = @post.any(parcel => parcel.item.thing == :key(color))
      if not is_loose or @keys.has(color) { return false }
      @keys.add(color)
      @write("copied {color.name}-key")
    }
    :delay(thing) => {
      edit parcel = @post.first_where(parcel => parcel.item.thing == thing) else return false
      if parcel.was_delayed { return false }
      parcel.was_delayed = true
      parcel.nights += 1
      @write("delayed {thing.label()}")
    }
  }

  true
}

fn Model.deliver(edit self) {
  for edit parcel in @post {
    parcel.nights -= 1
    if parcel.nights == 0 { @hands[parcel.to].push(parcel.item) }
  }

  @post.retain(parcel => parcel.nights > 0)
}

fn Model.judge(self, present: Thing, recipient: Int) -> Outcome {
  if @seen.has(present) { return :spoiled }
  var keys = keys_in(@hands[recipient])
  if rummage(@hands[recipient], edit keys).has(present) { :surprise } else { :late }
}

// Lets the model's cousin peek, and checks that the game's cousin knows and sees just the same.
fn Model.compare_cousins(edit self, real: Game) {
  had = copy @keys
  uncovered = rummage(@post.map(parcel => parcel.item), edit @keys)
  for color in Color.all {
    if @keys.has(color) and not had.has(color) { @write("found {color.name}-key") }
  }

  for tag in 1..=12 {
    if uncovered.has(:present(tag)) and not @seen.has(:present(tag)) {
      @write("peeked at gift{tag}")
    }
  }

  @seen.extend(uncovered.filter(thing => thing is :present(_)))
  expect real.cousin.keys == @keys
  expect Set.of(real.cousin.seen.map(tag => Thing.present(tag))) == @seen
  shown = real.cousin.sight(real.world.places).places.filter((_, place) => place is not :on(_))
  expect Set.of(shown.keys()) == Set.of(uncovered)
}

// Few boxes and colors are in use, so that moves often meet.
fn random_move(edit rng: random.Rng, hand: [Item], relatives: Int) -> Move {
  box = BoxName.all[rng.below(relatives) * 3 + rng.below(2)]
  color = Color.all[rng.below(relatives) * 3 + rng.below(2)]
  thing = rng.choice(hand)?.thing else :key(color)
  packed = rng.choice(hand.filter(item => not item.contents.is_empty()))?.thing else thing
  match rng.below(12) {
    0..=1 => :put(thing, box)
    2 => :put(hand.last_where(item => item.thing is :present(_))?.thing else thing, box)
    3..=6 => :lock(if packed is :box(name) { name } else { box }, color)
    7 => :unlock(box, color)
    8 => :open(box)
    9 => :send(:key(color), rng.below(relatives))
    else => :send(packed, rng.below(relatives))
  }
}

// Returns false if there was nothing to take back.
fn try_unsend(edit real: Game, edit model: Model, seat: Int) -> Bool {
  parcel = model.unsend(seat) else {
    expect real.unsend(seat) fails game.Foul.nothing_to_take_back
    return false
  }

  expect real.unsend(seat) == parcel and real.world.holds(seat, parcel)
  model.compare_cousins(real)
  true
}

// A seat, and what its relative did.
type Deed = (Int, Action)

// Returns all that was accepted.
fn play_day(edit real: Game, edit model: Model, edit rng: random.Rng) -> ignorable List<Deed> {
  var made = List<Deed>()
  for seat in 0..real.relatives {
    var moves = 0, has_sent = false
    for _ in 0..10 {
      if rng.below(8) == 0 and try_unsend(edit real, edit model, seat) {
        made.push((seat, :unsend))
        moves -= 1
        has_sent = false
      }

      move = random_move(edit rng, model.hands[seat], real.relatives)
      is_send = move is :send(_, _)
      expected = if moves == 3 or (is_send and has_sent) { none } else { model.after(seat, move) }
      was_made = {
        real.play(seat, move)
        true
      } catch _ {
        false
      }

      expect was_made == (expected is not none)
      model = expected else continue
      made.push(
        (seat, if move is :send(thing, to) { :send(thing, family[to]) } else { :pack(move) })
      )
      moves += 1
      has_sent = has_sent or is_send
      model.compare_cousins(real)
    }

    expect real.turns[seat].moves_left == 3 - moves
    expect real.is_waiting_for(:relative(seat))  // Only `done` would end the turn.
  }

  made
}

fn play_night(edit real: Game, edit model: Model, edit rng: random.Rng) {
  thing = rng.choice(model.post)?.item.thing else :box(:tin)
  trick: Trick = if thing is :key(color) { :copy_key(color) } else { :delay(thing) }
  may_try = trick is :copy_key(_) or real.delays_left > 0
  was_played = {
    real.meddle(trick)
    true
  } catch _ {
    false
  }

  expect was_played == (may_try and model.meddle(trick))
  model.compare_cousins(real)
}

fn Item.drop(edit self, gone: Thing) {
  @contents.retain(item => item.thing != gone)
  for edit item in @contents { item.drop(gone) }
}

fn Model.new(relatives: Int, keys: [Color]) -> Model {
  var model = Model { hands: List.filled(relatives, []), keys: Set.of(keys) }
  for at in 0..3 * relatives {
    kit: List<Thing> = [:box(BoxName.all[at]), :padlock(Color.all[at]), :key(Color.all[at])]
    model.hands[at / 3].append(kit.map(thing => Item { thing }))
  }

  model
}

fn Model.go_shopping(edit self, years_gone: Int) {
  relatives = @hands.size
  for giver in 0..relatives {
    present = Thing.present(@bought.size + 1)
    @hands[giver].push(Item { thing: present })
    @bought.push((present, (giver + 1 + years_gone % (relatives - 1)) % relatives))
  }
}

// Has a birthday, and checks that the game's went the same way.
fn Model.celebrate(edit self, real: Game) {
  for at, (present, recipient) in copy @bought {
    if at == @outcomes.size { @outcomes.push(@judge(present, recipient)) }
    edit hand = @hands[recipient]
    var keys = keys_in(hand)
    is_unwrapped = rummage(hand, edit keys).has(present)
    if not is_unwrapped { continue }
    expect real.world.places[present] == :unwrapped
    hand.retain(item => item.thing != present)
    for edit item in hand { item.drop(present) }
  }

  expect real.outcomes == @outcomes
}

test "whole games agree with the model" (seed: u64, relatives: presents.Relatives) {
  var rng = random.new(seed), real = Game(relatives, [:red, :teal])
  var model = Model(relatives, [:red, :teal])
  for years_gone, days in [4, 3, 2] {
    model.go_shopping(years_gone)
    for _ in 0..days {
      play_day(edit real, edit model, edit rng)
      real.advance()
      play_night(edit real, edit model, edit rng)
      real.advance()
      model.deliver()
    }

    model.celebrate(real)
  }
}

// The computer's list of moves, as the README gives it.

fn Item.in_sight(self, keys: Set<Color>) -> List<Item> {
  if @is_shut(keys) { [self] } else { [self] + @contents.flat_map(item => item.in_sight(keys)) }
}

fn Item.is_shut(self, keys: Set<Color>) -> Bool { @locks.any(color => not keys.has(color)) }

fn Model.best_tricks(self, delays_left: Int, is_last_night: Bool, birthdays: Int) -> Set<Trick> {
  var lines = List.filled(4, Set<Trick>())
  everything = @post.flat_map(parcel => parcel.item.in_sight(@keys))
  for parcel in @post {
    if parcel.item.thing is :key(color) and not @keys.has(color) {
      is_last_key =
        everything.any(item => item.locks.filter(each => not @keys.has(each)) == [color])
      lines[if is_last_key { 0 } else { 2 }].add(:copy_key(color))
    }

    if parcel.was_delayed or delays_left == 0 { continue }
    for item in parcel.item.in_sight(@keys) {
      if is_last_night and (item.thing is :key(_) or item.is_shut(@keys)) {
        lines[1].add(:delay(parcel.item.thing))
      }

      if delays_left > birthdays and item.is_shut(@keys) { lines[3].add(:delay(parcel.item.thing)) }
    }
  }

  lines.first_where(line => not line.is_empty()) else Set()
}

const family: List<Text> = ["ann", "bob", "di", "ed"]

fn heard_by(edit host: Host, role: game.Role) -> Text {
  notices = host.take_notices().filter(notice => notice.audience.includes(role))
  notices.map(notice => notice.text).join("\n")
}

// `real` is a twin of the host's game, which is private.
fn play_computers_night(edit host: Host, edit real: Game, edit model: Model, seed: Int) {
  view = computer.View(real)
  is_last_night = real.day == [4, 3, 2][real.year - 1]
  expected = model.best_tricks(real.delays_left, is_last_night, 4 - real.year)
  expect Set.of(view.best_tricks()) == expected and view.best_tricks().size == expected.size

  host.play_computer(seed)
  trick = view.choose(seed) else return
  real.meddle(trick)
  expect model.meddle(trick)
  model.compare_cousins(real)
}

test "the computer's moves and its diary agree with the model" (
  seed: u64,
  relatives: presents.Relatives,
) {
  var rng = random.new(seed), host = Host(family[..relatives], :computer, rng.below(1000))
  (_, dealt) = host.look(:cousin).cut_text("Your keys: ")
  keys = Color.all.filter(color => (dealt else "").contains("{color.name}-key"))
  var real = Game(relatives, keys), model = Model(relatives, keys)
  for years_gone, days in [4, 3, 2] {
    model.go_shopping(years_gone)
    for day in 1..=days {
      expect not heard_by(edit host, :relative(0)).contains("diary")
      model.date = "Year {years_gone + 1}, day {day}"
      for (seat, action) in play_day(edit real, edit model, edit rng) {
        host.act(:relative(seat), action)
      }

      real.advance()
      if not model.post.is_empty() {
        host.advance()
        model.date = "Year {years_gone + 1}, night {day}"
        play_computers_night(edit host, edit real, edit model, rng.below(1000))
      }

      host.advance()
      real.advance()
      model.deliver()
    }

    model.celebrate(real)
  }

  began = keys.map(color => "{color.name}-key").join(", ")
  expect heard_by(edit host, :relative(rng.below(relatives)))
    .ends_with("\nThe diary of nose-bot:\n  Began with {began}.{model.diary}")
}
