// How the computer plays the cousin. It chooses from a View, and never from the game itself.
import random
import ./cousin { Sight }
import ./game { Game, Trick }
import ./presents
import ./things { BoxName, Color, Thing }

// All that a choice depends on. A human cousin is shown all of it.
pub data View {
  keys: Set<Color>,
  sight: Sight,
  delays_left: Size,
  is_last_night: Bool,  // before a birthday
  birthdays_left: Int,  // counting this year's
}

pub fn View.new(game: Game) -> View {
  View {
    keys: game.cousin.keys,
    sight: game.cousin.sight(game.world.places),
    delays_left: game.delays_left,
    is_last_night: game.nights_left() == 1,
    birthdays_left: presents.years - game.year + 1,
  }
}

// Draws lots between the best tricks. Returns none to do nothing.
pub fn View.choose(self, seed: Int) -> Trick? {
  claim if result is some(trick) { @best_tricks().has(trick) } else { @best_tricks().is_empty() }

  var lots = random.new(seed)
  lots.choice(@best_tricks())
}

// The tricks that fit the first line of its list that any trick fits, each of them once.
pub fn View.best_tricks(self) -> List<Trick> {
  claim every trick in result {
    match trick {
      :copy_key(color) => @can_copy(color)
      :delay(parcel) => @can_delay(parcel)
    }
  }

  keys = Color.all.filter(color => @can_copy(color))
  parcels = @sight.places.keys().filter(thing => @can_delay(thing))

  last_keys = keys.filter(color => BoxName.all.any(box => @lacks_only(color, box)))
  if not last_keys.is_empty() { return copies(last_keys) }

  if @is_last_night {
    needed =
      parcels.filter(parcel => @seen_in(parcel).any(thing => thing is :key(_) or @is_shut(thing)))
    if not needed.is_empty() { return delays(needed) }
  }

  if not keys.is_empty() { return copies(keys) }
  if @delays_left <= @birthdays_left { return [] }
  delays(parcels.filter(parcel => @seen_in(parcel).any(thing => @is_shut(thing))))
}

fn copies(keys: [Color]) -> List<Trick> { keys.map(color => Trick.copy_key(color)) }

fn delays(parcels: [Thing]) -> List<Trick> { parcels.map(parcel => Trick.delay(parcel)) }

fn View.can_copy(self, color: Color) -> Bool {
  @sight.places.get(:key(color)) is some(:post(_)) and not @keys.has(color)
}

fn View.can_delay(self, thing: Thing) -> Bool {
  @delays_left > 0 and @sight.places.get(thing) is some(:post(trip)) and trip.progress == :on_time
}

// A padlock on a box is in sight only if the box is.
fn View.lacks_only(self, color: Color, box: BoxName) -> Bool {
  Color.all.filter(each => @sight.places.get(:padlock(each)) == :on(box) and not @keys.has(each))
    == [color]
}

fn View.is_shut(self, thing: Thing) -> Bool { thing is :box(box) and not @sight.opened.has(box) }

// A thing, and all that's in sight inside it.
// allow(may-not-terminate): a World has twelve boxes at most, and none is ever inside itself.
fn View.seen_in(self, thing: Thing) -> List<Thing> {
  :box(box) = thing else return [thing]
  contents = @sight.places.filter((_, place) => place == :inside(box)).keys()
  [thing] + contents.flat_map(item => @seen_in(item))
}
