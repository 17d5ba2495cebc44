// Where everything is, and what a relative's hands can do to it. Turns and scores are in game.stet.
import ./reach
import ./things { BoxName, Color, Place, Places, Seat, Tag, Thing, Trip }

pub const kit_size = 3  // how many boxes, padlocks and keys each relative starts with

pub type Move =
  | put(Thing, BoxName)
  | lock(BoxName, Color)
  | unlock(BoxName, Color)
  | open(BoxName)
  | send(Thing, to: Seat)

pub type Obstacle =
  | not_in_hand(Thing)
  | locked(BoxName)
  | into_itself
  | not_on(BoxName, Color)
  | nothing_to_open(BoxName)
  | to_oneself

// For proofs only: a number for each box, which grows as other boxes are put in it.
spec data Bulk { amount: Int }

spec fn bulk_of(bulks: SpecMap<BoxName, Bulk>, box: BoxName) -> Int {
  bulks.get(box)?.amount else 0
}

// `places` gives each thing one place. The claims rule out a place that leads nowhere.
pub type World { pub readonly places: Places, bulks: ProofOnly<SpecMap<BoxName, Bulk>> }
  // Whatever is in a box or on one, that box is in the game too.
  claim every _, place in @places {
    if place is :inside(box) | :on(box) { @places.has(:box(box)) }
  }
  // Only padlocks hang on boxes.
  claim every thing, place in @places {
    if place is :on(_) { thing is :padlock(_) }
  }
  // A box is bulkier than any box in it, so none is inside itself, however deep the nesting.
  claim every inner: BoxName, outer: BoxName {
    if @places.get(:box(inner)) == :inside(outer) {
      bulk_of(@bulks, inner) < bulk_of(@bulks, outer)
    }
  }
  // Screens list things in this order, so a change in it would tell the cousin of a hidden move.
  claim every method { (old @places).keys().is_prefix_of(@places.keys()) }

pub fn World.new(relatives: Int) -> World {
  require 0 <= relatives <= things.max_relatives
  claim every thing, place in result.places {
    thing is not :present(_) and place is :hand(seat) and seat < relatives
  }

  var places = Places()
  for at in 0..relatives * kit_size {
    hand = Place.hand(at / kit_size)
    places[:box(BoxName.all[at])] = hand
    places[:padlock(Color.all[at])] = hand
    places[:key(Color.all[at])] = hand
  }

  World { places, bulks: proof_only(SpecMap()) }
}

pub fn World.holds(self, seat: Seat, thing: Thing) -> Bool {
  claim result == (@places.get(thing) is some(:hand(holder)) and holder == seat)

  @places.get(thing) == :hand(seat)
}

pub fn World.buy_present(edit self, seat: Seat, tag: Tag) {
  require not @places.has(:present(tag))
  claim every thing: Thing {
    @places.get(thing)
      == if thing == :present(tag) { :hand(seat) } else { (old @places).get(thing) }
  }

  @places[:present(tag)] = :hand(seat)
}

// The rules of the five moves, for claims: when each can be made, and where it puts things.

pub spec fn is_possible(places: Places, seat: Seat, move: Move) -> Bool {
  hand = Place.hand(seat)
  match move {
    :put(thing, box) => places.get(thing) == hand
      and places.get(:box(box)) == hand
      and thing != :box(box)
      and every color: Color { places.get(:padlock(color)) != :on(box) }
    :lock(box, color) => places.get(:box(box)) == hand and places.get(:padlock(color)) == hand
    :unlock(box, color) => places.get(:box(box)) == hand
      and places.get(:padlock(color)) == :on(box)
      and places.get(:key(color)) == hand
    :open(box) => places.get(:box(box)) == hand
      and (any _, place in places { place == :inside(box) or place == :on(box) })
      and every color: Color {
        if places.get(:padlock(color)) == :on(box) { places.get(:key(color)) == hand }
      }
    :send(thing, to) => places.get(thing) == hand and to != seat
  }
}

pub spec fn is_made(before: Places, after: Places, seat: Seat, move: Move) -> Bool {
  every thing: Thing {
    place = before.get(thing)
    after.get(thing) == match move {
      :put(packed, box) if thing == packed => :inside(box)
      :lock(box, color) if thing == :padlock(color) => :on(box)
      :unlock(_, color) if thing == :padlock(color) => :hand(seat)
      :open(box) if place == :inside(box) or place == :on(box) => :hand(seat)
      :send(parcel, to) if thing == parcel => :post(Trip { from: seat, to, progress: :on_time })
      else => place
    }
  }
}

// A move that's possible after a send was possible before it.
pub proof fn send_allows_no_move(
  before: Places,
  after: Places,
  seat: Seat,
  parcel: Thing,
  to: Seat,
  mover: Seat,
  move: Move,
) {
  require is_made(before, after, seat, :send(parcel, to)), before.get(parcel) == :hand(seat)
  claim if is_possible(after, mover, move) { is_possible(before, mover, move) }
}

pub fn World.make(edit self, seat: Seat, move: Move) fails Obstacle {
  claim succeeds == is_possible(old @places, seat, move)
  claim if succeeds { is_made(old @places, @places, seat, move) }
  claim if fails { identical(@places, old @places) }

  // Nothing is lost, and nothing appears.
  claim every thing: Thing { @places.has(thing) == (old @places).has(thing) }

  // A relative moves only what's in their hand, or in or on a box that's there.
  claim every thing, place in old @places {
    @places.get(thing) == place
      or place == :hand(seat)
      or (place is :inside(box) | :on(box) and (old self).holds(seat, :box(box)))
  }

  // There's no way round the cousin: a thing that moves stays with this relative, or is in the
  // post.
  claim every thing, place in @places {
    (old @places).get(thing) == place
      or place == :hand(seat)
      or (place is :inside(box) | :on(box) and @holds(seat, :box(box)))
      or place is :post(_)
  }

  // Nothing goes into a box or comes out, unless the relative has the key to every padlock on it.
  claim every thing: Thing, box: BoxName, color: Color {
    if ((old @places).get(thing) == :inside(box)) != (@places.get(thing) == :inside(box))
        and (old @places).get(:padlock(color)) == :on(box) {
      (old self).holds(seat, :key(color))
    }
  }

  // A padlock comes off only with its own key.
  claim every box: BoxName, color: Color {
    if (old @places).get(:padlock(color)) == :on(box) and not (old self).holds(seat, :key(color)) {
      @places.get(:padlock(color)) == :on(box)
    }
  }

  match move {
    :put(thing, box) => @put(seat, thing, box)
    :lock(box, color) => @lock(seat, box, color)
    :unlock(box, color) => @unlock(seat, box, color)
    :open(box) => @open(seat, box)
    :send(thing, to) => @send(seat, thing, to)
  }
}

fn World.need(self, seat: Seat, thing: Thing) fails Obstacle {
  if not @holds(seat, thing) { fail Obstacle.not_in_hand(thing) }
}

fn World.put(edit self, seat: Seat, thing: Thing, box: BoxName) fails Obstacle {
  @need(seat, thing)
  @need(seat, :box(box))
  if thing == :box(box) { fail Obstacle.into_itself }
  if @places.any((_, place) => place == :on(box)) { fail Obstacle.locked(box) }
  @places[thing] = :inside(box)
  if thing is :box(inner) {
    spec amount = max(bulk_of(@bulks, box), bulk_of(@bulks, inner) + 1)
    @bulks = proof_only(@bulks.with_entry(box, Bulk { amount }))
  }
}

// A padlock snaps shut without its key.
fn World.lock(edit self, seat: Seat, box: BoxName, color: Color) fails Obstacle {
  @need(seat, :box(box))
  @need(seat, :padlock(color))
  @places[:padlock(color)] = :on(box)
}

fn World.unlock(edit self, seat: Seat, box: BoxName, color: Color) fails Obstacle {
  @need(seat, :box(box))
  if @places.get(:padlock(color)) != :on(box) { fail Obstacle.not_on(box, color) }
  @need(seat, :key(color))
  @places[:padlock(color)] = :hand(seat)
}

// Takes off every padlock, and tips out the contents. Boxes that were inside stay as they are.
fn World.open(edit self, seat: Seat, box: BoxName) fails Obstacle {
  // A box with anything in it or on it opens exactly when every padlock on it can be unlocked.
  claim succeeds
    == ((old self).holds(seat, :box(box))
      and (any _, place in old @places { place == :inside(box) or place == :on(box) })
      and every color: Color {
        if (old @places).get(:padlock(color)) == :on(box) { (old self).holds(seat, :key(color)) }
      })

  claim if succeeds {
    every thing, place in old @places {
      @places.get(thing)
        == if place == :inside(box) or place == :on(box) { :hand(seat) } else { place }
    }
  }

  @need(seat, :box(box))
  for thing, place in @places {
    if place == :on(box) and thing is :padlock(color) { @need(seat, :key(color)) }
  }

  if not @places.any((_, place) => is_part_of(place, box)) { fail Obstacle.nothing_to_open(box) }
  for _, edit place in @places {
    if is_part_of(place, box) { place = :hand(seat) }
  }
}

fn is_part_of(place: Place, box: BoxName) -> Bool { place == :inside(box) or place == :on(box) }

fn World.send(edit self, seat: Seat, thing: Thing, to: Seat) fails Obstacle {
  @need(seat, thing)
  if to == seat { fail Obstacle.to_oneself }
  @places[thing] = :post(Trip { from: seat, to })
}

pub spec fn is_taken_back(before: Places, after: Places, seat: Seat, parcel: Thing) -> Bool {
  every thing: Thing {
    after.get(thing) == if thing == parcel { :hand(seat) } else { before.get(thing) }
  }
}

// Returns a parcel to whoever mailed it, with all that's in it or on it.
pub fn World.take_back(edit self, seat: Seat, parcel: Thing) {
  proved require @places.get(parcel) is some(:post(trip)) and trip.from == seat
  claim is_taken_back(old @places, @places, seat, parcel)

  @places[parcel] = :hand(seat)
}

pub spec fn is_delayed(before: Places, after: Places, parcel: Thing) -> Bool {
  every thing: Thing {
    after.get(thing) == match before.get(thing) {
      some(:post(trip)) if thing == parcel => :post(Trip { ..trip, progress: :held })
      else => before.get(thing)
    }
  }
}

// Holds a parcel back from the next delivery. Returns false if it isn't in the post, or has already
// been held on this trip.
pub fn World.delay(edit self, parcel: Thing) -> Bool {
  claim result == ((old @places).get(parcel) is some(:post(trip)) and trip.progress == :on_time)
  claim if result { is_delayed(old @places, @places, parcel) } else { identical(self, old self) }

  some(:post(trip)) = @places.get(parcel) else return false
  if trip.progress != :on_time { return false }
  @places[parcel] = :post(Trip { ..trip, progress: :held })
  true
}

// Each parcel reaches the relative that it was sent to, unless it was held this very night.
pub spec fn after_delivery(place: Place) -> Place {
  match place {
    :post(trip) if trip.progress == :held => :post(Trip { ..trip, progress: :overdue })
    :post(trip) => :hand(trip.to)
    else => place
  }
}

pub spec fn is_delivered(before: Places, after: Places) -> Bool {
  every thing: Thing {
    if before.get(thing) is some(place) {
      after.get(thing) == after_delivery(place)
    } else {
      not after.has(thing)
    }
  }
}

pub fn World.deliver(edit self) {
  claim is_delivered(old @places, @places)

  for _, edit place in @places {
    :post(trip) = place else continue
    place = match trip.progress {
      :held => :post(Trip { ..trip, progress: :overdue })
      :on_time | :overdue => :hand(trip.to)
    }
  }
}

// Takes a present out of play, if its recipient can get at it. Boxes and padlocks are left as they
// were, so that a birthday doesn't undo anyone's packing.
pub fn World.unwrap(edit self, recipient: Seat, tag: Tag) {
  claim every thing: Thing {
    @places.get(thing)
      == if thing == :present(tag) and reach.can_get_at(old @places, recipient, thing) {
        :unwrapped
      } else {
        (old @places).get(thing)
      }
  }

  if reach.can_get_at(@places, recipient, :present(tag)) { @places[:present(tag)] = :unwrapped }
}
