// For proofs only: that the cousin has missed nothing. This is said without the search in
// reach.stet, or an order of opening, so that a slip in those can't hide here too.
import ./cousin { Cousin }
import ./reach
import ./things { BoxName, Color, Places, Thing }

// Whether a thing is in the post, inside at most `depth` boxes whose padlocks these keys all fit.
pub spec fn is_exposed(places: Places, keys: Set<Color>, thing: Thing, depth: Int) -> Bool {
  match places.get(thing) {
    some(:post(_)) => true
    some(:inside(box)) => depth > 0
      and is_exposed(places, keys, :box(box), depth - 1)
      and every color: Color {
        if places.get(:padlock(color)) == :on(box) { keys.has(color) }
      }
    else => false
  }
}

// Whether the cousin has seen every exposed present, and has every exposed key that's in a box.
pub spec fn has_missed_nothing(nosy: Cousin, places: Places) -> Bool {
  every thing: Thing, depth: Size {
    if is_exposed(places, nosy.keys, thing, depth) {
      match thing {
        :present(tag) => nosy.seen.has(tag)
        :key(color) => nosy.keys.has(color) or places.get(thing) is some(:post(_))
        :box(_) | :padlock(_) => true
      }
    }
  }
}

// A peek catches up with the post, even with what the keys that it finds expose.
pub proof fn peek_misses_nothing(before: Cousin, after: Cousin, places: Places, opened: [BoxName]) {
  require cousin.has_peeked(before, after, places, opened)
  require every box: BoxName {
    if reach.may_open(places, :cousin(before.keys), opened, box) { opened.has(box) }
  }

  claim has_missed_nothing(after, places)

  prove every thing: Thing, depth: Size {
    if is_exposed(places, after.keys, thing, depth) {
      reach.is_uncovered(places, :cousin(before.keys), opened, thing)
    }
  } by {
    exposed_is_uncovered(before.keys, after.keys, places, opened, thing, depth)
  }
}

proof fn exposed_is_uncovered(
  had: Set<Color>,
  keys: Set<Color>,
  places: Places,
  opened: [BoxName],
  thing: Thing,
  depth: Size,
) {
  require every color: Color {
    keys.has(color) == reach.is_obtained(places, :cousin(had), opened, color)
  }

  require every box: BoxName {
    if reach.may_open(places, :cousin(had), opened, box) { opened.has(box) }
  }

  require is_exposed(places, keys, thing, depth)
  claim reach.is_uncovered(places, :cousin(had), opened, thing)

  if places.get(thing) is some(:inside(box)) {
    exposed_is_uncovered(had, keys, places, opened, :box(box), depth - 1)
  }
}

// Whether nothing is mailed, and no box is filled or unlocked but one that ends up in a hand.
pub spec fn exposes_nothing(before: Places, after: Places) -> Bool {
  every thing: Thing {
    (if after.get(thing) is some(:post(_)) { before.get(thing) is some(:post(_)) })
      and (if after.get(thing) is some(:inside(box)) and before.get(thing) != :inside(box) {
        after.get(:box(box)) is some(:hand(_))
      })
      and (if before.get(thing) is some(:on(box)) and after.get(thing) != :on(box) {
        after.get(:box(box)) is some(:hand(_))
      })
  }
}

// After such a change, there's no need for another peek.
pub proof fn still_misses_nothing(nosy: Cousin, before: Places, after: Places) {
  require has_missed_nothing(nosy, before), exposes_nothing(before, after)
  claim has_missed_nothing(nosy, after)

  prove every thing: Thing, depth: Size {
    if is_exposed(after, nosy.keys, thing, depth) { is_exposed(before, nosy.keys, thing, depth) }
  } by {
    was_exposed(nosy.keys, before, after, thing, depth)
  }
}

proof fn was_exposed(keys: Set<Color>, before: Places, after: Places, thing: Thing, depth: Size) {
  require exposes_nothing(before, after), is_exposed(after, keys, thing, depth)
  claim is_exposed(before, keys, thing, depth)

  if after.get(thing) is some(:inside(box)) {
    was_exposed(keys, before, after, :box(box), depth - 1)
  }
}
