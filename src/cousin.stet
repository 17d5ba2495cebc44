// What the cousin knows, and can see in the post.
import ./exposure
import ./reach
import ./things { BoxName, Color, Places, Tag, Thing }

pub type Cousin { pub readonly keys: Set<Color>, pub readonly seen: Set<Tag> }

// All that the cousin is shown of the post: the things in sight, and which of the boxes open.
pub data Sight { places: Places, opened: List<BoxName> }

// The keys that one move got the cousin, and the presents that it showed for the first time.
pub type Discoveries {
  pub readonly keys: Set<Color>,
  pub readonly presents: Set<Tag>,
  pub readonly before: ProofOnly<Cousin>,
  pub readonly after: ProofOnly<Cousin>,
}
  claim every color: Color {
    @keys.has(color) == (@after.keys.has(color) and not @before.keys.has(color))
  }
  claim every tag: Tag {
    @presents.has(tag) == (@after.seen.has(tag) and not @before.seen.has(tag))
  }

pub fn Cousin.new(keys: [Color]) -> Cousin {
  claim result.seen.is_empty() and every color: Color { result.keys.has(color) == keys.has(color) }

  Cousin { keys: Set.of(keys), seen: Set() }
}

pub fn Cousin.sight(self, places: Places) -> Sight {
  claim result.opened == reach.openable_boxes(places, :cousin(@keys))

  // A thing is shown if it's uncovered, or is a padlock on a box that is. Nothing else is.
  claim every thing: Thing {
    result.places.get(thing)
      == if is_in_sight(places, @keys, result.opened, thing) { places.get(thing) } else { none }
  }

  // The cousin never sees what a relative is holding.
  claim every _, place in result.places { place is not :hand(_) }

  searcher = reach.Searcher.cousin(@keys)
  opened = reach.openable_boxes(places, searcher)
  visible = places.filter((thing, place) => {
    outer = if place is :on(box) { Thing.box(box) } else { thing }
    reach.can_touch(places, searcher, opened, outer)
  })

  Sight { places: visible, opened }
}

spec fn is_in_sight(places: Places, keys: Set<Color>, opened: [BoxName], thing: Thing) -> Bool {
  match places.get(thing) {
    some(:on(box)) => reach.is_uncovered(places, :cousin(keys), opened, :box(box))
    else => reach.is_uncovered(places, :cousin(keys), opened, thing)
  }
}

// Whether `after` knows what `before` did, and what's in the post and its `opened` boxes, and no
// more.
pub spec fn has_peeked(before: Cousin, after: Cousin, places: Places, opened: [BoxName]) -> Bool {
  searcher = reach.Searcher.cousin(before.keys)
  keys_match = every color: Color {
    after.keys.has(color) == reach.is_obtained(places, searcher, opened, color)
  }

  keys_match and every tag: Tag {
    after.seen.has(tag)
      == (before.seen.has(tag) or reach.is_uncovered(places, searcher, opened, :present(tag)))
  }
}

// Goes through the post, and remembers every key and present that's found.
pub fn Cousin.peek(edit self, places: Places) {
  spec searcher = reach.Searcher.cousin(old @keys)
  spec opened = reach.openable_boxes(places, searcher)
  claim has_peeked(old self, self, places, opened)
  claim exposure.has_missed_nothing(self, places) by {
    exposure.peek_misses_nothing(old self, self, places, opened)
  }

  sight = @sight(places)
  @keys.extend(Color.all.filter(color => sight.places.get(:key(color)) is some(:inside(_))))
  for thing, place in sight.places {
    invariant every tag: Tag {
      @seen.has(tag)
        == ((old @seen).has(tag)
          or (not _rest.has(:present(tag))
            and reach.is_uncovered(places, searcher, opened, :present(tag))))
    }

    if thing is :present(tag) and place is not :on(_) { @seen.add(tag) }
  }
}

pub fn Cousin.discoveries_since(self, before: Cousin) -> Discoveries {
  Discoveries {
    keys: @keys.difference(before.keys),
    presents: @seen.difference(before.seen),
    before: proof_only(before),
    after: proof_only(self),
  }
}

// Returns false if that key isn't being mailed by itself.
pub fn Cousin.copy_key(edit self, places: Places, color: Color) -> Bool {
  claim result == (places.get(:key(color)) is some(:post(_)))
  claim identical(self, if result { (old self).with_key(color) } else { old self })

  if places.get(:key(color)) is not some(:post(_)) { return false }
  self = @with_key(color)
  true
}

pub fn Cousin.with_key(take self, color: Color) -> Cousin {
  claim every other: Color {
    result.keys.has(other) == ((old @keys).has(other) or other == color)
  }

  claim identical(result.seen, old @seen)

  @keys.add(color)
  self
}
