// Works out all that someone can get at, using the keys that they have and those that they find.
import ./things { BoxName, Color, Places, Seat, Thing }

// The cousin goes through the post, with copied keys. A relative goes through their own hand.
pub type Searcher = cousin(keys: Set<Color>) | relative(Seat)

// The rules, for claims. `opened` is the boxes that the searcher has opened so far.

pub spec fn is_found_inside(places: Places, opened: [BoxName], thing: Thing) -> Bool {
  places.get(thing) is some(:inside(box)) and opened.has(box)
}

pub spec fn is_uncovered(places: Places, who: Searcher, opened: [BoxName], thing: Thing) -> Bool {
  is_found_inside(places, opened, thing) or match who {
    :cousin(_) => places.get(thing) is some(:post(_))
    :relative(seat) => places.get(thing) == :hand(seat)
  }
}

pub spec fn is_obtained(places: Places, who: Searcher, opened: [BoxName], color: Color) -> Bool {
  is_found_inside(places, opened, :key(color)) or match who {
    :cousin(keys) => keys.has(color)
    :relative(seat) => places.get(:key(color)) == :hand(seat)
  }
}

pub spec fn may_open(places: Places, who: Searcher, opened: [BoxName], box: BoxName) -> Bool {
  is_uncovered(places, who, opened, :box(box)) and every color: Color {
    if places.get(:padlock(color)) == :on(box) { is_obtained(places, who, opened, color) }
  }
}

// Returns every box that the searcher can open, in an order in which that can be done.
pub fn openable_boxes(places: Places, who: Searcher) -> List<BoxName> {
  // Each box opens with what came out of those before it, so a key can't open the box that it's in.
  claim every at, box in result { may_open(places, who, result[..at], box) }

  // The search doesn't stop while there's another box that would open.
  claim every box: BoxName {
    if may_open(places, who, result, box) { result.has(box) }
  }

  claim terminates
  claim never panics

  var opened = List<BoxName>()
  loop {
    invariant opened.size + BoxName.all.count(box => not opened.has(box)) <= BoxName.all.size
    decreases BoxName.all.size - opened.size

    next = BoxName.all.first_where(
      box => not opened.has(box) and can_open(places, who, opened, box)
    ) else return opened
    opened.push(next)
  }
}

// Whether a relative has the thing in hand, or could unpack it.
pub fn can_get_at(places: Places, seat: Seat, thing: Thing) -> Bool {
  claim result
    == is_uncovered(places, :relative(seat), openable_boxes(places, :relative(seat)), thing)

  who = Searcher.relative(seat)
  can_touch(places, who, openable_boxes(places, who), thing)
}

fn can_open(places: Places, who: Searcher, opened: [BoxName], box: BoxName) -> Bool {
  claim result == may_open(places, who, opened, box)

  can_touch(places, who, opened, :box(box))
    and Color.all.all(
      color => places.get(:padlock(color)) != :on(box) or has_key(places, who, opened, color)
    )
}

pub fn can_touch(places: Places, who: Searcher, opened: [BoxName], thing: Thing) -> Bool {
  claim result == is_uncovered(places, who, opened, thing)

  match places.get(thing) else return false {
    :inside(box) => opened.has(box)
    :post(_) => who is :cousin(_)
    :hand(holder) => who is :relative(seat) and seat == holder
    :on(_) | :unwrapped => false
  }
}

fn has_key(places: Places, who: Searcher, opened: [BoxName], color: Color) -> Bool {
  claim result == is_obtained(places, who, opened, color)

  // A loose key in the post is no use to the cousin until it's copied.
  match who {
    :cousin(keys) =>
      keys.has(color) or (places.get(:key(color)) is some(:inside(box)) and opened.has(box))
    :relative(_) => can_touch(places, who, opened, :key(color))
  }
}
