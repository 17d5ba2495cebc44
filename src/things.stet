// The things that are played with, what players call them, and where they can be.

pub const max_relatives = 4

// Which relative, counting from 0. The cousin has no Seat.
pub type Seat = Int where 0 <= it < max_relatives

pub type BoxName =
  | tin
  | crate
  | hatbox
  | trunk
  | chest
  | carton
  | hamper
  | shoebox
  | casket
  | coffer
  | caddy
  | locker

// Each color has one padlock and the one key that fits it.
pub type Color =
  | red
  | pink
  | orange
  | blue
  | teal
  | purple
  | gold
  | silver
  | bronze
  | green
  | black
  | white

// The number on a present's tag, which says nothing about what it is.
pub type Tag = Int where 1 <= it <= 12

pub type Thing = present(Tag) | box(BoxName) | padlock(Color) | key(Color)

pub fn Thing.label(self) -> Text {
  match self {
    :present(tag) => "gift{tag}"
    :box(box) => box.name
    :padlock(color) => color.name
    :key(color) => "{color.name}-key"
  }
}

pub fn from_label(word: Str) -> Thing? {
  if word.strip_prefix("gift") is some(digits) {
    return :present(try Tag.of(try digits.parse_digits(10)))
  }

  if word.strip_suffix("-key") is some(color) { return :key(try Color.from_name(color)) }
  if BoxName.from_name(word) is some(box) { return :box(box) }
  :padlock(try Color.from_name(word))
}

// A parcel that's `held` misses the next delivery, and is `overdue` from then on.
pub type Progress = on_time | held | overdue

pub data Trip { from: Seat, to: Seat, progress: Progress = :on_time }

// Only the outermost thing of a parcel is in the post. The rest are inside it, or locked on it.
pub type Place = hand(Seat) | inside(BoxName) | on(BoxName) | post(Trip) | unwrapped

pub type Places = Map<Thing, Place>

expect from_label("red-key") == :key(:red)
expect from_label(each("gift0", "gift13", "tin-key", "")) is none

test "every label reads back as its thing" (thing: Thing) {
  expect from_label(thing.label()) == thing
}
