// Ann starts with the tin, crate and hatbox, and with red, pink and orange. Bob has blue.
const ann = 0
const bob = 1
const gift = Thing.present(1)

fn packed_tin() -> World {
  var world = World(2)
  world.buy_present(ann, 1)
  world.make(ann, :put(gift, :tin))
  world.make(ann, :lock(:tin, :red))
  world
}

fn World.mail(edit self, from: Seat, thing: Thing, to: Seat) {
  @make(from, :send(thing, to))
  @deliver()
}

test "a box can go there and back and there again, with no key in the post" {
  var world = packed_tin()
  world.mail(ann, :box(:tin), bob)
  expect world.make(bob, :open(:tin)) fails :not_in_hand(:key(:red))
  world.make(bob, :lock(:tin, :blue))
  world.mail(bob, :box(:tin), ann)
  expect world.make(ann, :open(:tin)) fails :not_in_hand(:key(:blue))
  expect world.make(ann, :unlock(:tin, :blue)) fails :not_in_hand(:key(:blue))
  world.make(ann, :unlock(:tin, :red))
  world.mail(ann, :box(:tin), bob)
  world.make(bob, :open(:tin))
  expect world.holds(bob, gift) and world.holds(bob, :padlock(:blue))
  expect world.holds(ann, :padlock(:red))
}

test "opening a box leaves the boxes in it shut" {
  var world = packed_tin()
  world.make(ann, :put(:box(:tin), :crate))
  expect world.make(ann, :put(:box(:crate), :tin)) fails :not_in_hand(:box(:tin))
  world.make(ann, :open(:crate))
  expect world.holds(ann, :box(:tin)) and world.places[gift] == :inside(:tin)
}

test "moves that make no sense are refused" {
  var world = packed_tin()
  expect world.make(ann, :put(:box(:crate), :crate)) fails :into_itself
  expect world.make(ann, :put(:key(:red), :tin)) fails :locked(:tin)
  expect world.make(ann, :lock(:crate, :red)) fails :not_in_hand(:padlock(:red))
  expect world.make(ann, :unlock(:tin, :pink)) fails :not_on(:tin, :pink)
  expect world.make(ann, :open(:crate)) fails :nothing_to_open(:crate)
  expect world.make(ann, :send(:box(:tin), ann)) fails :to_oneself
  expect world.make(bob, :send(:box(:tin), ann)) fails :not_in_hand(:box(:tin))
}

test "a key is no use while it's packed" {
  var world = packed_tin()
  world.make(ann, :put(:key(:red), :crate))
  expect world.make(ann, :open(:tin)) fails :not_in_hand(:key(:red))
}

test "a parcel can be delayed once on each trip" {
  var world = packed_tin()
  world.make(ann, :send(:box(:tin), bob))
  expect not world.delay(gift)
  expect world.delay(:box(:tin))
  world.deliver()
  expect not world.holds(bob, :box(:tin))
  expect not world.delay(:box(:tin))
  world.deliver()
  world.make(bob, :send(:box(:tin), ann))
  expect world.delay(:box(:tin))
}

test "a present is unwrapped only by someone who can unlock its box" {
  var world = packed_tin()
  world.mail(ann, :box(:tin), bob)
  world.unwrap(bob, 1)
  expect world.places[gift] == :inside(:tin)
  world.mail(ann, :key(:red), bob)
  world.unwrap(bob, 1)
  expect world.places[gift] == :unwrapped and world.places[:padlock(:red)] == :on(:tin)
}

test "whatever is sent waits in the post until it's delivered" {
  var world = World(2)
  tag = each(1..=12)
  world.buy_present(ann, tag)
  parcel = each(Thing.present(tag), Thing.box(:tin), Thing.padlock(:red), Thing.key(:red))
  world.make(ann, :send(parcel, bob))
  expect world.places[parcel] == :post(Trip { from: ann, to: bob })
  world.deliver()
  expect world.holds(bob, parcel)
}
