import ./things { Place, Trip }

const gift = Thing.present(1)
const mailed = Place.post(Trip { from: 0, to: 1 })

fn after_peeking(keys: [Color], pairs: List<(Thing, Place)>) -> Cousin {
  var cousin = Cousin(keys)
  cousin.peek(Map.of_pairs(pairs))
  cousin
}

test "one padlock without its key keeps a box shut" {
  parcel: List<(Thing, Place)> = [
    (:box(:tin), mailed),
    (gift, :inside(:tin)),
    (:padlock(:red), :on(:tin)),
    (:padlock(:blue), :on(:tin)),
  ]
  expect after_peeking([each(Color.red, Color.blue)], parcel).seen.is_empty()
  expect after_peeking([:red, :blue], parcel).seen.has(1)
}

test "keys that are found lead on to other parcels, and back again" {
  cousin = after_peeking(
    [],
    [
      (:box(:tin), mailed),
      (:padlock(:red), :on(:tin)),
      (:key(:blue), :inside(:tin)),
      (:box(:chest), mailed),
      (:key(:red), :inside(:chest)),
      (:box(:crate), :inside(:chest)),
      (:padlock(:blue), :on(:crate)),
      (gift, :inside(:crate)),
    ],
  )
  expect cousin.seen.has(1) and cousin.keys == Set.of([Color.red, Color.blue])
}

test "two boxes that hold each other's keys both stay shut" {
  cousin = after_peeking(
    [],
    [
      (:box(:tin), mailed),
      (:padlock(:red), :on(:tin)),
      (:key(:blue), :inside(:tin)),
      (:box(:crate), mailed),
      (:padlock(:blue), :on(:crate)),
      (:key(:red), :inside(:crate)),
    ],
  )
  expect cousin.keys.is_empty()
}

test "a shut box shows its padlocks, and hides even the unlocked boxes in it" {
  places: Places = Map.of_pairs([
    (:box(:tin), mailed),
    (:padlock(:red), :on(:tin)),
    (:box(:crate), :inside(:tin)),
    (gift, :inside(:crate)),
    (:box(:chest), :hand(0)),
    (:key(:red), :inside(:chest)),
  ])
  expect Cousin([]).sight(places).places.keys() == [:box(:tin), :padlock(:red)]
}

test "a loose key has to be copied before it opens anything" {
  places: Places = Map.of_pairs([
    (:box(:tin), mailed),
    (:padlock(:red), :on(:tin)),
    (gift, :inside(:tin)),
    (:key(:red), mailed),
    (:key(:blue), :inside(:tin)),
  ])
  var cousin = Cousin([])
  cousin.peek(places)
  expect cousin.seen.is_empty() and cousin.keys.is_empty()
  expect not cousin.copy_key(places, :blue)
  expect cousin.copy_key(places, :red)
  cousin.peek(places)
  expect cousin.seen.has(1) and cousin.keys.has(:blue)
}
