import ./things { Color, Place, Thing, Trip }

const present = Present { tag: 1, giver: 0, recipient: 1 }

expect score([:surprise, :surprise, :late, :spoiled]) == Score { family: 2, cousin: 3 }

test "each year, everyone gives one present and gets one" {
  relatives = each(2..=4)
  gifts = of_year(relatives, each(1..=3))
  everyone = List.filled_by(relatives, seat => seat)
  expect gifts.map(gift => Int(gift.giver)) == everyone
  expect gifts.map(gift => Int(gift.recipient)).sorted() == everyone
}

// The present is in the tin, which is locked with red.
fn locked_up(tin: Place, key: Place) -> Places {
  Map.of_pairs([
    (:present(1), :inside(:tin)),
    (:padlock(:red), :on(:tin)),
    (:box(:tin), tin),
    (:key(:red), key),
    (:box(:crate), :hand(1)),
  ])
}

test "a boxed present is in time only if its recipient has both the box and the key" {
  mailed = Place.post(Trip { from: 0, to: 1 })
  expect judge(present, locked_up(:hand(1), :hand(1)), Cousin([])) == :surprise
  expect judge(present, locked_up(:hand(1), :inside(:crate)), Cousin([])) == :surprise
  expect judge(present, locked_up(:hand(1), :inside(:tin)), Cousin([])) == :late
  expect judge(present, locked_up(:hand(1), :hand(0)), Cousin([])) == :late
  expect judge(present, locked_up(:hand(0), :hand(0)), Cousin([])) == :late
  expect judge(present, locked_up(mailed, :hand(1)), Cousin([])) == :late
}

test "a present that was seen is spoiled, whether or not it arrives" {
  var cousin = Cousin([:red])
  cousin.peek(locked_up(:post(Trip { from: 0, to: 1 }), :hand(1)))
  expect judge(present, locked_up(:hand(each(0, 1)), :hand(1)), cousin) == :spoiled
}
