import ./cousin { Cousin }
import ./things { Place, Trip }

type Post = List<(Thing, Place)>

const mailed = Place.post(Trip { from: 0, to: 1 })
const overdue = Place.post(Trip { from: 0, to: 1, progress: :overdue })

const red_key: Post = [(:key(:red), mailed)]
const blue_key: Post = [(:key(:blue), mailed)]
const red_tin: Post = [(:box(:tin), mailed), (:padlock(:red), :on(:tin))]

// An unlocked crate holds an unlocked hatbox, which holds the thing.
fn wrapped_twice(thing: Thing) -> Post {
  [(:box(:crate), mailed), (:box(:hatbox), :inside(:crate)), (thing, :inside(:hatbox))]
}

const wrapped_red_tin: Post = wrapped_twice(:box(:tin)) + [(:padlock(:red), :on(:tin))]

// An early night of the first year, with no delay to spare.
fn early(post: Post, keys: [Color] = []) -> View {
  var nosy = Cousin(keys)
  nosy.peek(Map.of_pairs(post))
  sight = nosy.sight(Map.of_pairs(post))
  View { keys: nosy.keys, sight, delays_left: 3, is_last_night: false, birthdays_left: 3 }
}

fn last(post: Post, keys: [Color] = []) -> View {
  View { ..early(post, keys), is_last_night: true }
}

fn with_a_spare_delay(post: Post) -> View { View { ..early(post), delays_left: 4 } }

test "first, it copies the only key that it lacks for a box in sight" {
  post = each(red_tin, wrapped_red_tin) + blue_key + red_key
  expect each(early(post), last(post), with_a_spare_delay(post)).best_tricks() == [:copy_key(:red)]
}

test "a key that would leave a box shut is like any other" {
  post = red_tin + [(:padlock(:pink), :on(:tin))] + red_key + blue_key
  expect early(post).best_tricks() == [:copy_key(:red), :copy_key(:blue)]
  expect early(post, [:pink]).best_tricks() == [:copy_key(:red)]
}

test "a box that's out of sight makes no key better" {
  post = wrapped_red_tin + [(:padlock(:pink), :on(:crate))] + red_key + blue_key
  expect early(post).best_tricks() == [:copy_key(:red), :copy_key(:blue)]
}

test "on a year's last night, it delays a key or a shut box, however deep it's seen" {
  expect last(red_tin + blue_key).best_tricks() == [:delay(:box(:tin)), :delay(:key(:blue))]
  expect last(red_key, [:red]).best_tricks() == [:delay(:key(:red))]
  expect last(each(wrapped_red_tin, wrapped_twice(:key(:red)))).best_tricks()
    == [:delay(:box(:crate))]
}

test "it doesn't delay a present, a padlock or a box that opens" {
  post: Post = red_tin + wrapped_twice(:present(1)) + [(:padlock(:blue), mailed)]
  expect View { ..last(post, [:red]), delays_left: 5 }.choose(0) is none
}

test "if it can't delay a key on the last night, it copies it" {
  expect View { ..last(red_key), delays_left: 0 }.best_tricks() == [:copy_key(:red)]
  expect last([(:key(:red), overdue)]).best_tricks() == [:copy_key(:red)]
}

test "on other nights, it delays a shut box only with a delay to spare and no key to copy" {
  expect early(red_tin).best_tricks().is_empty()
  expect with_a_spare_delay(red_tin).best_tricks() == [:delay(:box(:tin))]
  expect with_a_spare_delay(wrapped_red_tin).best_tricks() == [:delay(:box(:crate))]
  expect with_a_spare_delay(red_tin + blue_key).best_tricks() == [:copy_key(:blue)]
  expect with_a_spare_delay(wrapped_twice(:key(:red))).best_tricks().is_empty()
}

test "the lot falls evenly on equal choices, however much is in each parcel" {
  view = last(wrapped_red_tin + [(:key(:pink), :inside(:crate))] + blue_key)
  choices = List.filled_by(400, seed => view.choose(seed))
  crates = choices.count(choice => choice == :delay(:box(:crate)))
  expect 160 <= crates <= 240
  expect choices.count(choice => choice == :delay(:key(:blue))) == 400 - crates
}
