// Ann starts with the tin, red, pink and gift1. Bob starts with the trunk, blue and gift2.
const ann = 0
const bob = 1

fn Game.skip_days(edit self, days: Int) {
  for _ in 0..2 * days { @advance() }
}

// Ann has mailed gift1 to Bob in the tin, locked with red, and it's now night.
fn first_night(copied_keys: [Color]) -> Game {
  var game = Game(2, copied_keys)
  game.play(ann, :put(:present(1), :tin))
  game.play(ann, :lock(:tin, :red))
  game.play(ann, :send(:box(:tin), bob))
  game.advance()
  game
}

test "a key that follows its box is safe, even if it's copied" {
  var game = first_night([])
  game.advance()
  game.play(ann, :send(:key(:red), bob))
  game.advance()
  game.meddle(:copy_key(:red))
  game.advance()
  game.skip_days(2)
  expect game.outcomes == [:surprise, :late]
  expect game.world.places[:present(1)] == :unwrapped
  expect game.year == 2 and game.day == 1 and game.world.holds(ann, :present(3))
}

test "a box that's delayed can be opened with the key that catches it up" {
  var game = first_night([])
  game.meddle(:delay(:box(:tin)))
  game.advance()
  game.play(ann, :send(:key(:red), bob))
  game.advance()
  expect game.meddle(:delay(:box(:tin))) fails Foul.cannot_delay
  expect game.cousin.seen.is_empty()
  game.meddle(:copy_key(:red))
  game.advance()
  game.skip_days(2)
  expect game.outcomes == [:spoiled, :late]
}

test "the cousin can't waste a night on a key that's already copied" {
  var game = Game(2, [:red])
  game.play(ann, :send(:key(:red), bob))
  game.advance()
  expect game.meddle(:copy_key(:red)) fails Foul.key_already_copied
}

expect first_night([:red]).cousin.seen.has(1)

test "a relative has three moves a day, and one parcel" {
  var game = Game(2, [])
  expect game.play(ann, :send(:key(:red), 2)) fails Foul.no_such_relative
  game.play(ann, :send(:key(:red), bob))
  expect game.play(ann, :send(:key(:pink), bob)) fails Foul.already_sent
  game.play(ann, :lock(:tin, :red))
  game.play(ann, :lock(:tin, :pink))
  expect game.play(ann, :lock(:tin, :orange)) fails Foul.no_moves_left
  expect game.play(ann, :send(:key(:pink), bob)) fails Foul.no_moves_left
  game.end_turn(:relative(ann))
  expect game.play(ann, :lock(:tin, :orange)) fails Foul.not_your_turn
  expect game.meddle(:copy_key(:red)) fails Foul.not_your_turn
  game.end_turn(:relative(bob))
  expect game.play(bob, :lock(:trunk, :blue)) fails Foul.not_your_turn
}

test "a parcel that's taken back leaves the game as it was, however often that's done" {
  var game = Game(2, [])
  game.play(ann, :put(:present(1), :tin))
  game.play(ann, :lock(:tin, :red))
  game.play(bob, :send(:key(:blue), ann))
  before = copy game
  for _ in 0..5 {
    game.play(ann, :send(:box(:tin), bob))
    expect game.unsend(ann) == :box(:tin)
    expect game.world.places == before.world.places and game.turns == before.turns
  }

  expect game.unsend(ann) fails Foul.nothing_to_take_back
}

test "a parcel can't be taken back once its sender's turn is over, even if it's held up" {
  var game = Game(2, [])
  game.play(ann, :send(:key(:red), bob))
  game.play(bob, :send(:key(:blue), ann))
  game.end_turn(:relative(ann))
  expect game.unsend(ann) fails Foul.not_your_turn
  game.advance()
  expect game.unsend(bob) fails Foul.not_your_turn
  game.meddle(:delay(:key(:red)))
  game.advance()
  expect game.unsend(each(ann, bob)) fails Foul.nothing_to_take_back
}

test "a present that the cousin has seen is spoiled, though its parcel was taken back" {
  var game = Game(2, [])
  game.play(ann, :send(:present(1), bob))
  _ = game.unsend(ann)
  game.play(ann, :put(:present(1), :tin))
  game.play(ann, :lock(:tin, :red))
  game.play(ann, :send(:box(:tin), bob))
  game.skip_days(1)
  game.play(ann, :send(:key(:red), bob))
  game.skip_days(3)
  expect game.outcomes == [:spoiled, :late]
}

test "a key that the cousin found in a parcel still works once that's taken back" {
  var game = Game(2, [])
  game.play(ann, :put(:key(:red), :crate))
  game.play(ann, :send(:box(:crate), bob))
  _ = game.unsend(ann)
  game.play(ann, :put(:present(1), :tin))
  game.play(ann, :lock(:tin, :red))
  game.skip_days(1)
  game.play(ann, :send(:box(:tin), bob))
  expect game.cousin.seen.has(1)
}

test "the cousin has one move a night, and runs out of delays" {
  var game = Game(2, [])
  for key in [Color.red, Color.pink, Color.orange] {
    game.play(ann, :send(:key(key), bob))
    game.advance()
    game.meddle(:delay(:key(key)))
    expect game.meddle(:copy_key(key)) fails Foul.not_your_turn
    game.advance()
  }

  game.play(ann, :send(:box(:tin), bob))
  game.advance()
  expect game.meddle(:delay(:box(:tin))) fails Foul.no_delays_left
}

test "a present that turns up after its birthday is unwrapped, and stays late" {
  var game = Game(2, [])
  game.skip_days(4)
  game.play(ann, :send(:present(1), bob))
  game.skip_days(3)
  expect game.world.places[:present(1)] == :unwrapped and game.outcomes[0] == :late
}

test "a game is nine days long" {
  var game = Game(each(2..=4), [])
  game.skip_days(9)
  expect game.phase == :over and game.outcomes == List.filled(3 * game.relatives, Outcome.late)
}
