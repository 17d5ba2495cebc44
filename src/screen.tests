const cast = Cast { names: ["ann", "bob"], cousin: "dan" }
const gifts: KnownGifts = Map.of_pairs([(1, "a kite")])

// Ann has mailed the crate, locked with pink. It holds the tin, which is locked with red.
fn nested_parcel(copied_keys: [Color]) -> Game {
  var game = Game(2, copied_keys)
  game.play(0, :put(:present(1), :tin))
  game.play(0, :lock(:tin, :red))
  game.play(0, :put(:box(:tin), :crate))
  game.advance()
  game.advance()
  game.play(0, :lock(:crate, :pink))
  game.play(0, :send(:box(:crate), 1))
  game
}

fn parcel_as_cousin_sees_it(copied_keys: [Color]) -> Text {
  game = nested_parcel(copied_keys)
  cast.cousin_view(game.cousin, game.cousin.sight(game.world.places), gifts).lines()[1].trim()
}

expect gift_ideas.size == things.max_relatives * presents.years

test "the cousin is shown as deep as the keys go" {
  expect parcel_as_cousin_sees_it([:red]) == "ann to bob: crate [locked: pink; won't open]"
  expect parcel_as_cousin_sees_it([:pink])
    == "ann to bob: crate [locked: pink; holds: tin [locked: red; won't open]]"
  expect parcel_as_cousin_sees_it([:pink, :red])
    == "ann to bob: crate [locked: pink; holds: tin [locked: red; holds: gift1 for bob]]"
}

test "the family is shown all its things, and nothing of what the cousin knows" {
  game = nested_parcel(each(List<Color>(), [Color.red, Color.pink]))
  expect heading(game)
    == "== Year 1, day 2. Birthday in 3 days. Family 0, cousin 0. Delays left: 3. =="
  expect cast.family_view(game) == """
    ann has:
      boxes     hatbox
      padlocks  orange
      keys      red-key, pink-key, orange-key
    bob has:
      presents  gift2 for ann
      boxes     trunk, chest, carton
      padlocks  blue, teal, purple
      keys      blue-key, teal-key, purple-key
    In the post:
      ann to bob: crate [locked: pink; holds: tin [locked: red; holds: gift1 for bob]]
    """
}

test "a birthday tells what became of each present" {
  var game = nested_parcel([:red, :pink])
  for _ in 0..6 { game.advance() }
  expect cast.birthday(game, 1, gifts) == """
    ** Happy birthday, everyone! **
      gift1, from ann to bob, is a kite, as dan has told everyone. (cousin +2)
      gift2, from bob to ann, is late, or still locked up. (cousin +1)
    """
}

test "the calendar has the years that are left" {
  var game = Game(3, [])
  for _ in 0..8 { game.advance() }
  expect Cast { ..cast, names: ["ann", "bob", "di"] }.calendar(game) == """
    Year 2: gift4 ann to di, gift5 bob to ann, gift6 di to bob.
    Year 3: gift7 ann to bob, gift8 bob to di, gift9 di to ann.
    """
}

// The last line of a game in which the first `surprises` presents arrive unseen, and the rest are
// late.
fn verdict_after(surprises: Int) -> Text {
  var game = Game(2, [])
  while game.phase != :over {
    for giver in 0..2 {
      tag = 2 * (game.year - 1) + giver + 1
      (box, color) = (BoxName.all[3 * giver + game.year - 1], Color.all[3 * giver + game.year - 1])
      if tag > surprises { continue }
      if game.day == 1 {
        game.play(giver, :put(:present(tag), box))
        game.play(giver, :lock(box, color))
        game.play(giver, :send(:box(box), 1 - giver))
      } else if game.day == 2 {
        game.play(giver, :send(:key(color), 1 - giver))
      }
    }

    for _ in 0..2 { game.advance() }
  }

  cast.verdict(game).lines()[0]
}

test verdict_after {
  2 => "== Cousin dan wins. Family 2, cousin 4. =="
  3 => "== It's a draw. Family 3, cousin 3. =="
  4 => "== The family wins. Family 4, cousin 2. =="
  6 => "== The family wins. Family 6, cousin 0. =="
}

test "the family is told what each move did" {
  game = nested_parcel([])
  expect cast.move(game, 1, :unlock(:trunk, :blue))
    == "bob takes the blue padlock off the trunk. 3 moves left."
  expect cast.move(game, 1, :open(:trunk)) == "bob opens the trunk and empties it. 3 moves left."
}

test "the cousin is shown every padlock on a box that won't open" {
  var game = Game(2, [:red, :pink])
  for color in [Color.red, Color.pink, Color.orange] { game.play(0, :lock(:tin, color)) }
  for _ in 0..2 { game.advance() }
  game.play(0, :send(:box(:tin), 1))
  expect cast.parcel_arrives(game.cousin.sight(game.world.places), :box(:tin), 0, 1)
    == "ann mails tin [locked: red, pink, orange; won't open] to bob."
}
