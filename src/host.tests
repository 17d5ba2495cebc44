const ann = Role.relative(0)
const bob = Role.relative(1)

fn new_host(copied_keys: [Color] = []) -> Host {
  cast = Cast { names: ["ann", "bob"], cousin: "dan" }
  Host { game: Game(2, copied_keys), cast, gifts: screen.gift_ideas }
}

fn Host.transcript(self, role: Role) -> Text {
  @notices.filter(notice => notice.audience.includes(role)).map(notice => notice.text).join("\n")
}

// All that the cousin is told or can find out, if Ann makes `secret` and mails a locked tin.
fn overheard(secret: Move) -> Text {
  var host = new_host()
  host.play(ann, secret)
  host.play(ann, :lock(:tin, :red))
  host.act(ann, :send(:box(:tin), "bob"))
  host.advance()
  var answers = host.look(:cousin)
  for trick in [Trick.copy_key(:pink), Trick.delay(:box(:crate)), Trick.delay(:present(1))] {
    host.act(:cousin, :meddle(trick)) catch e { answers.add(e.reason) }
  }

  host.advance()
  host.transcript(:cousin) + answers
}

test "the cousin can't tell what's in a box that won't open" {
  thing = each(Thing.present(1), Thing.key(:pink), Thing.box(:crate), Thing.padlock(:pink))
  expect overheard(:put(thing, :tin)) == overheard(:lock(:hatbox, :pink))
}

// Ann mails her present, locked with red, and Bob mails a key, which the cousin may copy.
fn night_with(copied_keys: [Color], copies: Bool) -> Host {
  var host = new_host(copied_keys)
  host.play(ann, :put(:present(1), :tin))
  host.play(ann, :lock(:tin, :red))
  host.act(ann, :send(:box(:tin), "bob"))
  host.act(bob, :send(:key(:blue), "ann"))
  host.advance()
  if copies { host.act(:cousin, :meddle(:copy_key(:blue))) } else { host.end_turn(:cousin) }
  host.advance()
  host
}

test "the cousin is told of a peek and a copy, and the family of neither" {
  nosy = night_with([:red], true)
  expect nosy.transcript(:cousin).contains("You peek at gift1. It's a kite!")
  expect nosy.transcript(:cousin).contains("You pocket a copy of blue-key.")
  expect nosy.look(:cousin).ends_with("You know that gift1 is a kite.")
  innocent = night_with([], false)
  expect nosy.transcript(ann) == innocent.transcript(ann) and nosy.look(bob) == innocent.look(bob)
}

test "each side is kept to its own moves" {
  var host = new_host()
  expect host.act(:cousin, :pack(:lock(:tin, :red))) fails Refused { .. }
  expect host.act(ann, :send(:key(:red), each("dan", "zed"))) fails Refused { .. }
  host.act(ann, :send(:key(:red), "bob"))
  host.advance()
  expect host.act(bob, :meddle(:copy_key(:red))) fails Refused { .. }
  expect host.waiting_for() == [:cousin]
}

test "there's no night when the post is empty" {
  var host = new_host()
  host.advance()
  expect host.game.day == 2 and host.waiting_for() == [ann, bob]
}

test "the cousin is dealt one key of each relative's" (seed: Int) {
  keys = Host(["ann", "bob", "di", "ed"], :person("dan"), seed).game.cousin.keys
  expect keys.map(color => Int(color) / 3).sorted() == [0, 1, 2, 3]
}

test "a birthday tells everyone what a surprise is, and keeps a late present secret" {
  var host = new_host()
  host.play(bob, :put(:present(2), :trunk))
  host.play(bob, :lock(:trunk, :blue))
  host.act(bob, :send(:box(:trunk), "ann"))
  for _ in 0..2 { host.advance() }
  host.act(bob, :send(:key(:blue), "ann"))
  for _ in 0..3 { host.advance() }
  expect not host.transcript(:cousin).contains("ukulele")
  host.advance()
  heard = host.transcript(each(ann, bob, Role.cousin))
  expect heard.contains("gift2, from bob to ann, is a ukulele. What a surprise!")
  expect not heard.contains("kite")
}

test "any of a relative's keys may be the copied one, and a present may be anything" {
  hosts = List.filled_by(200, seed => Host(["ann", "bob"], :person("dan"), seed))
  expect Set.of(hosts.map(host => host.game.cousin.keys.keys())).size == 3 * 3
  expect Set.of(hosts.map(host => host.gifts[0])).size == screen.gift_ideas.size
}

test "the diary has a copy, then the keys and presents that it leads to, as a cousin is told them" {
  var host = Host { ..new_host(), played_by: :computer(Diary(Set())) }
  for thing in [Thing.present(1), Thing.key(:orange), Thing.key(:pink)] {
    host.play(ann, :put(thing, :tin))
  }

  host.advance()
  host.play(ann, :lock(:tin, :red))
  host.act(ann, :send(:key(:red), "bob"))
  for _ in 0..2 { host.advance() }
  host.act(ann, :send(:box(:tin), "bob"))
  host.act(bob, :send(:key(:red), "ann"))
  host.advance()
  host.play_computer(0)
  expect host.transcript(:cousin).contains(
    "red-key.\nYou pocket a copy of pink-key.\nYou pocket a copy of orange-key.\nYou peek at gift1."
  )

  :computer(kept) = host.played_by else panic("the diary is gone")
  expect kept.entries.map(entry => entry.deed)
    == [:copied(:red), :found(:pink), :found(:orange), :peeked(1)]
  expect kept.entries.all(entry => entry.phase == :night and entry.day == 3)
}
