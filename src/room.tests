// The proofs say that the cousin is told nothing more. The random games here check that the cousin
// is told everything: they type lines in a room, and read its replies against a Game of their own.
import random
import ./command { Action }
import ./game { Game }
import ./presents { Relatives }
import ./things { BoxName, Color, Seat, Thing }
import ./world { Move }

const family = ["ann", "bob", "di", "ed"]
const dan = ClientId(9)  // Each relative's ClientId is their seat.

// Returns what the cousin is sent.
fn Room.type_line(edit self, client: ClientId, line: Str) -> ignorable Text {
  some(:in_room(request)) = command.parse(line) else panic("that line isn't for a room")
  _ = @take_messages()
  @handle(client, request, Clock.monotonic())
  sent_to(dan, @unsent.messages)
}

fn sent_to(client: ClientId, messages: [Message]) -> Text {
  messages.filter(message => message.to == client).map(message => message.text).join("\n")
}

// The labels of the things that are named in the lines which begin with `start`, in sorted order.
fn named_in(text: Str, start: Str) -> List<Text> {
  lines = text.lines().filter(line => line.starts_with(start)).join(" ")
  words = lines.split_in(ascii_set(" ,;:.[]")).list()
  words.filter_map(word => things.from_label(word)?.label()).sorted()
}

fn labels(items: [Thing]) -> List<Text> { items.map(thing => thing.label()).sorted() }

fn check_looks(edit room: Room, twin: Game) {
  view = room.type_line(dan, "look")
  sight = twin.cousin.sight(twin.world.places)
  expect named_in(view, "  ") == labels(sight.places.keys())
  expect view.count("won't open")
    == sight.places.count((thing, _) => thing is :box(box) and not sight.opened.has(box))

  expect named_in(view, "Your keys") == labels(twin.cousin.keys.map(color => Thing.key(color)))
  expect named_in(view, "You know") == labels(twin.cousin.seen.map(tag => Thing.present(tag)))

  // The family finds each thing that's in play exactly once, and each in the right hand.
  expect room.type_line(ClientId(0), "look") == ""
  family_view = sent_to(ClientId(0), room.unsent.messages)
  in_play = twin.world.places.filter((_, place) => place != :unwrapped)
  expect named_in(family_view, "  ") == labels(in_play.keys())
  for thing, place in in_play {
    :hand(seat) = place else continue
    (_, rest) = family_view.cut_text("{family[seat]} has:")
    (hand, _) = (rest else "").cut_text(" has:")
    expect named_in(hand, "  ").has(thing.label())
  }
}

fn check_discoveries(told: Str, before: Game, after: Game) {
  keys = after.cousin.keys.difference(before.cousin.keys)
  tags = after.cousin.seen.difference(before.cousin.seen)
  expect named_in(told, "You pocket") == labels(keys.map(color => Thing.key(color)))
  expect named_in(told, "You peek") == labels(tags.map(tag => Thing.present(tag)))
}

// A move with what's in this relative's hand, which may not be possible, and the line that makes
// it.
fn random_move(edit rng: random.Rng, twin: Game, seat: Seat) -> (Move, Text) {
  held = twin.world.places.filter((_, place) => place == :hand(seat)).keys()
  thing = rng.choice(held) else :box(:tin)
  box = held.filter_map(item => if item is :box(name) { name } else { none }).first() else :tin
  color = Color.all[3 * seat + rng.below(3)]
  to = rng.below(twin.relatives)
  match rng.below(8) {
    0..=2 => (:put(thing, box), "put {thing.label()} in {box.name}")
    3 => (:lock(box, color), "lock {box.name} with {color.name}")
    4 => (:unlock(box, color), "unlock {box.name} with {color.name}")
    5 => (:open(box), "open {box.name}")
    6 => (:send(thing, to), "send {thing.label()} to {family[to]}")
    else => (:send(:box(box), to), "send {box.name} to {family[to]}")
  }
}

fn play_moves(edit room: Room, edit twin: Game, edit rng: random.Rng, seat: Seat) {
  for _ in 0..4 {
    (move, line) = random_move(edit rng, twin, seat)
    before = copy twin
    twin.play(seat, move) catch _ {
      expect room.type_line(ClientId(seat), line) fails Refused { .. }
      continue
    }

    told = room.type_line(ClientId(seat), line)
    check_discoveries(told, before, twin)
    if move is :send(parcel, to) {
      expect told.starts_with("{family[seat]} mails {parcel.label()}")
      expect told.lines()[0].ends_with(" to {family[to]}.")
    } else {
      expect told == ""
    }
  }
}

fn play_night(edit room: Room, edit twin: Game, edit rng: random.Rng) {
  check_looks(edit room, twin)
  parcels = twin.world.places.filter((_, place) => place is :post(_)).keys()
  parcel = rng.choice(parcels) else panic("there's a night only if there's post")
  line = "{if parcel is :key(_) { "copy" } else { "delay" }} {parcel.label()}"
  before = copy twin
  twin.meddle(if parcel is :key(color) { :copy_key(color) } else { :delay(parcel) }) catch _ {
    expect room.type_line(dan, line) fails Refused { .. }
    room.type_line(dan, "done")
    return
  }

  check_discoveries(room.type_line(dan, line), before, twin)
}

test "the cousin is told all that's in sight, in rooms of each size" (
  seed: u64,
  relatives: Relatives,
) {
  var rng = random.new(seed), room = Room("attic")
  cousin_joins_before = rng.below(relatives)
  for seat in 0..relatives {
    if seat == cousin_joins_before { room.join(dan, "dan") }
    room.join(ClientId(seat), family[seat])
  }

  room.type_line(dan, "cousin")
  dealt = named_in(room.type_line(dan, "start"), "Your keys")
  var twin = Game(relatives, Color.all.filter(color => dealt.has(Thing.key(color).label())))
  while twin.phase != :over {
    for seat in 0..relatives { play_moves(edit room, edit twin, edit rng, seat) }
    check_looks(edit room, twin)
    for seat in 0..relatives { room.type_line(ClientId(seat), "done") }
    twin.advance()
    if twin.is_waiting_for(:cousin) { play_night(edit room, edit twin, edit rng) }
    twin.advance()
  }

  score = presents.score(twin.outcomes)
  expect sent_to(dan, room.unsent.messages)
    .contains("Family {score.family}, cousin {score.cousin}. ==\nKeys")
}

test "a volunteer who leaves isn't made the cousin" {
  var room = Room("attic")
  room.join(dan, "dan")
  for seat in 0..3 { room.join(ClientId(seat), family[seat]) }
  room.type_line(dan, "cousin")
  room.disconnect(dan, has_quit: true, Clock.monotonic())
  room.type_line(ClientId(0), "start")
  playing = room.playing else panic("the game didn't start")
  expect family.has(playing.host.cast.cousin) and playing.host.cast.names.size == 2
}

test "a ticket can't be told from a player's name or room" {
  var one = Room("attic"), other = Room("attic")
  one.join(dan, "dan")
  other.join(dan, "dan")
  expect one.players[0].ticket.size == 32 and one.players[0].ticket != other.players[0].ticket
}

test "the lot may fall on any player" {
  cousins = List.filled_by(200, _ => {
    var room = Room("attic")
    for seat, name in family { room.join(ClientId(seat), name) }
    room.type_line(ClientId(0), "start")
    playing = room.playing else panic("the game didn't start")
    copy playing.host.cast.cousin
  })

  expect Set.of(cousins).size == family.size
}
