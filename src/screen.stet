// Puts a game into words. Who gets to read them is up to host.stet.
import ./cousin { Cousin, Discoveries, Sight }
import ./diary { Diary }
import ./game { Foul, Game }
import ./presents
import ./things { BoxName, Color, Places, Seat, Tag, Thing }
import ./world { Move, Obstacle }

// One for each Tag.
pub const gift_ideas: List<Text> = [
  "a kite",
  "a ukulele",
  "a pair of roller skates",
  "a telescope",
  "a knitted octopus",
  "a jar of pickled walnuts",
  "a garden gnome",
  "a waffle iron",
  "a unicycle",
  "a cactus in a hat",
  "a ship in a bottle",
  "an alarming sweater",
]

// Who is playing. `names` is by Seat.
pub data Cast { names: List<Text>, cousin: Text }

// What each present is, for just those that are no longer a secret from the cousin.
pub type KnownGifts = Map<Tag, Text>

// What anyone may read.

pub fn heading(game: Game) -> Text {
  score = presents.score(game.outcomes)
  birthday = if game.nights_left() == 1 { "tomorrow" } else { "in {game.nights_left()} days" }
  "== Year {game.year}, {game.phase.name} {game.day}. Birthday {birthday}. "
    + "Family {score.family}, cousin {score.cousin}. Delays left: {game.delays_left}. =="
}

// Who gives what to whom, this year and after, so that padlocks can be sent ahead.
pub fn Cast.calendar(self, game: Game) -> Text {
  lines = List.filled_by(presents.years - game.year + 1, ahead => {
    year = game.year + ahead
    pairs = presents.of_year(game.relatives, year).map(present => {
      "{present_label(present.tag)} {@names[present.giver]} to {@names[present.recipient]}"
    })

    "Year {year}: {pairs.join(", ")}."
  })

  lines.join("\n")
}

// The next delivery, which names only the outside of each parcel.
pub fn Cast.delivery(self, sight: Sight) -> List<Text> {
  sight.places.filter_map((thing, place) => {
    :post(trip) = place else return none
    news = if trip.progress == :held { "Held up" } else { "Delivered" }
    "{news}: {thing.label()}, from {@names[trip.from]} to {@names[trip.to]}."
  })
}

pub fn Cast.parcel_taken_back(self, parcel: Thing, from: Seat) -> Text {
  "{@names[from]} takes {parcel.label()} back from the post."
}

pub fn Cast.birthday(self, game: Game, year: Int, gifts: KnownGifts) -> Text {
  lines = presents.of_year(game.relatives, year).map(present => {
    outcome = game.outcomes[present.tag - 1]
    story = match outcome {
      :surprise => "is {gifts[present.tag]}. What a surprise! (family +{outcome.family_points})"
      :late => "is late, or still locked up. (cousin +{outcome.cousin_points})"
      :spoiled =>
        "is {gifts[present.tag]}, as {@cousin} has told everyone. (cousin +{outcome.cousin_points})"
    }

    (giver, recipient) = (@names[present.giver], @names[present.recipient])
    "  {present_label(present.tag)}, from {giver} to {recipient}, {story}"
  })

  "** Happy birthday, everyone! **\n{lines.join("\n")}"
}

// The final score and the cousin's keys. `Host.ending` adds any diary.
pub fn Cast.verdict(self, game: Game) -> Text {
  score = presents.score(game.outcomes)
  headline = if score.family > score.cousin {
    "The family wins"
  } else if score.family < score.cousin {
    "Cousin {@cousin} wins"
  } else {
    "It's a draw"
  }

  "== {headline}. Family {score.family}, cousin {score.cousin}. ==\n"
    + "Keys in {@cousin}'s pockets: {key_labels(game.cousin.keys)}."
}

pub fn Cast.diary(self, diary: Diary) -> Text {
  lines = diary.entries.map(entry => {
    deed = match entry.deed {
      :copied(color) => "copied {key_label(color)}"
      :delayed(parcel) => "delayed {parcel.label()}"
      :found(color) => "found {key_label(color)}"
      :peeked(tag) => "peeked at {present_label(tag)}"
    }

    "\n  Year {entry.year}, {entry.phase.name} {entry.day}: {deed}."
  })

  "The diary of {@cousin}:\n  Began with {key_labels(diary.first_keys)}.{lines.join("")}"
}

// What only the family may read.

pub fn Cast.hand(self, game: Game, seat: Seat) -> Text {
  places = game.world.places
  held = places.filter((_, place) => place == :hand(seat)).keys()
  var lines: List<Text> = ["{@names[seat]} has:"]
  for kind in ["presents", "boxes", "padlocks", "keys"] {
    items = held
      .filter(thing => kind_of(thing) == kind)
      .map(thing => @describe(places, BoxName.all, thing))
    if not items.is_empty() { lines.push("  {kind.pad_end(9)} {items.join(", ")}") }
  }

  if held.is_empty() { lines.push("  nothing") }
  lines.join("\n")
}

pub fn Cast.family_view(self, game: Game) -> Text {
  hands = List.filled_by(game.relatives, seat => @hand(game, seat))
  "{hands.join("\n")}\n{@post(game.world.places, BoxName.all)}"
}

// As in `Moves left: ann 2, bob done.`
pub fn Cast.turn_summary(self, game: Game) -> Text {
  counts = List.filled_by(game.relatives, seat => {
    turn = game.turns[seat]
    if turn.is_done { "{@names[seat]} done" } else { "{@names[seat]} {turn.moves_left}" }
  })

  "Moves left: {counts.join(", ")}."
}

// Tells of a move that has just been made.
pub fn Cast.move(self, game: Game, seat: Seat, move: Move) -> Text {
  deed = match move {
    :put(thing, box) => "puts {thing.label()} in the {box.name}"
    :lock(box, color) => "snaps the {color.name} padlock on the {box.name}"
    :unlock(box, color) => "takes the {color.name} padlock off the {box.name}"
    :open(box) => "opens the {box.name} and empties it"
    :send(thing, to) => "mails {@describe(game.world.places, BoxName.all, thing)} to {@names[to]}"
  }

  "{@names[seat]} {deed}. {moves_left_for(game, seat)}"
}

// As in `2 moves left.`
pub fn moves_left_for(game: Game, seat: Seat) -> Text {
  "{game.turns[seat].moves_left.with_noun("move", "moves")} left."
}

// What only the cousin may read. These aren't given the Game, so they can't show what's hidden.

pub fn Cast.cousin_view(self, cousin: Cousin, sight: Sight, gifts: KnownGifts) -> Text {
  peeks = cousin.seen.map(tag => "{present_label(tag)} is {gifts[tag]}")
  gossip = if peeks.is_empty() { "" } else { "\nYou know that {peeks.join(", ")}." }
  "{@post(sight.places, sight.opened)}\nYour keys: {key_labels(cousin.keys)}.{gossip}"
}

pub fn Cast.parcel_arrives(self, sight: Sight, parcel: Thing, from: Seat, to: Seat) -> Text {
  "{@names[from]} mails {@describe(sight.places, sight.opened, parcel)} to {@names[to]}."
}

pub fn discoveries(news: Discoveries, gifts: KnownGifts) -> List<Text> {
  news.keys.map(color => "You pocket a copy of {key_label(color)}.")
    + news.presents.map(tag => "You peek at {present_label(tag)}. It's {gifts[tag]}!")
}

// Why a move was refused.

pub fn obstacle_text(obstacle: Obstacle) -> Text {
  match obstacle {
    :not_in_hand(thing) => "That takes {thing.label()}, which isn't loose in your hand."
    :locked(box) => "The {box.name} is locked, so nothing can go in."
    :into_itself => "A box can't go inside itself."
    :not_on(box, color) => "The {color.name} padlock isn't on the {box.name}."
    :nothing_to_open(box) => "The {box.name} is already unlocked and empty."
    :to_oneself => "You can't mail things to yourself."
  }
}

pub table foul_text(foul: Foul) -> Str {
  :not_your_turn        => "It isn't your turn."
  :no_moves_left        => "You have no moves left. Type `done`."
  :no_such_relative     => "No relative has that name."
  :already_sent         => "You can mail only one parcel a day."
  :nothing_to_take_back => "You have no parcel to take back."
  :no_loose_key         => "That key isn't loose in the post."
  :key_already_copied   => "You already have a copy of that key."
  :no_delays_left       => "You've used all your delays."
  :cannot_delay         => "That isn't a parcel in the post, or it has been delayed already."
}

fn Cast.post(self, places: Places, opened: [BoxName]) -> Text {
  parcels = places.filter_map((thing, place) => {
    :post(trip) = place else return none
    note = if trip.progress == :on_time { "" } else { " (delayed)" }
    "  {@names[trip.from]} to {@names[trip.to]}{note}: {@describe(places, opened, thing)}"
  })

  if parcels.is_empty() { "The post is empty." } else { "In the post:\n{parcels.join("\n")}" }
}

// As in `tin [locked: red, blue; holds: gift1 for bob, crate [holds: pink-key]]`.
// allow(may-not-terminate): a World has twelve boxes at most, and none is ever inside itself.
fn Cast.describe(self, places: Places, opened: [BoxName], thing: Thing) -> Text {
  if thing is :present(tag) { return "{present_label(tag)} for {@recipient(tag)}" }
  :box(box) = thing else return thing.label()
  locks = places.filter((_, place) => place == :on(box)).map((padlock, _) => padlock.label())
  contents = places
    .filter((_, place) => place == :inside(box))
    .map((item, _) => @describe(places, opened, item))

  var notes = List<Text>()
  if not locks.is_empty() { notes.push("locked: {locks.join(", ")}") }
  if not contents.is_empty() { notes.push("holds: {contents.join(", ")}") }
  if not opened.has(box) {
    notes.push("won't open")
  } else if contents.is_empty() and not locks.is_empty() {
    notes.push("empty")
  }

  if notes.is_empty() { box.name } else { "{box.name} [{notes.join("; ")}]" }
}

fn Cast.recipient(self, tag: Tag) -> Text {
  @names[presents.present_for(@names.size, tag).recipient]
}

table kind_of(thing: Thing) -> Str {
  :present(_) => "presents"
  :box(_)     => "boxes"
  :padlock(_) => "padlocks"
  :key(_)     => "keys"
}

fn present_label(tag: Tag) -> Text { Thing.present(tag).label() }

fn key_label(color: Color) -> Text { Thing.key(color).label() }

fn key_labels(keys: Set<Color>) -> Text { keys.map(color => key_label(color)).join(", ") }
