// What each side may read. Most of these scenes play two games side by side, which differ only in
// what one side mustn't know. Every byte that reaches that side has to be the same in both.
import server/scenarios { close, wait, write_bytes }
import ./replies { rejoin_line, warning }
import ./scenes { receive, receive_at, send, start_game, with_server }

const rooms = ["attic", "cellar"]

// By a connection's name, such as `attic/ann`: all that it has been sent, and the line to rejoin
// with.
type Twins { heard: Map<Text, Text> = Map(), rejoins: Map<Text, Text> = Map() }

fn exchange(room: Str, name: Str, lines: Str) -> Text {
  write_bytes("{room}/{name}", "{lines}\n", 200ms).bytes().utf8_lossy()
}

fn Twins.type_in(edit self, room: Str, name: Str, lines: Str) {
  @heard.get_or_insert("{room}/{name}", "").add(exchange(room, name, lines))
}

fn Twins.differ(edit self, name: Str, attic: Str, cellar: Str) {
  @type_in("attic", name, attic)
  @type_in("cellar", name, cellar)
}

fn Twins.both(edit self, name: Str, lines: Str) { @differ(name, lines, lines) }

// Returns what this player has been sent so far, which has to be the same in both rooms.
fn Twins.same_for(edit self, name: Str) -> ignorable Text {
  @both(name, "")
  expect @heard["attic/{name}"] == @heard["cellar/{name}"]
  @heard["attic/{name}"]
}

// Seats the players in this order, and deals each room's game from its seed. Dan is the cousin.
fn Twins.new(names: [Str], attic_seed: Int, cellar_seed: Int) -> Twins {
  var twins = Twins {}
  for (room, seed) in [("attic", attic_seed), ("cellar", cellar_seed)] {
    for name in names {
      twins.rejoins["{room}/{name}"] = rejoin_line(exchange(room, name, "join {room} {name}"))
    }

    Random.below.answer_next(seed)
    twins.type_in(room, "dan", "cousin\nstart")
  }

  twins
}

fn Twins.reconnect(edit self, name: Str) {
  @both(name, "")  // Closing would lose whatever hasn't been read.
  for room in rooms {
    close("{room}/{name}")
    @type_in(room, name, @rejoins["{room}/{name}"])
  }
}

// Tries every way of finding something out that doesn't use up a night.
fn Twins.pry(edit self) {
  @reconnect("dan")
  @both(
    "dan",
    "look\ncopy orange-key\ndelay gift1\ndelay crate\nopen tin\nsend crate bob\nunsend\nwhisper hi",
  )
  @same_for("dan")
}

test "the cousin's connection gets the same all game, whatever the family hides" with scenarios {
  names = each(["ann", "bob", "dan"], ["dan", "ann", "bob"])
  with_server(() => {
    var twins = Twins(names, 1, 1)

    // The cousin has only one of Ann's keys, so two padlocks keep the tin shut.
    twins.differ("ann", "put gift1 tin", "put crate tin")
    twins.both("ann", "lock tin red\nlock tin pink\ndone")
    twins.differ("bob", "put gift2 chest\ndone", "whisper it's the crate\nlock chest teal\ndone")
    twins.pry()
    twins.differ("ann", "send tin bob\nput crate hatbox\nopen hatbox\ndone", "send tin bob\ndone")
    twins.both("bob", "done")
    twins.pry()
    twins.both("dan", "delay tin")

    // From here on, Bob mails something in full view each day, and Ann only fidgets.
    for parcel in ["blue-key", "teal-key", "trunk", "gift4", "purple-key", "blue", "carton"] {
      twins.pry()
      twins.differ(
        "ann",
        "look\ndone",
        "put orange hatbox\nput orange-key hatbox\nopen hatbox\ndone",
      )
      twins.both("bob", "send {parcel} ann")
      if parcel == "trunk" { wait(5m) } else { twins.both("bob", "done") }
      twins.pry()
      twins.both("dan", "copy {parcel}\ndone")
    }

    heard = twins.same_for("dan")
    expect heard.contains("ann mails tin [locked: red, pink; won't open] to bob.")
    expect heard.contains("Held up: tin") and heard.contains("ann to bob (delayed): tin")
    expect heard.count("You pocket a copy") == 2 and heard.count("You peek at gift4") == 1
    expect heard.contains("Time's up.") and heard.contains("Cousin dan wins. Family 0, cousin 7.")
  })
}

test "taking a box back tells the cousin neither what's in it nor how many moves are left"
    with scenarios {
  with_server(() => {
    var twins = Twins(["ann", "bob", "dan"], 1, 1)
    twins.differ("ann", "put gift1 tin", "put crate tin")
    twins.both("ann", "lock tin red\nlock tin pink\ndone")
    twins.both("bob", "done")
    twins.differ("ann", "send tin bob\nput orange hatbox\nopen hatbox", "unsend\nsend tin bob")
    twins.both("ann", "unsend")
    twins.pry()
    expect twins.same_for("dan")
      .contains("won't open] to bob.\nann takes tin back from the post.\n")
  })
}

test "taking a box back doesn't tell the family whether the cousin got into it" with scenarios {
  with_server(() => {
    // The first seed deals red-key to the cousin, and the second doesn't.
    var twins = Twins(["ann", "bob", "dan"], 0, 15)
    twins.both("ann", "put gift1 tin\nlock tin red\nsend tin bob\nunsend\nlook")
    twins.both("dan", "")
    expect rooms.map(room => twins.heard["{room}/dan"].contains("You peek at gift1"))
      == [true, false]
    for name in ["ann", "bob"] { expect twins.same_for(name).contains("ann takes tin back") }
  })
}

test "the family's connections get the same until the end, whatever the cousin has" with scenarios {
  with_server(() => {
    var twins = Twins(["dan", "ann", "bob"], 1, 2)
    twins.both("dan", "")
    keys = rooms.map(
      room => copy twins.heard["{room}/dan"].lines()
        .first_where(line => line.starts_with("Your keys"))
    )
    expect keys[0] != keys[1]

    for parcel in ["red-key", "pink-key", "orange-key", "tin", "crate", "hatbox", "red", "pink"] {
      twins.both("ann", "send {parcel} bob\ndone")
      twins.both("bob", "done")
      twins.differ("dan", "look\ncopy {parcel}\ndone", "done")
      twins.reconnect("bob")
      twins.both("ann", "look")
      for name in ["ann", "bob"] { twins.same_for(name) }
    }

    expect twins.same_for("ann").contains("== Year 3, day 2.")
  })
}

// Comings and goings, and the clock.

test "a relative's rejoin tells the cousin nothing of their packing" with scenarios {
  with_server(() => {
    rejoin = start_game()["ann"]
    _ = send("ann", "put gift1 in tin\n")
    close("ann")
    _ = send("ann", rejoin)
    expect receive("dan") == "ann is away, and may come back.\nann is back.\n"
  })
}

test "a relative's leaving doesn't tell the cousin whether they were done" with scenarios {
  typed = each("done\n", "")
  with_server(() => {
    start_game()
    _ = send("ann", typed)
    close("ann")
    expect receive("dan") == "ann is away, and may come back.\n"
  })
}

test "the warning doesn't tell the cousin who is done" with scenarios {
  typed = each("done\n", "")
  with_server(() => {
    start_game()
    began = Clock.monotonic()
    _ = send("ann", typed)
    expect receive_at("dan", began + 4m) == warning
  })
}

test "a day's end doesn't tell the cousin whether an absent relative was done" with scenarios {
  typed = each("done\n", "")
  with_server(() => {
    start_game()
    _ = send("ann", typed)
    close("ann")
    wait(2m)
    expect receive("dan") == "ann is away, and may come back.\n"
    _ = send("bob", "done\n")
    wait(1s)
    expect receive("dan").starts_with("Time's up.\n\n== Year 1, day 2.")
  })
}
