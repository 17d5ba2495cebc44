// Helpers for scenes, which run the real main on a simulated network and clock. A connection is
// usually named after its player.
import server/scenarios { wait, write_bytes }
import /src/main
import ./replies { rejoin_line }

pub fn with_server(scenario: fn()) {
  scenarios.run(main.main, settings: ["--listen", "127.0.0.1:8090"], scenario)
}

// Sends text on the named connection, which stays open, and returns what arrives within a second.
pub fn send(connection: Str, text: Str) -> Text {
  write_bytes(connection, text, 1s).bytes().utf8_lossy()
}

pub fn receive(connection: Str) -> Text { send(connection, "") }

// Returns what arrives within two seconds of `due`, and expects nothing before that.
pub fn receive_at(connection: Str, due: MonotonicTime) -> Text {
  wait(due - Clock.monotonic() - 3s)
  expect receive(connection) == ""
  write_bytes(connection, "", 4s).bytes().utf8_lossy()
}

// Joins on a connection of the same name, and returns the line that would rejoin.
fn join(room: Str, name: Str) -> Text { rejoin_line(send(name, "join {room} {name}\n")) + "\n" }

// Joins each player, and reads all that they've been sent. Returns the line with which each can
// rejoin.
pub fn gather(room: Str, names: [Str]) -> ignorable Map<Text, Text> {
  var rejoins = Map<Text, Text>()
  for name in names { rejoins[name] = join(room, name) }
  for name in names { _ = receive(name) }
  rejoins
}

pub type Cousin = dan | computer

// Seeds that deal these keys to the cousin of a family of two.
pub table Deal  | seed: Int {
  red_and_blue  | 0
  pink_and_teal | 15
}

// Has ann start a game in the attic, and reads all that its players have been sent. Returns the
// line with which each can rejoin. With no `deal`, the cousin may have any keys.
pub fn start_game(
  family: [Str] = ["ann", "bob"],
  cousin: Cousin = :dan,
  deal: Deal? = none,
) -> ignorable Map<Text, Text> {
  (players, chooser, choice, cousin_name) = match cousin {
    :dan => (family + ["dan"], "dan", "cousin", "dan")
    :computer => (copy family, "ann", "cousin computer", "nose-bot")
  }

  rejoins = gather("attic", players)
  _ = send(chooser, "{choice}\n")
  if deal is some(chosen) { Random.below.answer_next(chosen.seed) }
  for name in players {
    opening = send(name, if name == "ann" { "start\n" } else { "" })
    expect opening.contains("The family is {family.join(", ")}. The nosy cousin is {cousin_name}.")
    expect opening.contains("{name} has:") == family.has(name)
  }

  rejoins
}

// Each relative types `done`, with ann last. Returns what they all read from then until their
// hands.
pub fn end_day(family: [Str] = ["ann", "bob"]) -> ignorable Text {
  for name in reverse family { _ = write_bytes(name, "done\n", 0s) }
  endings = family.map(name => {
    (_, rest) = receive(name).cut_text("ann is done for the day.\n")
    (ending, _) = (rest else panic("ann's day didn't end")).cut_text("{name} has:")
    copy ending
  })

  expect endings.all(ending => ending == endings[0])
  endings[0]
}

// Ends the days that are left, and returns what everyone reads from the verdict on.
pub fn end_game(days_left: Int) -> Text {
  for _ in 1..days_left { expect not end_day().contains("diary") }
  (_, ending) = end_day().cut_text("\n\n== ")
  ending else panic("the game didn't end")
}
