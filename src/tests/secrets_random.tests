// Two rooms go through the same random events, while their families do different things in secret.
// The cousin has to read the same in both, on any connection, unless a turn ends sooner in one.
import tasks
import /src/hall { Shared }
import /src/player { ClientId }
import ./clients { connect, disconnect, join, output, reply_to }

const names = ["ann", "bob", "di", "dan"]
const dan = 3

type Who = Int where 0 <= it < 4
type Relative = Int where 0 <= it < 3

type Secret = hide_present | lock_box | open_box | whisper | look | done

// What each relative would type, by their seat.
table secret_line(secret: Secret) -> [Str; 3] {
  :hide_present => ["put gift1 in tin", "put gift2 in trunk", "put gift3 in hamper"]
  :lock_box     => ["lock tin with red", "lock trunk with blue", "lock hamper with gold"]
  :open_box     => ["open tin", "open trunk", "open hamper"]
  :whisper      => ["whisper one", "whisper two", "whisper three"]
  :look         => ["look", "look", "look"]
  :done         => ["done", "done", "done"]
}

table Line | text: Str {
  say      | "say hi"
  look     | "look"
  cousin   | "cousin"
  computer | "cousin computer"
  start    | "start"
  help     | "help"
  join     | "join porch eve"
  done     | "done"
  delay    | "delay pink-key"
  mail     | "send pink-key to bob"
  unsend   | "unsend"
}

type Event =
  | secret(in_attic: Bool, Relative, Secret)
  | line(Who, Line)
  | leave(Who, quits: Bool)
  | rejoin(Who)
  | stranger
  | everyone_done
  | wait(is_long: Bool)

type Events = List<Event> where it.size <= 25

type Twin {
  name: Text,
  clients: Map<Int, ClientId> = Map(),
  rejoins: List<Text> = [],
  heard: Text = "",             // what the cousin has read since the rooms were last compared
  heading: Text = "",           // the latest that anyone has read
  has_used_post: Bool = false,  // in this event
}

fn Twin.new(name: Str) -> Twin {
  var twin = Twin { name }
  for who, player in names {
    twin.clients[who] = connect()
    twin.rejoins.push(join(twin.clients[who], name, player))
  }

  twin.type_as(dan, "cousin")
  Random.below.answer_next(1)
  twin.type_as(dan, "start")
  twin
}

fn Twin.type_as(edit self, who: Who, line: Str) {
  @read(who, reply_to(@clients.get(who) else return, line))
}

fn Twin.read(edit self, who: Who, text: Str) {
  if who == dan { @heard.add(text) }
  if text.lines().last_where(line => line.starts_with("== ")) is some(line) { @heading = line }
  if text.contains(" mails ") or text.contains(" back from the post") { @has_used_post = true }
}

fn Twin.listen(edit self) {
  for who, client in copy @clients { @read(who, output(client)) }
}

fn Twin.undergo(edit self, event: Event) {
  @has_used_post = false
  match event {
    :secret(in_attic, who, secret) => if in_attic == (@name == "attic") {
      @type_as(who, secret_line(secret)[who])
    }
    :line(who, line) => @type_as(who, line.text)
    :leave(who, quits) => {
      if quits { @type_as(who, "quit") }
      if @clients.swap_remove(who) is some(client) { disconnect(client) }
    }
    :rejoin(who) => {
      client = connect()
      reply = reply_to(client, @rejoins[who])
      @read(who, reply)
      if reply.starts_with("!") { return }
      @listen()
      if @clients.get(who) is some(replaced) { disconnect(replaced) }
      @clients[who] = client
    }
    :stranger => {
      client = connect()
      for line in ["rejoin {@name} 0", "join {@name} ann", "look"] {
        @heard.add(reply_to(client, line).lines().last() else "")
      }

      disconnect(client)
    }
    :everyone_done => for who in 0..3 { @type_as(who, "done") }
    :wait(_) => {}
  }
}

// Returns false once the games have ended, or have parted in a way that the cousin may see.
fn compare(edit attic: Twin, edit cellar: Twin) -> Bool {
  attic.listen()
  cellar.listen()
  if attic.heading != cellar.heading or attic.has_used_post != cellar.has_used_post { return false }
  expect replace(edit attic.heard, "") == replace(edit cellar.heard, "")
  attic.heading.starts_with("== Year")
}

fn play(events: [Event]) {
  _ = tasks.sleep(500ms)
  var attic = Twin("attic"), cellar = Twin("cellar")
  for event in events {
    attic.undergo(event)
    cellar.undergo(event)

    // Each event takes a second, in which the clock is checked once.
    for _ in 0..if event is :wait(is_long) {
      if is_long { 245 } else { 65 }
    } else {
      1
    } {
      _ = tasks.sleep(1s)
      if not compare(edit attic, edit cellar) { return }
    }
  }
}

test "no line tells the cousin what the family has hidden, whatever goes on in the room" (
  hider: Relative,
  hider_leaves: Bool,
  events: Events,
) with Shared = hall.new() {
  // The rooms differ from the start, and absences are rare in random runs.
  var opening: List<Event> = [:secret(true, hider, :hide_present), :secret(true, hider, :done)]
  if hider_leaves { opening.extend([:leave(hider, false), :wait(false)]) }
  tasks.cancel_when(() => play(opening + events), hall.keep_time)
}
