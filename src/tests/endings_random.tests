// Players come and go at random through several games in one room, and try any ticket that was ever
// given out. A plain model, which is written from the rules, says what each ticket shows.
import tasks
import /src/hall { Shared }
import /src/player { ClientId }
import ./clients { connect, disconnect, join, output, reply_to, type_line }
import ./replies { bad_ticket, game_over }

const names = ["ann", "bob", "dan"]

type Who = Int where 0 <= it < 3
type Step = join(Who) | cut_off(Who) | volunteer(Who) | start | finish | rejoin(ticket: u8)
type Steps = List<Step> where it.size <= 12

// A ticket is kept as the line that rejoins with it. A player who is away has no client.
data Place { ticket: Text, client: ClientId? }

type Party {
  tickets: List<Text> = [],  // all that were ever given out
  places: Map<Int, Place> = Map(),
  games: Int = 0,
  is_playing: Bool = false,
  endings: Map<Text, Text> = Map(),  // by ticket, for those that have one to show
}

fn Party.clients(self) -> List<ClientId> { @places.filter_map((_, place) => place.client) }

fn Party.join(edit self, who: Who) {
  if @is_playing or @places.has(who) { return }
  client = connect()
  ticket = join(client, "attic", names[who])
  @tickets.push(ticket)
  @places[who] = Place { ticket, client }
  type_line(client, "cousin computer")
}

fn Party.cut_off(edit self, who: Who) {
  edit place = @places.get(who) else return
  disconnect(place.client.take() else return)
  if not @is_playing { @places.swap_remove(who) }
  if @places.is_empty() { @endings.clear() }
}

fn Party.start(edit self) {
  client = @clients().first() else return
  Random.below.answer_next(@games % 2)  // The cousin's keys tell one game's ending from the last.
  if reply_to(client, "start").starts_with("!") { return }
  @games += 1
  @is_playing = true
  @endings.clear()
}

fn Party.finish(edit self) {
  clients = @clients()
  if not @is_playing or clients.is_empty() { return }
  var heard = ""
  while not heard.ends_with("Type `start` to play again.\n") {
    for client in clients[1..] { reply_to(client, "done") }
    heard = reply_to(clients[0], "done")
    _ = tasks.sleep(1m)
    heard.add(output(clients[0]))
  }

  (_, ending) = heard.trim_suffix("Type `start` to play again.\n").cut_text("\n\n== Cousin")
  for _, place in @places {
    @endings[place.ticket] = "== Cousin{ending else panic("there was no verdict")}"
  }

  @places.retain((_, place) => place.client is not none)
  @is_playing = false
}

fn Party.rejoin(edit self, ticket: Str) {
  for other in @clients() { _ = output(other) }
  client = connect()
  reply = reply_to(client, ticket)
  ending = @endings.get(ticket) else ""
  if @places.keys().first_where(who => @places[who].ticket == ticket) is some(who) {
    expect reply.starts_with("{ending}{names[who]} is back.\n")
    expect reply.count("'s pockets") == ending.count("'s pockets")
    if replace(edit @places[who].client, client) is some(replaced) { disconnect(replaced) }
    for other in @clients() {
      expect other == client or output(other) == "{names[who]} is back.\n"
    }

    return
  }

  expect reply == if ending == "" { bad_ticket } else { ending + game_over }
  expect reply_to(client, "look") == "! First type: join ROOM NAME\n"
  disconnect(client)
  for other in @clients() { expect output(other) == "" }
}

fn play(steps: [Step]) {
  var party = Party {}
  for step in steps {
    match step {
      :join(who) => party.join(who)
      :cut_off(who) => party.cut_off(who)
      :volunteer(who) => if party.places.get(who) is some(place) and place.client is some(client) {
        reply_to(client, "cousin")
      }
      :start => party.start()
      :finish => party.finish()
      :rejoin(at) => party.rejoin(copy party.tickets[Int(at) % party.tickets.size])
    }

    _ = tasks.sleep(1s)  // Otherwise the room would slow a player down.
  }

  for ticket in copy party.tickets { party.rejoin(ticket) }
}

test "a ticket shows the ending of the room's last game, just if its player was in that" (
  first: Steps,
  second: Steps,
  plays_twice: Bool,
  after: Steps,
) with Shared = hall.new() {
  // Few random runs would get to the end of a game.
  gathering: List<Step> = [:join(0), :join(1), :join(2), :start]
  var steps = gathering + first + [Step.finish]
  if plays_twice { steps.append(gathering + second + [Step.finish]) }
  tasks.cancel_when(() => play(steps + after), hall.keep_time)
}
