// The state that all connections share: the rooms, and an outbox for each client. A change runs on
// a draft, so if it fails or panics, the state stays as it was.
import rate_limit
import shared_state { KeyQueue, SharedState, Table, Tx, Visitor }
import tasks
import ./command { Command, Request, refused }
import ./player { ClientId }
import ./room { Rejoined, Room }

pub const max_outbox_size = 64 << 10  // A client that falls further behind is disconnected.
const max_deserted_games = 1_000
const output_added = tasks.Notify.new()

pub shared port Shared = SharedState<Hall>

// The text to send a client next. If `is_last` is set, its connection closes after that.
pub data Output { text: Text, is_last: Bool }

// What became of a client's line. If the answer is to wait, it hasn't run, and is to be tried
// again.
pub type LineResult = ran | ignored | wait(Duration)

data Client {
  room: Text? = none,
  outbox: Text = "",  // what it has yet to be sent
  // It has been given its last line, though its connection may still be open.
  is_ended: Bool = false,
  has_quit: Bool = false,
}

// A room has a client in it or is in `deserted`, so the listener's limit on clients bounds the
// rest.
pub type Hall {
  clients: Table<ClientId, Client> = Table(),
  rooms: Table<Text, Room> = Table(),
  deserted: KeyQueue<Text> = KeyQueue(),  // the rooms with nobody connected, longest first
  connections_so_far: Int = 0,
}
  // A connection that has been ended stays ended.
  claim every method except [connect] {
    every client: ClientId {
      if (old self).has_ended(client) { @has_ended(client) }
    }
  }

spec fn Hall.has_ended(self, client: ClientId) -> Bool {
  if @clients.get(client) is some(known) { known.is_ended } else { true }
}

fn Hall.visit_tables(edit self, edit visitor: Visitor) {
  @clients.visit(edit visitor)
  @rooms.visit(edit visitor)
  @deserted.visit(edit visitor)
}

pub fn new() -> SharedState<Hall> { shared_state.new(Hall {}, Hall.visit_tables) }

// What a client's task waits on for more output.
pub fn output_signal(client: ClientId) -> tasks.Notify { output_added.derive(Int(client)) }

pub fn Hall.connect(edit self) -> ClientId {
  @connections_so_far += 1
  client = ClientId(@connections_so_far)
  @clients.put(client, Client {})
  client
}

pub fn Hall.disconnect(edit self, edit tx: Tx, client: ClientId) {
  joined = copy @clients.at(client).room
  if joined is some(room_name) {
    now = Clock.monotonic()
    @rooms.at_to_edit(room_name).disconnect(client, @clients.at(client).has_quit, now)
    @deliver_messages(edit tx, room_name)
    if @rooms.at(room_name).is_abandoned(now) {
      @close(room_name)
    } else if @rooms.at(room_name).is_deserted() {
      @keep_deserted(room_name)
    }
  }

  @clients.remove(client)
}

fn Hall.keep_deserted(edit self, room_name: Str) {
  if @deserted.size() == max_deserted_games and @deserted.first() is some(longest) {
    @close(longest)
  }

  @deserted.push_back(room_name)
}

fn Hall.close(edit self, room_name: Str) {
  @rooms.remove(room_name)
  @deserted.remove(room_name)
}

pub fn Hall.run(edit self, edit tx: Tx, client: ClientId, typed: Command) -> LineResult {
  // Once the server has ended a connection, nothing more from it takes effect.
  claim if (old self).has_ended(client) {
    succeeds and result == :ignored and identical(self, old self)
  }

  if @clients.at(client).is_ended { return :ignored }
  if @count_line(client, typed) is :wait(delay) { return :wait(delay) }
  match typed {
    :help => @tell(edit tx, client, command.help)
    :rules => @tell(edit tx, client, command.rules)
    :quit => @quit(edit tx, client)
    :join(room_name, name) => @join(edit tx, client, room_name, name)
    :rejoin(room_name, ticket) => @rejoin(edit tx, client, room_name, ticket)
    :in_room(request) => @handle(edit tx, client, request)
  }

  :ran
}

fn Hall.count_line(edit self, client: ClientId, typed: Command) -> rate_limit.Decision {
  room_name = match typed {
    :help | :rules | :quit => return :allowed
    :join(name, _) | :rejoin(name, _) => name
    :in_room(_) => @clients.at(client).room else return :allowed
  }

  edit addressed = @rooms.get_to_edit(room_name) else return :allowed
  addressed.count_line(client, typed)
}

fn Hall.quit(edit self, edit tx: Tx, client: ClientId) {
  @clients.at_to_edit(client).has_quit = true
  @dismiss(edit tx, client, "Goodbye.")
}

fn Hall.join(edit self, edit tx: Tx, client: ClientId, room_name: Str, name: Str) {
  if @clients.at(client).room is not none { fail refused("You're already in a room.") }

  // allow(slow-guard): to check that the client is new, the room looks at five players at most.
  @rooms.get_or_insert(room_name, Room(room_name)).join(client, name)
  @clients.at_to_edit(client).room = room_name
  @deliver_messages(edit tx, room_name)
}

fn Hall.rejoin(edit self, edit tx: Tx, client: ClientId, room_name: Str, ticket: Str) {
  if @clients.at(client).room is not none { fail refused("You're already in a room.") }
  rejoined: Rejoined = if edit @rooms.get_to_edit(room_name) is some(addressed) {
    // allow(slow-guard): to check that the client is new, the room looks at five players at most.
    addressed.rejoin(client, ticket, Clock.monotonic())
  } else {
    :bad_ticket
  }

  match rejoined {
    :bad_ticket => fail refused("That ticket is no good, or its game is over.")
    :ending_only => {}
    :back(old_client) => {
      if old_client is some(replaced) {
        @clients.at_to_edit(replaced).room = none
        @dismiss(edit tx, replaced, "! You've rejoined from somewhere else.")
      }

      @deserted.remove(room_name)
      @clients.at_to_edit(client).room = room_name
    }
  }

  @deliver_messages(edit tx, room_name)
}

fn Hall.handle(edit self, edit tx: Tx, client: ClientId, request: Request) {
  room_name = @clients.at(client).room else fail refused("First type: join ROOM NAME")
  @rooms.at_to_edit(room_name).handle(client, request, Clock.monotonic())
  @deliver_messages(edit tx, room_name)
}

// Keeps each room's clock, until it's canceled. A panic in one room doesn't stop the others.
pub fn keep_time() {
  while tasks.sleep(1s) is :woke {
    now = Clock.monotonic()
    due = shared_state.read(Shared, hall => {
      hall.rooms.keys_where((_, each) => each.has_alarm(now) or each.is_abandoned(now))
    })

    for room_name in due {
      tasks.isolated(() => {
        shared_state.change(Shared, (hall, tx) => hall.sound_alarm(edit tx, room_name, now))
      }) catch report {
        Log.line("a room's timer failed: {report}")
      }
    }
  }
}

fn Hall.sound_alarm(edit self, edit tx: Tx, room_name: Str, now: MonotonicTime) {
  edit due = @rooms.get_to_edit(room_name) else return  // Its last player may have just left.
  if due.is_abandoned(now) { return @close(room_name) }
  due.sound_alarm(now)
  @deliver_messages(edit tx, room_name)
}

pub fn Hall.has_output(self, client: ClientId) -> Bool { @clients.at(client).outbox != "" }

pub fn Hall.take_output(edit self, client: ClientId) -> Output {
  edit reader = @clients.at_to_edit(client)
  Output { text: replace(edit reader.outbox, ""), is_last: reader.is_ended }
}

pub fn Hall.tell(edit self, edit tx: Tx, client: ClientId, text: Str) {
  edit reader = @clients.at_to_edit(client)
  if reader.is_ended { return }
  reader.is_ended = reader.outbox.size + text.size > max_outbox_size
  reader.outbox.add(if reader.is_ended { "! You fell too far behind.\n" } else { "{text}\n" })
  tx.wake_all(output_signal(client))
}

// Sends a last line, after which the connection ends.
pub fn Hall.dismiss(edit self, edit tx: Tx, client: ClientId, text: Str) {
  @tell(edit tx, client, text)
  @clients.at_to_edit(client).is_ended = true
}

fn Hall.deliver_messages(edit self, edit tx: Tx, room_name: Str) {
  for message in @rooms.at_to_edit(room_name).take_messages() {
    @tell(edit tx, message.to, message.text)
  }
}
