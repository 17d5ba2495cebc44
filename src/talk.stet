// Handles one connection: it sends what's in the client's outbox, and runs each line that arrives.
import net
import rate_limit
import shared_state
import tasks
import server/listener
import ./command { Refused, refused }
import ./hall { Shared }
import ./pacing { pace }
import ./player { ClientId }

const max_line_size = 512

const welcome = """
  Welcome to Boxes, Padlocks and Cousins.
  Type `join ROOM NAME` to play, or `rules` or `help`.
  """

pub const options: listener.Options = listener.Options {
  idle_timeout: 1h,
  shutdown_timeout: 4s,
  files_per_connection: 0,
  memory_per_connection: 2 * hall.max_outbox_size,
  limits: tasks.Limits { cpu: :per_slice(10s), memory: 4 << 20 },
}

// However the connection ends, its Session is dropped, and the client leaves its room.
unique type Session { client: ClientId } cleanup disconnect(client)

fn disconnect(client: ClientId) {
  shared_state.change(Shared, (state, tx) => state.disconnect(edit tx, client))
}

// `is_too_long` says that the start of the line that's arriving has been dropped.
type Input { allowance: rate_limit.Bucket, is_too_long: Bool = false }

pub fn handle_connection(edit connection: listener.Connection) {
  session = Session { client: shared_state.change(Shared, (state, _) => state.connect()) }
  client = session.client
  var input = Input { allowance: rate_limit.Bucket.full(pace, Clock.monotonic()) }
  tell(client, welcome)
  loop {
    is_last = send_output(edit connection, session.client)
    if is_last { return }

    serve_line(edit connection, edit input, client) catch Refused(e) {
      tell(client, "! {e.reason}")
    }
  }
}

// Sends what's in the client's outbox, and returns whether that's the last.
fn send_output(edit connection: listener.Connection, client: ClientId) -> Bool {
  output = shared_state.change(Shared, (state, _) => state.take_output(client))
  connection.send(output.text)
  connection.mark_idle()
  output.is_last
}

fn has_output(client: ClientId) -> Bool {
  shared_state.read(Shared, state => state.has_output(client))
}

// Runs the client's next line, unless there's output to send before one comes.
fn serve_line(edit connection: listener.Connection, edit input: Input, client: ClientId) {
  received = connection.read_line_or(
    max_line_size,
    hall.output_signal(client),
    () => has_output(client),
  ) catch :too_long {
    // `skip_line` would wait for the line's end, and send no output until then.
    connection.skip(max_line_size)
    input.is_too_long = true
    return keep_pace(edit connection, edit input.allowance, client)
  }

  line = received else return
  keep_pace(edit connection, edit input.allowance, client)
  if replace(edit input.is_too_long, false) {
    fail refused("A line can have at most {max_line_size} bytes.")
  }

  typed = command.parse(line) else return
  loop {
    outcome = shared_state.change(Shared, (state, tx) => state.run(edit tx, client, typed))
    :wait(delay) = outcome else return
    pause(edit connection, client, delay)
  }
}

// A room paces only the lines that it runs. This paces all that a connection sends.
fn keep_pace(
  edit connection: listener.Connection,
  edit allowance: rate_limit.Bucket,
  client: ClientId,
) {
  while allowance.try_take(pace, Clock.monotonic()) is :wait(delay) {
    pause(edit connection, client, delay)
  }
}

// Holds up the client's input, but not its output, which could otherwise overflow its outbox.
fn pause(edit connection: listener.Connection, client: ClientId, delay: Duration) {
  until = Clock.monotonic() + delay
  loop {
    connection.flush()
    time_left = until - Clock.monotonic()
    if time_left <= 0s { return }
    is_output_ready = hall.output_signal(client).wait_until(time_left, () => has_output(client))
    if not tasks.may_wait() { fail listener.EndReason.draining }

    // Even if this is the last output, the pause can run its course. The hall ignores the line
    // that's held up, and `handle_connection` is told again that the output has ended.
    if is_output_ready { _ = send_output(edit connection, client) }
  }
}

fn tell(client: ClientId, text: Str) {
  shared_state.change(Shared, (state, tx) => state.tell(edit tx, client, text))
}

pub fn send_goodbye(socket: net.Conn, reason: listener.EndReason) {
  match reason {
    :full => _ = Net.write(socket, "! The server is full. Try again later.\n")
    :draining => _ = Net.write(socket, "! The server is shutting down.\n")
    :idle => _ = Net.write(socket, "! You've been silent for too long.\n")
    :too_long | :stopped(_) | :closed | :aborted => {}
  }
}
