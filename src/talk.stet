// Handles one connection: it passes each line to the hub, and sends what the hub has for it.
import net
import rate_limit { Bucket, BucketLimit }
import shared_state
import tasks
import server/config
import server/listener
import ./command { Command }
import ./delivery
import ./hub { Shared }
import ./page { Draft, Page }
import ./refusal { Refusal, refuse }
import ./room { ClientId }

const max_line_size = 4096

// Nobody types this fast. It stops one client from flooding the others' outboxes.
const pace: BucketLimit = BucketLimit { n: 10, per: 1s, burst: 100 }
const welcome: Str = "Strips of a Letter. Type `host NAME`, `join CODE NAME` or `help`.\n"

pub const options: listener.Options = listener.Options {
  idle_timeout: 10m,
  shutdown_timeout: 4s,
  files_per_connection: 0,
  memory_per_connection: 128 << 10,
  limits: tasks.Limits { cpu: :per_slice(10s), memory: 16 << 20 },
}

// However a connection ends, even in a panic, its Session is dropped, and that runs the cleanup.
unique type Session { client: ClientId } cleanup disconnect(client)

fn disconnect(client: ClientId) {
  shared_state.change(Shared, (state, tx) => state.disconnect(edit tx, client))
}

// The hub has had its last word with a client, and that has been sent.
type Dismissed {}

pub fn handle_connection(edit connection: listener.Connection) {
  session = Session { client: shared_state.change(Shared, (state, _) => state.connect()) }
  (client, socket) = (session.client, connection.socket)
  tasks.cancel_when(
    () => converse(edit connection, client) catch Dismissed(_) {},
    () => delivery.watch(socket, () => is_at_table(client)),
  )
}

fn is_at_table(client: ClientId) -> Bool {
  shared_state.read(Shared, state => state.is_at_table(client))
}

fn converse(edit connection: listener.Connection, client: ClientId) {
  delivery.send(connection.socket, welcome)
  var allowance = Bucket.full(pace, Clock.monotonic())
  loop {
    handle_command(edit connection, client, edit allowance) catch Refusal(refused) {
      shared_state.change(Shared, (state, tx) => state.tell(edit tx, client, "! {refused.reason}"))
    }
  }
}

// Waits for the next command, and carries it out.
fn handle_command(edit connection: listener.Connection, client: ClientId, edit allowance: Bucket) {
  request = command.parse(next_line(edit connection, client)) else return
  run(client, request, edit allowance)

  // `Hub.ask_for_page` didn't refuse, so the client has been asked for the text.
  if request is :begin_page {
    run(client, :at_table(:supply(read_page(edit connection, client))), edit allowance)
  }
}

// Reads up to a line with just a dot. Until then nothing is refused, or taken for a command.
fn read_page(edit connection: listener.Connection, client: ClientId) -> Page {
  var draft = Draft()
  loop {
    line = next_line(edit connection, client) catch Refusal(refused) {
      draft.spoil(refused.reason)
      continue
    }

    if line == "." { return draft.finish() }
    draft.add(line)
  }
}

fn run(client: ClientId, request: Command, edit allowance: Bucket) {
  wait_for_allowance(edit allowance)
  if not config.has_memory_for_growth()
      and shared_state.read(Shared, state => state.would_grow(client, request)) {
    fail refuse("The server is short of memory. Try later.")
  }

  shared_state.change(Shared, (state, tx) => state.run(edit tx, client, request))
}

fn wait_for_allowance(edit allowance: Bucket) {
  while allowance.try_take(pace, Clock.monotonic()) is :wait(delay) {
    if tasks.sleep(delay) is not :woke { fail listener.EndReason.draining }
  }
}

// Waits for a whole line, and meanwhile sends the client whatever the hub has for it.
fn next_line(edit connection: listener.Connection, client: ClientId) -> List<u8> {
  var is_too_long = false
  loop {
    send_output(connection.socket, client)

    // Someone at a table may only listen for a long time. If their connection dies, TCP keepalive
    // or `delivery.watch` drops it.
    if is_at_table(client) { connection.idle_timeout = forever }

    connection.mark_idle()
    arrived = connection.read_line_or(
      max_line_size,
      hub.output_signal(client),
      () => shared_state.read(Shared, state => state.has_output(client)),
    ) catch :too_long {
      // This isn't `skip_line`, which would send the client nothing until the line ended.
      connection.skip(max_line_size)
      is_too_long = true
      continue
    }

    line = arrived else continue
    if is_too_long {
      fail refuse("A line can have at most {max_line_size} bytes.")
    }

    return line
  }
}

fn send_output(socket: net.ConnId, client: ClientId) {
  loop {
    output = shared_state.change(Shared, (state, _) => state.take_output(client))
    delivery.send(socket, output.text)
    match output.next {
      :more => {}
      :listen => return
      :close => fail Dismissed {}
    }
  }
}

// The listener calls this whenever a connection ends, unless handle_connection returned normally.
pub fn send_goodbye(socket: net.Conn, reason: listener.EndReason) {
  match reason {
    :full => _ = Net.write(socket, "! The server is full. Try later.\n")
    :draining => _ = Net.write(socket, "! The server is shutting down.\n")
    :idle => _ = Net.write(socket, "! You were silent for too long.\n")
    :too_long | :stopped(_) | :closed | :aborted => {}
  }
}
