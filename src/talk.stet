// Handles one connection: it passes each line to the hub, and sends what the hub has for it.
import net
import rate_limit { Bucket, BucketLimit }
import shared_state
import tasks
import server/config
import server/listener
import ./command { Command }
import ./delivery
import ./hub { Shared }
import ./page { Draft }
import ./refusal { Refusal, refuse }
import ./room { ClientId }

const max_line_size = 4096

// Nobody types this fast. It stops one client from flooding the others' outboxes.
const pace: BucketLimit = BucketLimit { n: 10, per: 1s, burst: 100 }
const welcome: Str = "Strips of a Letter. Type `host NAME`, `join CODE NAME` or `help`.\n"

pub const options: listener.Options = listener.Options {
  idle_timeout: 10m,
  shutdown_timeout: 4s,
  files_per_connection: 0,
  memory_per_connection: 128 << 10,
  limits: tasks.Limits { cpu: :per_slice(10s), memory: 16 << 20 },
}

// However a connection ends, even in a panic, its Session is dropped, and that runs the cleanup.
unique type Session { client: ClientId } cleanup disconnect(client)

fn disconnect(client: ClientId) {
  shared_state.change(Shared, (state, tx) => state.disconnect(edit tx, client))
}

// What a client is in the middle of sending.
type Unfinished {
  draft: Draft? = none,  // Between `page` and its dot, lines are text and not commands.
  is_line_too_long: Bool = false,
}

pub fn handle_connection(edit connection: listener.Connection) {
  session = Session { client: shared_state.change(Shared, (state, _) => state.connect()) }
  (client, socket) = (session.client, connection.socket)
  tasks.cancel_when(
    () => converse(edit connection, client),
    () => delivery.watch(socket, () => is_at_table(client)),
  )
}

fn is_at_table(client: ClientId) -> Bool {
  shared_state.read(Shared, state => state.is_at_table(client))
}

fn converse(edit connection: listener.Connection, client: ClientId) {
  delivery.send(connection.socket, welcome)
  var unfinished = Unfinished {}, allowance = Bucket.full(pace, Clock.monotonic())
  loop {
    output = shared_state.change(Shared, (state, _) => state.take_output(client))
    delivery.send(connection.socket, output.text)
    match output.next {
      :more => continue
      :close => return
      :listen => {}
    }

    // Someone at a table may only listen for a long time. If their connection dies, TCP keepalive
    // or `delivery.watch` drops it.
    if is_at_table(client) { connection.idle_timeout = forever }

    connection.mark_idle()
    handle_input(edit connection, client, edit unfinished, edit allowance) catch Refusal(refused) {
      shared_state.change(Shared, (state, tx) => state.tell(edit tx, client, "! {refused.reason}"))
    }
  }
}

// Carries out the next line, or returns sooner if there's something to send.
fn handle_input(
  edit connection: listener.Connection,
  client: ClientId,
  edit unfinished: Unfinished,
  edit allowance: Bucket,
) {
  line = next_line(
    edit connection,
    client,
    edit unfinished.is_line_too_long,
  ) catch Refusal(refused) {
    edit arriving = unfinished.draft else fail refused
    return arriving.spoil(refused.reason)
  }

  request = interpret(line else return, edit unfinished.draft) else return
  wait_for_allowance(edit allowance)
  if not config.has_memory_for_growth()
      and shared_state.read(Shared, state => state.would_grow(client, request)) {
    fail refuse("The server is short of memory. Try later.")
  }

  shared_state.change(Shared, (state, tx) => state.run(edit tx, client, request))
  if request is :begin_page { unfinished.draft = Draft() }  // A refusal doesn't get this far.
}

fn wait_for_allowance(edit allowance: Bucket) {
  while allowance.try_take(pace, Clock.monotonic()) is :wait(delay) {
    if tasks.sleep(delay) is not :woke { fail listener.EndReason.draining }
  }
}

// Returns the command that this line completes, if any.
fn interpret(line: [u8], edit draft: Draft?) -> Command? {
  if line == "." and draft.take() is some(whole) { return :at_table(:supply(whole.finish())) }
  if edit draft is some(arriving) {
    arriving.add(line)
    return none
  }

  command.parse(line)
}

fn next_line(
  edit connection: listener.Connection,
  client: ClientId,
  edit is_too_long: Bool,
) -> List<u8>? {
  line = connection.read_line_or(
    max_line_size,
    hub.output_signal(client),
    () => shared_state.read(Shared, state => state.has_output(client)),
  ) catch :too_long {
    // This isn't `skip_line`, which would send the client nothing until the line ended.
    connection.skip(max_line_size)
    is_too_long = true
    return none
  }

  if line is not none and replace(edit is_too_long, false) {
    fail refuse("A line can have at most {max_line_size} bytes.")
  }

  line
}

// The listener calls this whenever a connection ends, unless handle_connection returned normally.
pub fn send_goodbye(socket: net.Conn, reason: listener.EndReason) {
  match reason {
    :full => _ = Net.write(socket, "! The server is full. Try later.\n")
    :draining => _ = Net.write(socket, "! The server is shutting down.\n")
    :idle => _ = Net.write(socket, "! You were silent for too long.\n")
    :too_long | :stopped(_) | :closed | :aborted => {}
  }
}
