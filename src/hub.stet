// The state that all connections share: the tables, and what each client has yet to be sent. A
// change runs on a draft, so if it fails or panics, the state stays as it was.
import clock
import shared_state { SharedState, Table, Tx, Visitor }
import tasks
import ./command { Command }
import ./refusal { refuse }
import ./room { ClientId, Message, Room }

const max_rooms = 1000
const max_outbox_size = 512 << 10  // A client that falls further behind is disconnected.
const small_backlog = 8 << 10      // Someone who keeps reading is hardly ever further behind.
const chunk_size = 4 << 10
const abandoned_match_lifetime = 1h
const code_letters: Str = "abcdefghjkmnpqrstuvwxyz"  // without i, l and o, which pass for digits
const code_length = 8
const output_added = tasks.Notify.new()

// What a connection does once it has sent `text`.
pub type Next = more | listen | close
pub data Output { text: Text, next: Next }

// A change copies each client that it edits, but shares their frozen chunks. So however far behind
// the others are, it takes little memory to tell them that someone has left.
type Outbox { chunks: List<Frozen<Text>> = [], is_last: Bool = false }

fn Outbox.size(self) -> Int { @chunks.sum(chunk => chunk.value.size) }

fn Outbox.add(edit self, text: Str) {
  if edit @chunks.last() is some(chunk) and chunk.value.size < chunk_size {
    chunk.edit_value(unsent => unsent.add(text))
  } else {
    @chunks.push(Frozen.of(copy text))
  }
}

type Client { outbox: Outbox = Outbox {}, room_code: Text? = none }

pub shared port Shared = SharedState<Hub>

pub type Hub {
  clients: Table<ClientId, Client> = Table(),
  rooms: Table<Text, Room> = Table(),
  abandoned_at: Table<Text, MonotonicTime> = Table(),  // the matches that everyone has left
  clients_seen: Int = 0,
}

fn Hub.visit_tables(edit self, edit visitor: Visitor) {
  @clients.visit(edit visitor)
  @rooms.visit(edit visitor)
  @abandoned_at.visit(edit visitor)
}

pub fn new() -> SharedState<Hub> { shared_state.new(Hub {}, Hub.visit_tables) }

// Wakes a client's task when there's something to send.
pub fn output_signal(client: ClientId) -> tasks.Notify { output_added.derive(Int(client)) }

pub fn Hub.connect(edit self) -> ClientId {
  @clients_seen += 1
  client = ClientId(@clients_seen)
  @clients.put(client, Client {})
  client
}

pub fn Hub.disconnect(edit self, edit tx: Tx, client: ClientId) {
  // A cleanup that was interrupted runs again, so the client may be gone already.
  if @clients.get(client)?.room_code is some(code) {
    var mail = List<Message>()
    @rooms.at_to_edit(code).leave(client, edit mail)
    if @rooms.at(code).is_empty() { @abandon(code) }
    @deliver(edit tx, mail)
  }

  @clients.remove(client)
}

// A match is kept for a while, since one bad router can cut off a whole team.
fn Hub.abandon(edit self, code: Str) {
  if @rooms.at(code).is_in_match() {
    @abandoned_at.put(code, Clock.monotonic())
  } else {
    @rooms.remove(code)
  }
}

fn Hub.clear_expired(edit self) {
  now = Clock.monotonic()
  for code in @abandoned_at.keys_where((_, since) => now - since >= abandoned_match_lifetime) {
    @clear(code)
  }
}

// One new table needs only one space, and the other teams may still come back.
fn Hub.clear_oldest_abandoned(edit self) {
  codes = @abandoned_at.keys()
  if codes.min_by(code => @abandoned_at.at(code)) is some(oldest) { @clear(oldest) }
}

fn Hub.clear(edit self, code: Str) {
  @abandoned_at.remove(code)
  @rooms.remove(code)
}

pub fn keep_clearing_abandoned() {
  while tasks.sleep(1m) is :woke {
    // A change panics when memory is nearly full, and outside a connection that ends the server.
    tasks.isolated(
      () => shared_state.change(Shared, (state, _) => state.clear_expired())
    ) catch tasks.StopReport(why) {
      Log.line("abandoned matches weren't cleared: {why}")
    }
  }
}

pub fn Hub.is_at_table(self, client: ClientId) -> Bool { @clients.at(client).room_code is not none }

pub fn Hub.has_output(self, client: ClientId) -> Bool {
  outbox = @clients.at(client).outbox
  outbox.is_last or not outbox.chunks.is_empty()
}

// Takes one chunk, so that a backlog stays here, where it's counted, and not in a waiting task.
pub fn Hub.take_output(edit self, client: ClientId) -> Output {
  edit outbox = @clients.at_to_edit(client).outbox
  text = if outbox.chunks.is_empty() { "" } else { outbox.chunks.remove(0).into_owned() }
  if not outbox.chunks.is_empty() { return Output { text, next: :more } }
  Output { text, next: if outbox.is_last { :close } else { :listen } }
}

pub fn Hub.tell(edit self, edit tx: Tx, client: ClientId, text: Str) {
  edit outbox = @clients.at_to_edit(client).outbox
  if outbox.is_last { return }
  outbox.is_last = outbox.size() + text.size > max_outbox_size
  outbox.add(if outbox.is_last { "! You fell too far behind.\n" } else { "{text}\n" })
  tx.wake_all(output_signal(client))
}

// Ends a client's connection, after a last message.
fn Hub.dismiss(edit self, edit tx: Tx, client: ClientId, text: Str) {
  @tell(edit tx, client, text)
  @clients.at_to_edit(client).outbox.is_last = true
}

fn Hub.deliver(edit self, edit tx: Tx, mail: [Message]) {
  for message in mail { @tell(edit tx, message.to, message.text) }
}

// True if the command could leave more in memory than a few lines.
pub fn Hub.would_grow(self, client: ClientId, request: Command) -> Bool {
  match request {
    :help | :quit | :begin_page => false
    :host(_) | :at_table(:supply(_) | :start(_)) => true
    :join(code, _) | :rejoin(code, _) => @has_backlog(code)
    :at_table(_) => @clients.at(client).room_code is some(code) and @has_backlog(code)
  }
}

fn Hub.has_backlog(self, code: Str) -> Bool {
  @rooms.get(code) is some(found)
    and found.clients().any(client => @clients.at(client).outbox.size() > small_backlog)
}

pub fn Hub.run(edit self, edit tx: Tx, client: ClientId, request: Command) {
  var mail = List<Message>()
  match request {
    :help => @tell(edit tx, client, command.help_text)
    :quit => @dismiss(edit tx, client, "Goodbye.")
    :begin_page => @ask_for_page(edit tx, client)
    :host(name) => @open_room(client, name, edit mail)
    :join(code, name) => @join(edit tx, client, code, name, edit mail)
    :rejoin(code, key) => @rejoin(edit tx, client, code, key, edit mail)
    :at_table(action) => {
      code = @clients.at(client).room_code else fail refuse("Host or join a table first.")
      @rooms.at_to_edit(code).run(client, action, edit mail)
    }
  }

  @deliver(edit tx, mail)
}

// Unless this refuses, `talk.read_page` takes the client's next lines as text. Only a player is
// refused so soon. Any other refusal waits for the dot, so that a pasted page isn't run as
// commands.
fn Hub.ask_for_page(edit self, edit tx: Tx, client: ClientId) {
  if @clients.at(client).room_code is some(code) { @rooms.at(code).check_is_host(client) }
  @tell(edit tx, client, "Send the page, and then a line with just a dot.")
}

fn Hub.check_not_at_table(self, client: ClientId) {
  if @is_at_table(client) { fail refuse("You are already at a table.") }
}

fn Hub.open_room(edit self, client: ClientId, name: Str, edit mail: List<Message>) {
  @check_not_at_table(client)
  if @rooms.size() >= max_rooms { @clear_oldest_abandoned() }
  if @rooms.size() >= max_rooms { fail refuse("There's no room for another table. Try later.") }

  var code = random_code()
  while @rooms.has(code) { code = random_code() }
  @rooms.put(code, room.open(code, client, name, edit mail))
  @clients.at_to_edit(client).room_code = code
}

fn Hub.join(
  edit self,
  edit tx: Tx,
  client: ClientId,
  code: Str,
  name: Str,
  edit mail: List<Message>,
) {
  @check_not_at_table(client)

  // Closing the connection makes guessing codes slow.
  if not @rooms.has(code) {
    return @dismiss(edit tx, client, "! No table has that code.")
  }

  @rooms.at_to_edit(code).join(client, name, edit mail)
  @clients.at_to_edit(client).room_code = code
}

fn Hub.rejoin(
  edit self,
  edit tx: Tx,
  client: ClientId,
  code: Str,
  key: Str,
  edit mail: List<Message>,
) {
  @check_not_at_table(client)
  if not (@rooms.has(code) and @rooms.at(code).has_key(key)) {
    return @dismiss(edit tx, client, "! No place is being kept for that code and key.")
  }

  // allow(slow-guard): a table has at most seven keys.
  if @rooms.at_to_edit(code).rejoin(client, key, edit mail) is some(replaced) {
    @clients.at_to_edit(replaced).room_code = none
    @dismiss(edit tx, replaced, "! You have rejoined from somewhere else.")
  }

  @clients.at_to_edit(client).room_code = code
  @abandoned_at.remove(code)
}

fn random_code() -> Text {
  var code = ""
  for _ in 0..code_length { code.push(code_letters[clock.random_id(code_letters.size)]) }
  code
}
