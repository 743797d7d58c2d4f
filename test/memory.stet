// Fills the built server's memory with pages and unread chat, which a simulation can't do. It has
// to refuse more, keep the match that's on, and recover. The program's path is in PROGRAM, and a
// free port in PORT.
import exec
import net
import settings
import tasks
import server/listener { Connection }

const refusal: Str = "! The server is short of memory. Try later."

// In 64 MB, the server has room for 256 connections, and about 110 of the largest page.
const max_hosts = 160
const spare_tables = 15
const deaf_tables = 4

type Client { socket: net.Conn, connection: Connection }

fn Client.new(port: net.Port) -> Client {
  socket = net.connect("127.0.0.1", port)
  connection = listener.wrap_outgoing(socket.id(), 30s)
  Client { socket, connection }
}

// Sends a command, and returns what follows `marker` in the answer, or none if memory is short.
fn Client.attempt(edit self, command: Str, marker: Str) -> Text? {
  @connection.send("{command}\n")
  loop {
    line = @connection.read_line(4096).utf8_lossy()
    if line == refusal { return none }
    if line.cut_text(marker).1 is some(rest) { return rest }
    if line.starts_with("!") { panic("while waiting for `{marker}`: {line}") }
  }
}

fn Client.demand(edit self, command: Str, marker: Str) -> Text {
  @attempt(command, marker) else panic("refused for memory, in place of `{marker}`")
}

fn main() {
  program = Env.get("PROGRAM") else panic("PROGRAM isn't set")
  port = settings.port("PORT") else panic("PORT isn't set")
  command = exec.any_program(program, ["--listen", "127.0.0.1:{port}"])
  limit = exec.EnvVar { name: "STET_MEMORY", value: "64M" }
  :started(server) = exec.start(command, exec.Start {
    output: :pipe,
    error: :inherit,
    settings: [limit],
  }) else panic("the server didn't start")

  if Exec.stream(server, :output)?.next() is none { panic("the server didn't start") }

  var playing = gather(port), tables = List.filled_by(spare_tables, _ => gather(port))
  _ = playing[0].demand("start", "Joins to go")
  var deaf = List.filled_by(deaf_tables, _ => DeafTable(port))
  deaf[0].flood(port)
  var hosts = fill_memory(port)

  // The server's measure of its memory wavers by about three pages, so the first refusal doesn't
  // mean that the next page is refused too. But each one that's taken uses up some of that slack.
  var refused = 0
  while not is_all_growth_refused(edit tables[refused][0], port) {
    refused += 1
    if refused == spare_tables { panic("the server keeps growing when memory is short") }
  }

  for edit flooded in deaf[1..] { flooded.flood(port) }
  _ = playing[1].demand("read A 1", "reads A, row 1")

  // Leaving has to work too, even with a long backlog at the table, or the table would never go.
  for edit flooded in deaf { flooded.leave(port) }
  hosts.clear()

  // The page that was refused didn't replace the small one before it.
  demand_soon(edit tables[refused][0], "start", "Joins to go: 8.")
  _ = exec.stop(server, :term, 10s)
}

fn is_all_growth_refused(edit host: Client, port: net.Port) -> Bool {
  var newcomer = Client(port)
  host.attempt(largest_page(), "supplied") is none
    and host.attempt("start", "shredded") is none
    and newcomer.attempt("host hope", "hosting") is none
}

fn largest_page() -> Text { "page\n{"{"ж".repeat(80)}\n".repeat(100)}." }

// Returns a host who has supplied a small page, and then three players.
fn gather(port: net.Port) -> List<Client> {
  var clients = List.filled_by(4, _ => Client(port))
  code = copy clients[0].demand("host hal", "hosting table ").cut('.').0
  for at in 1..4 {
    _ = clients[at].demand("join {code} p{at}", "You are at table")
  }

  _ = clients[0].demand("page\nDear Mara\n.", "supplied")
  clients
}

// Opens tables, gives them the largest page until one is refused, and returns their hosts.
fn fill_memory(port: net.Port) -> List<Client> {
  var hosts = List<Client>()
  for _ in 0..max_hosts {
    var host = Client(port)
    _ = host.demand("host hal", "hosting")
    hosts.push(host)
  }

  for at in 0..max_hosts {
    if hosts[at].attempt(largest_page(), "supplied") is none { return hosts }
  }

  panic("no page was refused")
}

fn demand_soon(edit client: Client, command: Str, marker: Str) {
  for _ in 0..100 {
    if client.attempt(command, marker) is not none { return }
    _ = tasks.sleep(100ms)
  }

  panic("memory is still short after the hosts left")
}

// A table of six players who read nothing. `rejoin` is the host's.
type DeafTable { code: Text, rejoin: Text, clients: List<Client> }

fn DeafTable.new(port: net.Port) -> DeafTable {
  var clients = List.filled_by(7, _ => Client(port))
  rejoin = copy clients[0].demand("host hal", "come back with `").cut('`').0
  [_, code, _] = rejoin.words().list() else panic("not a command: {rejoin}")
  for at in 1..7 {
    _ = clients[at].demand("join {code} p{at}", "You are at table")
  }

  DeafTable { code, rejoin, clients }
}

// The host says 5 MB, which is more than sockets hold, unless that's refused for memory. It comes
// back on a new connection for each burst, so as not to be slowed down.
fn DeafTable.flood(edit self, port: net.Port) {
  for _ in 0..14 {
    var host = Client(port)
    if host.attempt(@rejoin, "is back") is none { return }
    @clients[0] = host
    for _ in 0..90 {
      if @clients[0].attempt("say {"x".repeat(4000)}", "<hal>") is none { return }
    }
  }
}

// Everyone leaves, the host first, and then the table has to be gone.
fn DeafTable.leave(edit self, port: net.Port) {
  _ = @clients.remove(0)
  _ = tasks.sleep(100ms)
  @clients.clear()
  for _ in 0..100 {
    var visitor = Client(port)
    _ = visitor.connection.read_line(4096)  // the welcome
    visitor.connection.send("join {@code} eve\n")
    if visitor.connection.read_line(4096) == "! No table has that code." { return }
    _ = tasks.sleep(100ms)
  }

  panic("a table outlived everyone who was at it")
}
