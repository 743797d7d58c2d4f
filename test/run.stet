// Runs the built server, for what a simulation can't show: real sockets, speed and memory. The
// program's path is in PROGRAM, and a free port is in PORT.
import exec
import net
import settings
import tasks
import unix
import server/listener { Connection }

// The largest page. Six players cut it into 20 strips.
const rows = 100
const strip_count = 20
const players = 6
const tables_at_once = 10
const max_undos = 10

fn main() {
  program = Env.get("PROGRAM") else panic("PROGRAM isn't set")
  port = settings.port("PORT") else panic("PORT isn't set")
  command = exec.any_program(program, ["--listen", "127.0.0.1:{port}"])
  :started(server) = exec.start(command, exec.Start { output: :pipe, error: :inherit })
    else panic("the server didn't start")
  if Exec.stream(server, :output)?.next() is none { panic("the server didn't start") }

  _ = tasks.map_index(tables_at_once, at => play_match(port, is_handed_in: at % 2 == 0))

  // On Windows, :term is a kill.
  stopped = exec.stop(server, :term, 10s)
  if stopped is not :exited(0) and Process.system() is not :windows {
    panic("the server didn't stop cleanly")
  }
}

// Each strip's text has its place on the page, as in "ж07ж".
fn page_row() -> Text {
  List.filled_by(strip_count, place => "ж{place.zero_pad(2)}ж").join("")
}

// Skips lines up to the first that has `marker`, and returns what follows the marker there.
fn read_after(edit client: Connection, marker: Str) -> Text {
  loop {
    line = client.read_line(4096).utf8_lossy()
    if line.starts_with("!") { panic("the server refused: {line}") }
    if line.cut_text(marker).1 is some(rest) { return rest }
  }
}

// The page is taped together, or else only its first half is, and the rest is laid out.
fn play_match(port: net.Port, is_handed_in: Bool) -> Bool {
  var sockets = List<net.Conn>(), clients = List<Connection>()
  for at in 0..=players {
    sockets.push(net.connect("127.0.0.1", port))
    clients.push(listener.wrap_outgoing(sockets[at].id(), 30s))
  }

  var host = clients.pop() else panic("there's one for the host")
  host.send("host hal\n")
  code = read_after(edit host, "hosting table ").cut('.').0
  for seat, edit client in clients {
    client.send("join {code} p{seat}\n")
    _ = read_after(edit client, "You are at table")
  }

  host.send("page\n{"{page_row()}\n".repeat(rows)}.\nstart 999\n")
  for edit client in clients { _ = read_after(edit client, "Joins to go") }

  // The players pool what they can see.
  var order: List<Text> = List.filled(strip_count, "")
  for letter in "ABCDEFGHIJKLMNOPQRST".chars {
    for edit client in clients {
      client.send("look {letter}\n")
      if read_after(edit client, "100 |").cut_text("ж").1 is some(rest) {
        order[rest[..2].to_int() else panic("no place in {rest}")] = "{letter}"
      }
    }
  }

  // These fill the match's memory of lays, and every join is made in each remembered layout.
  reversed = order.reversed().join(" ")
  clients[0].send("lay {order.join(" ")}\nlay {reversed}\n".repeat(max_undos))
  clients[0].send("say laid\n")
  _ = read_after(edit clients[0], "> laid")

  joins = if is_handed_in { strip_count / 2 } else { strip_count - 1 }
  for turn in 0..joins {
    pair = "{order[turn]} {order[turn + 1]}"
    clients[turn % players].send("tape {pair}\n")
    for edit client in clients { _ = read_after(edit client, "proposes") }
    for next in 1..=players / 2 { clients[(turn + next) % players].send("yes {pair}\n") }
    for edit client in clients { _ = read_after(edit client, "fits!") }
    _ = read_after(edit host, "fits!")
  }

  if is_handed_in {
    for undone in 1..=max_undos {
      clients[undone % players].send("undo\n")
      clients[undone % players].flush()
      loose = order[joins + 1..]
      piece = order[..joins + 1]
      earlier = if undone % 2 == 1 { piece + loose } else { loose.reversed() + piece }
      if read_after(edit host, "Layout: ") != earlier.join(" ") { panic("the wrong order is back") }
    }

    clients[joins % players].send("lay {order.join(" ")}\nsubmit\n")
    for edit client in clients { _ = read_after(edit client, "`yes submit 1`") }
    for next in 1..=players / 2 { clients[(joins + next) % players].send("yes submit 1\n") }
    for edit client in clients { _ = read_after(edit client, "is carried") }
  }

  _ = read_after(edit host, "The page is restored")
  if read_after(edit host, "100 ") != "|{page_row()}|" { panic("the wrong page was restored") }
  true
}
