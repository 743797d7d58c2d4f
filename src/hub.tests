import random
import sim
import tasks
import ./ballot { Motion }
import ./refusal { Refusal }
import ./samples { letter, page_of }

// Takes all that's waiting for a client.
fn Hub.take_all(edit self, client: ClientId) -> Output {
  var text = ""
  loop {
    output = @take_output(client)
    text.add(output.text)
    if output.next is not :more { return Output { text, next: output.next } }
  }
}

// Runs a command, and returns all that its sender has been told since the last.
fn Hub.send(edit self, client: ClientId, request: Command) -> Text {
  var tx = Tx.for_test()
  @run(edit tx, client, request)
  @take_all(client).text
}

// `clients` has the host and then the players, and `key` is the host's.
type Gathering { code: Text, key: Text, clients: List<ClientId> }

// Seats a host and three players at a new table.
fn Hub.gather(edit self) -> Gathering {
  clients = List.filled_by(4, _ => @connect())
  (code, key) = place_in(@send(clients[0], :host("hal"))) else panic("the host is given a key")
  for at in 1..4 { _ = @send(clients[at], :join(code, "p{at}")) }
  Gathering { code, key, clients }
}

// The code and the key that someone has just been given, if any.
fn place_in(told: Str) -> (Text, Text)? {
  [code, key] = (try told.cut_text("`rejoin ").1).cut('`').0.words().list() else return none
  (code, key)
}

fn Hub.start_match(edit self, text: Str) -> Gathering {
  table = @gather()
  _ = @send(table.clients[0], :at_table(:supply(page_of(text))))
  _ = @send(table.clients[0], :at_table(:start(none)))
  table
}

// Starts a match, which the host and this many of its three players then leave. Returns the command
// with which the host can come back.
fn Hub.start_and_leave(edit self, leavers: Int) -> Command {
  table = @start_match(letter)
  var tx = Tx.for_test()
  for client in table.clients[..leavers + 1] { @disconnect(edit tx, client) }
  _ = tasks.sleep(1s)
  :rejoin(table.code, table.key)
}

test "a full server refuses another table, until one is free" {
  var hub = Hub {}, tx = Tx.for_test()
  for _ in 0..1000 { hub.run(edit tx, hub.connect(), :host("hal")) }
  late = hub.connect()
  expect hub.run(edit tx, late, :host("hope")) fails Refusal { .. }
  for _ in 0..2 { hub.disconnect(edit tx, ClientId(1)) }  // Its cleanup may run twice.
  hub.run(edit tx, late, :host("hope"))
  expect hub.is_at_table(late)
}

test "a full server clears only the match that was abandoned longest ago, and none that's in use" {
  var hub = Hub {}, tx = Tx.for_test()
  in_use = hub.start_and_leave(2)
  resumed = hub.start_and_leave(3)
  left_twice = hub.start_and_leave(3)
  oldest = hub.start_and_leave(3)
  newer = hub.start_and_leave(3)
  _ = hub.send(hub.connect(), resumed)
  visitor = hub.connect()
  _ = hub.send(visitor, left_twice)
  hub.disconnect(edit tx, visitor)
  for _ in 5..1000 { _ = hub.send(hub.connect(), :host("hal")) }
  expect hub.rooms.size() == 1000

  expect hub.send(hub.connect(), :host("hope")).starts_with("You are hosting")
  expect hub.send(hub.connect(), oldest) == "! No place is being kept for that code and key.\n"
  for kept in [in_use, resumed, left_twice, newer] {
    expect hub.send(hub.connect(), kept).contains("Joins to go")
  }

  expect hub.send(hub.connect(), :host("hugh")) fails Refusal {
    reason: "There's no room for another table. Try later.",
  }
}

// Near its memory limit, the runtime panics in any change that removes nothing. A test has no such
// limit, so this clock, which each sweep reads, panics in its place until `recovers_at`.
shared type PanickingClock { recovers_at: MonotonicTime }

PanickingClock is Clock {
  forward now, monotonic_micros

  fn monotonic(self) -> MonotonicTime {
    if Clock.monotonic() < @recovers_at { panic("the shared state can't grow") }
    Clock.monotonic()
  }
}

test "a sweep that's stopped for lack of memory doesn't end the server, and is tried again" {
  var hub = Hub {}
  _ = hub.start_and_leave(3)
  sim.allow_panics(3)
  with Shared = shared_state.new(hub, Hub.visit_tables) {
    _ = tasks.within(62m, () => {
      with Clock = PanickingClock { recovers_at: Clock.monotonic() + 200s } {
        keep_clearing_abandoned()
      }
    })

    expect sim.panic_count() == 3
    expect shared_state.read(Shared, state => state.rooms.is_empty())
  }
}

test "a client is sent all that it's told, in order, until it falls 512 KiB behind" (
  sizes: List<u16>,
) {
  var hub = Hub {}, tx = Tx.for_test(), expected = ""
  client = hub.connect()
  for at, size in sizes + List.filled(9, 65_535) {
    line = "{at % 10}".repeat(size)
    hub.tell(edit tx, client, line)
    if expected.size + line.size > 512 << 10 { break }
    expected.add("{line}\n")
  }

  hub.tell(edit tx, client, "one more")
  expect hub.take_all(client)
    == Output { text: "{expected}! You fell too far behind.\n", next: :close }
}

// A page of 100 rows in which every column has a character this long, as far as its size allows.
fn page_with(character: Str) -> Text {
  var rows: List<Text> = List.filled(100, "x"), size = 200
  for column in 0..80 {
    row = " ".repeat(column) + character
    size += row.size
    if size <= 32 << 10 { rows[column] = row }
  }

  rows.join("\n")
}

test "whatever page is accepted, those who keep reading see the match through to its end" {
  // Each of these grows into one long character.
  (first, more) =
    each(("\u{1100}", "\u{1100}"), ("क", "\u{094d}क"), ("क", "\u{093e}"), ("e", "\u{301}"))
  length = each(0, 3, 7, 15, 60, 600)
  sheet = page_of(page_with(first + more.repeat(length))) catch Refusal(_) {
    expect length > 3
    return
  }

  var hub = Hub {}, tx = Tx.for_test()
  Gathering { code, clients, .. } = hub.gather()
  steps: List<(Int, command.TableCommand)> = [
    (0, :supply(sheet)),
    (0, :start(none)),
    (1, :play(:propose(:submit))),
    (1, :play(:pass)),
    (2, :play(:propose(:resign))),
    (3, :play(:vote(true, :resign))),
  ]
  for (sender, request) in steps {
    hub.run(edit tx, clients[sender], :at_table(request))
    for client in clients { expect hub.take_all(client).next is :listen }
  }

  expect not hub.rooms.at(code).is_in_match()
}

test "the widest strips don't put anyone too far behind, even when one line draws them twice" {
  // The first row's characters are eight columns wide. The other rows differ from strip to strip,
  // so that the layout is wrong, and the ending has the original too.
  row = List.filled_by(20, place => "𝐱𝐱{place.zero_pad(2)}").join("")
  text = "\u{1100}\u{1100}\u{1100}가".repeat(80) + "\n{row}".repeat(99)
  var hub = Hub {}, tx = Tx.for_test()
  clients = hub.start_match(text).clients
  for turn in 0..20 {
    hub.run(edit tx, clients[turn % 3 + 1], :at_table(:play(:read_out(turn % 3 * 7 + turn / 3, 0))))
  }

  // A player who is left alone carries a proposal by making it.
  for client in clients[1..3] { hub.disconnect(edit tx, client) }
  _ = hub.take_all(clients[0])
  hub.run(edit tx, clients[3], :at_table(:play(:propose(:submit))))
  told = hub.take_all(clients[0])
  expect told.next is :listen and told.text.contains("░".repeat(640))
  expect told.text.contains("The original")
}

// The proposal that a prompt says how to vote on.
fn motion_in(told: Str) -> Motion? {
  name = (try told.cut_text("`yes ").1).cut('`').0
  some(:at_table(:play(:vote(_, motion)))) = command.parse("yes {name}") else panic("it's a vote")
  motion
}

// `places` has the code and the key of each place that has been given out, and `proposed` is the
// last proposal at any table.
fn random_request(places: [(Text, Text)], proposed: Motion?, edit rng: random.Rng) -> Command {
  (code, key) = rng.choice(places.last_items(6)) else return :host("hal")
  match rng.below(24) {
    0 => :host("hal")
    1..=6 => :join(code, "p{rng.below(20)}")
    7..=9 => :rejoin(code, key)
    10..=12 => :at_table(:supply(page_of("abab")))
    13..=15 => :at_table(:start(none))
    16 => :at_table(:play(:propose(if rng.chance(0.5) { :resign } else { :submit })))
    17..=19 => :at_table(:play(:propose(:tape(rng.below(4), rng.below(4)))))
    else => :at_table(:play(:vote(rng.chance(0.7), proposed)))
  }
}

test "however people come and go, each has one place at most, and nothing is left behind" (
  seed: Int,
) {
  var rng = random.new(seed), hub = Hub {}, tx = Tx.for_test(), places = List<(Text, Text)>()
  var clients = List.filled_by(7, _ => hub.connect()), proposed: Motion? = none
  for _ in 0..300 {
    at = rng.below(clients.size)
    if hub.take_all(clients[at]).next is :close or rng.chance(0.05) {
      hub.disconnect(edit tx, clients[at])
      clients[at] = hub.connect()
    } else {
      var draft = copy hub  // As in the server, a refusal drops the draft.
      request = random_request(places, proposed, edit rng)
      told = draft.send(clients[at], request) catch Refusal(_) { continue }
      hub = draft
      if request is :at_table(:play(:propose(_))) { proposed = motion_in(told) }
      if place_in(told) is some((code, key)) {
        expect key.size == 32 and places.all(place => place.1 != key)
        places.push((code, key))
      }
    }

    for client in clients {
      expect hub.rooms.keys_where((_, table) => table.clients().has(client))
        == if hub.clients.at(client).room_code is some(code) { [code] } else { [] }
    }

    expect not hub.rooms.any((code, table) => table.is_empty() != hub.abandoned_at.has(code))
  }

  for client in clients { hub.disconnect(edit tx, client) }
  _ = tasks.sleep(1h)
  hub.clear_expired()
  expect hub.clients.is_empty() and hub.rooms.is_empty() and hub.abandoned_at.is_empty()
  expect not places.is_empty()
}

test "a connection only ever holds a little of its backlog" (sizes: List<u8>) {
  var hub = Hub {}, tx = Tx.for_test()
  client = hub.connect()
  for size in sizes + List.filled(100, 255) {
    hub.tell(edit tx, client, "x".repeat(16 * Int(size)))
  }

  for _ in 0..50 { expect 0 < hub.take_output(client).text.size <= 16 << 10 }
}
