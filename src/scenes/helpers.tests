// What the scenes share: sending lines, setting up a match, and reading the answers.
import tasks
import server/scenarios { write_bytes }

// Sends a line on the named connection, which stays open, and returns all that has arrived since
// the last call.
pub fn send(who: Str, line: Str) -> Text { write_bytes(who, "{line}\n", 1s).bytes().utf8_lossy() }

pub fn receive(who: Str) -> Text { write_bytes(who, "", 1s).bytes().utf8_lossy() }

// Returns the word that follows `label`, without its punctuation.
pub fn word_after(text: Str, label: Str) -> Text {
  rest = text.cut_text(label).1 else panic("no `{label}` in: {text}")
  (rest.words().first() else panic("nothing after `{label}`")).trim_chars(ascii_set(".,`"))
}

// The host is hal, and the players take their seats in this order.
pub const players: List<Text> = ["ann", "bo", "cy", "di", "ed", "flo"]

// Each strip of this page is one character wide. Ann holds A and B, bo C and D, and cy E and F.
pub const six_strips: Str = "abcdef\nghijkl"

// Ann holds A to D of this page, if there are three players, bo E to H, and cy I to L.
pub const twelve_strips: Str = "abcdefghijkl\nmnopqrstuvwx"

// Sends a line, and returns the answer without what had arrived before.
pub fn answer_to(who: Str, line: Str) -> Text {
  _ = receive(who)
  send(who, line)
}

// Has each of these people send their line at the same time, and returns what they're told. The
// test is run again with the lines arriving in other orders.
pub fn send_at_once(lines: [(Text, Text)]) -> List<Text> {
  simulate(only: [], () => tasks.map(lines, ((who, line)) => send(who, line)))
}

// Drops what hal and this many players have been sent so far.
pub fn catch_up(player_count: Int = 3) {
  _ = receive("hal")
  for name in players[..player_count] { _ = receive(name) }
}

// A strip as its holder sees it.
pub type Strip { letter: Text, rows: List<Text> }

pub data Table {
  code: Text,
  rejoins: Map<Text, Text>,  // by name, the line with which that person can come back
  strips: List<Strip> = [],  // those that `start_match` dealt
}

// Returns the table's code.
pub fn open_table(host: Str) -> Text { word_after(send(host, "host {host}"), "hosting table ") }

// Seats players at hal's table, and leaves nobody anything to read.
pub fn gather(player_count: Int = 3) -> Table {
  hosting = send("hal", "host hal")
  code = word_after(hosting, "hosting table ")
  var rejoins = Map<Text, Text>()
  rejoins["hal"] = rejoin_line_in(hosting)
  for name in players[..player_count] {
    rejoins[name] = rejoin_line_in(send(name, "join {code} {name}"))
  }

  catch_up(player_count)
  Table { code, rejoins }
}

fn rejoin_line_in(told: Str) -> Text {
  (told.cut_text("come back with `").1 else panic("no key in: {told}")).cut('`').0
}

// Has hal supply a page and start a match on it, and returns what he's told.
pub fn deal(text: Str, turn_limit: Int? = none) -> Text {
  start = if turn_limit is some(limit) { "start {limit}" } else { "start" }
  answer_to("hal", "page\n{text}\n.\n{start}")
}

// Starts a match at a new table, and leaves nobody anything to read.
pub fn start_match(
  text: Str = six_strips,
  player_count: Int = 3,
  turn_limit: Int? = none,
) -> Table {
  table = gather(player_count)
  letters = layout_in(deal(text, turn_limit)).words().map(letter => copy letter)
  strips = List.filled_by(letters.size, at => {
    holder = players[at * player_count / letters.size]
    Strip { letter: letters[at], rows: rows_seen(holder, letters[at]) }
  })

  Table { ..table, strips }
}

// Returns the letters of the strips that spell this in one row, as in "C A F". Each has to be one
// character wide.
pub fn Table.letters(self, spelling: Str, row: Int = 0) -> Text {
  var letters = List<Text>()
  for c in spelling.chars {
    found = @strips.first_where(
      strip => strip.rows[row].starts_with("{c}") and not letters.has(strip.letter)
    ) else panic("no strip is left for {c}")
    letters.push(found.letter)
  }

  letters.join(" ")
}

// Plays the turn with this number, on which one of three players makes a proposal and the next
// seconds it. A `submit` has to be the match's first.
pub fn carry(turn: Int, proposal: Str) {
  name = if proposal == "submit" { "submit 1" } else { proposal.trim_prefix("tape ") }
  _ = send(players[turn % 3], proposal)
  _ = send(players[(turn + 1) % 3], "yes {name}")
}

// The rows of a strip, as this viewer sees them.
pub fn rows_seen(who: Str, strip: Str) -> List<Text> {
  rows = answer_to(who, "look {strip}").lines()
  rows[1..].map(row => copy (row.split('|').get(1) else panic("not a row: {row}")))
}

// The letters on the last `Layout:` line.
pub fn layout_in(told: Str) -> Text {
  told.lines().filter_map(line => line.strip_prefix("Layout: ")).last()
    else panic("no layout in: {told}")
}

// The layout that someone is given for this line.
pub fn layout_after(who: Str, line: Str) -> Text { layout_in(answer_to(who, line)) }

pub fn current_layout() -> Text { layout_after("hal", "look") }

// The last line of the host's board, or the refusal if the match is over.
pub fn waiting_for() -> Text {
  answer_to("hal", "look").lines().last() else panic("there's an answer")
}

// What the host is told from a match's verdict on, without the line about playing again.
pub fn ending_from(verdict: Str) -> Text {
  told = receive("hal")
  rest = told.cut_text("* {verdict}, ").1 else panic("no `{verdict}` in: {told}")
  rest.cut_text("\n* To play again").0
}

// The characters of `secret_page` that are in this text.
pub fn secrets_in(text: Str) -> Text {
  text.char_list().filter(c => c is 'α'..='ω').map(c => "{c}").join("")
}
