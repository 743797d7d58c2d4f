// These tests run the real main on a simulated network and clock.
import fake_net { Network }
import net
import random
import runtime
import tasks
import server/scenarios { checkpoint, close, send_sigterm, wait, write_bytes }
import ./command
import ./samples { secret_page }

fn with_server(scenario: fn()) {
  scenarios.run(main, settings: ["--listen", "127.0.0.1:8090"], scenario)
}

// Sends a line on the named connection, which stays open, and returns all that has arrived since
// the last call.
fn send(who: Str, line: Str) -> Text { write_bytes(who, "{line}\n", 1s).bytes().utf8_lossy() }

fn receive(who: Str) -> Text { write_bytes(who, "", 1s).bytes().utf8_lossy() }

// Returns the word that follows `label`, without its punctuation.
fn word_after(text: Str, label: Str) -> Text {
  rest = text.cut_text(label).1 else panic("no `{label}` in: {text}")
  (rest.words().first() else panic("nothing after `{label}`")).trim_chars(ascii_set(".,`"))
}

// The host is hal, and the players take their seats in this order.
const players: List<Text> = ["ann", "bo", "cy", "di", "ed", "flo"]

// Each strip of this page is one character wide. Ann holds A and B, bo C and D, and cy E and F.
const six_strips: Str = "abcdef\nghijkl"

// Ann holds A to D of this page, if there are three players, bo E to H, and cy I to L.
const twelve_strips: Str = "abcdefghijkl\nmnopqrstuvwx"

// Sends a line, and returns the answer without what had arrived before.
fn answer_to(who: Str, line: Str) -> Text {
  _ = receive(who)
  send(who, line)
}

// Has each of these people send their line at the same time, and returns what they're told. The
// test is run again with the lines arriving in other orders.
fn send_at_once(lines: [(Text, Text)]) -> List<Text> {
  simulate(only: [], () => tasks.map(lines, ((who, line)) => send(who, line)))
}

// Drops what hal and this many players have been sent so far.
fn catch_up(player_count: Int = 3) {
  _ = receive("hal")
  for name in players[..player_count] { _ = receive(name) }
}

// A strip as its holder sees it.
type Strip { letter: Text, rows: List<Text> }

data Table {
  code: Text,
  rejoins: Map<Text, Text>,  // by name, the line with which that person can come back
  strips: List<Strip> = [],  // those that `start_match` dealt
}

// Returns the table's code.
fn open_table(host: Str) -> Text { word_after(send(host, "host {host}"), "hosting table ") }

// Seats players at hal's table, and leaves nobody anything to read.
fn gather(player_count: Int = 3) -> Table {
  hosting = send("hal", "host hal")
  code = word_after(hosting, "hosting table ")
  var rejoins = Map<Text, Text>()
  rejoins["hal"] = rejoin_line_in(hosting)
  for name in players[..player_count] {
    rejoins[name] = rejoin_line_in(send(name, "join {code} {name}"))
  }

  catch_up(player_count)
  Table { code, rejoins }
}

fn rejoin_line_in(told: Str) -> Text {
  (told.cut_text("come back with `").1 else panic("no key in: {told}")).cut('`').0
}

// Has hal supply a page and start a match on it, and returns what he's told.
fn deal(text: Str, turn_limit: Int? = none) -> Text {
  start = if turn_limit is some(limit) { "start {limit}" } else { "start" }
  answer_to("hal", "page\n{text}\n.\n{start}")
}

// Starts a match at a new table, and leaves nobody anything to read.
fn start_match(text: Str = six_strips, player_count: Int = 3, turn_limit: Int? = none) -> Table {
  table = gather(player_count)
  letters = layout_in(deal(text, turn_limit)).words().map(letter => copy letter)
  strips = List.filled_by(letters.size, at => {
    holder = players[at * player_count / letters.size]
    Strip { letter: letters[at], rows: rows_seen(holder, letters[at]) }
  })

  Table { ..table, strips }
}

// Returns the letters of the strips that spell this in one row, as in "C A F". Each has to be one
// character wide.
fn Table.letters(self, spelling: Str, row: Int = 0) -> Text {
  var letters = List<Text>()
  for c in spelling.chars {
    found = @strips.first_where(
      strip => strip.rows[row].starts_with("{c}") and not letters.has(strip.letter)
    ) else panic("no strip is left for {c}")
    letters.push(found.letter)
  }

  letters.join(" ")
}

// Plays the turn with this number, on which one of three players makes a proposal and the next
// seconds it. A `submit` has to be the match's first.
fn carry(turn: Int, proposal: Str) {
  name = if proposal == "submit" { "submit 1" } else { proposal.trim_prefix("tape ") }
  _ = send(players[turn % 3], proposal)
  _ = send(players[(turn + 1) % 3], "yes {name}")
}

// The rows of a strip, as this viewer sees them.
fn rows_seen(who: Str, strip: Str) -> List<Text> {
  rows = answer_to(who, "look {strip}").lines()
  rows[1..].map(row => copy (row.split('|').get(1) else panic("not a row: {row}")))
}

// The letters on the last `Layout:` line.
fn layout_in(told: Str) -> Text {
  told.lines().filter_map(line => line.strip_prefix("Layout: ")).last()
    else panic("no layout in: {told}")
}

// The layout that someone is given for this line.
fn layout_after(who: Str, line: Str) -> Text { layout_in(answer_to(who, line)) }

fn current_layout() -> Text { layout_after("hal", "look") }

// The last line of the host's board, or the refusal if the match is over.
fn waiting_for() -> Text {
  answer_to("hal", "look").lines().last() else panic("there's an answer")
}

// What the host is told from a match's verdict on, without the line about playing again.
fn ending_from(verdict: Str) -> Text {
  told = receive("hal")
  rest = told.cut_text("* {verdict}, ").1 else panic("no `{verdict}` in: {told}")
  rest.cut_text("\n* To play again").0
}

// The characters of `secret_page` that are in this text.
fn secrets_in(text: Str) -> Text {
  text.char_list().filter(c => c is 'α'..='ω').map(c => "{c}").join("")
}

test "each host gets a table of their own, and only one" with scenarios {
  with_server(() => {
    expect receive("hal").starts_with("Strips of a Letter.")
    expect open_table("hal") != open_table("hope")
    expect send("hal", "host hal") == "! You are already at a table.\n"
  })
}

test "a mistake is explained, and the connection stays open until `quit`" with scenarios {
  with_server(() => {
    _ = receive("ann")
    expect send("ann", "dance") == "! That isn't a command. Type `help` for the list.\n"
    expect send("ann", "x".repeat(5000)) == "! A line can have at most 4096 bytes.\n"
    expect send("ann", "help\r").contains("host NAME")

    reply = write_bytes("ann", "quit\nhelp\n", 1s)
    expect reply.bytes() == "Goodbye.\n"
    expect reply.is_closed()
  })
}

test "only a silent client who isn't at a table is dropped" with scenarios {
  with_server(() => {
    _ = open_table("hal")
    _ = receive("ann")
    wait(11m)
    expect receive("ann") == "! You were silent for too long.\n"
    expect send("hal", "quit") == "Goodbye.\n"
  })
}

test "a shutdown tells the clients, and doesn't wait for them" with scenarios {
  with_server(() => {
    _ = open_table("hal")
    since = checkpoint()
    send_sigterm()
    expect receive("hal") == "! The server is shutting down.\n"
    expect since.exit_codes() == [0]
  })
}

test "players join by the code, and only their own table hears them" with scenarios {
  with_server(() => {
    code = open_table("hal")
    _ = open_table("hope")
    expect send("ann", "say hello").ends_with("! Host or join a table first.\n")
    seated = send("ann", "join {code} ann")
    expect seated.lines()[0] == "You are at table {code}. Host: hal. Players: ann."
    expect send("bo", "join {code} ANN").ends_with("! Someone at that table has that name.\n")
    expect send("ann", "say hello") == "<ann> hello\n"
    expect receive("hal") == "* ann joins.\n<ann> hello\n"
    expect receive("hope") == "" and receive("bo") == ""

    close("ann")
    expect receive("hal") == "* ann has left.\n"
    expect send("hal", "who") == "Host: hal. Players: none yet.\n"
  })
}

test "an empty table is cleared away, and a wrong code closes the connection" with scenarios {
  with_server(() => {
    code = open_table("hal")
    _ = send("hal", "quit")
    close("hal")
    _ = receive("ann")
    reply = write_bytes("ann", "join {code} ann\n", 1s)
    expect reply.bytes() == "! No table has that code.\n"
    expect reply.is_closed()
  })
}

test "of eight who join at once, six get a seat" with scenarios {
  with_server(() => {
    code = open_table("hal")
    replies = send_at_once(List.filled_by(8, i => ("p{i}", "join {code} p{i}")))
    expect replies.count(reply => reply.contains("You are at table")) == 6
    expect replies.count(reply => reply.contains("already has 6 players")) == 2
  })
}

test "only the host supplies the page, and nobody is shown it" with scenarios {
  with_server(() => {
    code = open_table("hal")
    _ = send("ann", "join {code} ann")
    expect send("ann", "page") == "! Only the host can do that.\n"
    _ = send("hal", "page\nsay the secret\n. \nquit\n.")
    expect receive("ann") == "* hal has supplied a page (3 rows, 14 wide).\n"
  })
}

test "the rest of a faulty page isn't taken for commands" with scenarios {
  with_server(() => {
    _ = open_table("hal")
    _ = send("hal", "page")
    expect send("hal", "{"x".repeat(5000)}\nsay the secret") == ""
    expect send("hal", ".") == "! A line can have at most 4096 bytes.\n"
    expect send("hal", "say hello") == "<hal> hello\n"
  })
}

test "a match needs its host, three players and a page with a strip for each" with scenarios {
  with_server(() => {
    code = gather().code
    expect send("ann", "start") == "! Only the host can do that.\n"
    expect send("ann", "look") == "! No match is on.\n"
    expect send("hal", "start") == "! Supply a page first, with `page`.\n"
    expect send("hal", "page\nab\n.\nstart").ends_with("too narrow for a strip each.\n")
    _ = send("hal", "page\nabc\n.")
    close("cy")
    expect send("hal", "start").ends_with("! A match needs at least 3 players.\n")
    _ = send("cy", "join {code} cy")
    expect send("hal", "start").contains("* The page is shredded")
    expect send("hal", "start") == "! That table is in the middle of a match.\n"
    expect send("di", "join {code} di").ends_with("! That table is in the middle of a match.\n")
  })
}

test "each character is shown to exactly one player, and none to the host" with scenarios {
  with_server(() => {
    _ = gather()
    expect secrets_in(send("hal", "page\n{secret_page}\n.\nstart\nlook A B C D E F")) == ""
    seen = players[..3].map(name => secrets_in(receive(name)))
    expect seen.join("").char_list().sorted() == secrets_in(secret_page).char_list()
    expect secrets_in(send("ann", "look A B C D E F")) == seen[0]
    expect send("ann", "look G") == "! There's no such strip.\n"
    expect send("ann", "look A A") == "! A strip can't be in two places.\n"
  })
}

test "a row that's read out is heard by all, and stays on their boards" with scenarios {
  with_server(() => {
    _ = start_match(secret_page)
    row = secrets_in(send("ann", "look A")).char_list()[1]
    expect send("bo", "read C 1") == "! It isn't your turn.\n"
    expect send("hal", "read A 1") == "! The host knows the page, and so only watches.\n"
    expect send("ann", "read A 2") == "* ann reads A, row 2: |{row}|\n* It's bo's turn.\n"
    expect receive("bo").starts_with("* ann reads A, row 2: |{row}|\n* Your turn")
    expect secrets_in(send("bo", "look A B")) == "{row}"
    expect secrets_in(answer_to("hal", "look")) == "{row}"

    expect send("cy", "skip").ends_with("! Only the host can do that.\n")
    expect send("hal", "skip").ends_with("* bo passes.\n* It's cy's turn.\n")
  })
}

test "an answer is read out after the row that it continues" with scenarios {
  with_server(() => {
    _ = start_match(secret_page)
    answer = secrets_in(send("cy", "look E")).char_list()[0]
    row = secrets_in(send("ann", "read A 1"))
    expect send("bo", "ask A 1")
      .contains("* bo asks who can continue A, row 1: |{row}|  (`offer STRIP 1`)\n")
    catch_up()
    _ = send("cy", "offer E 1")
    expect receive("ann") == "* cy offers E, making A E, row 1: |{row}{answer}|\n"
  })
}

test "a proposal shows nothing new, and nor does a wrong join, but a correct one is public"
    with scenarios {
  with_server(() => {
    table = start_match(secret_page)
    (right, wrong) = (table.letters("αβ"), table.letters("βα"))
    _ = send("ann", "tape {wrong}")
    expect receive("bo").ends_with("Type `yes {wrong}` or `no {wrong}`.\n")
    expect send("bo", "yes {wrong}").contains("* {wrong} doesn't fit. Tape left: 2.\n")
    _ = send("bo", "tape {right}")
    expect secrets_in(receive("hal")) == ""

    _ = send("cy", "yes {right}")
    expect receive("hal").contains("fits!\n     {right.replace(" ", "")}\n  1 |αβ|\n  2 |ηθ|\n")
    board = send("hal", "look")
    expect secrets_in(board) == "αβηθ"
    expect board.contains("Joins to go: 4. Tape left: 2. Didn't fit: {wrong}.\n")
  })
}

test "two votes at once use one length of tape" with scenarios {
  with_server(() => {
    table = start_match(secret_page)
    wrong = table.letters("βα")
    _ = send("ann", "tape {wrong}")
    replies = send_at_once([("bo", "yes {wrong}"), ("cy", "yes {wrong}")])
    expect (replies.join("") + receive("bo") + receive("cy")).count("nothing to vote on") == 1
    expect receive("hal").count("doesn't fit") == 1
    expect send("hal", "look").contains("Tape left: 2.")
  })
}

test "the last join restores the page, and the table can play again" with scenarios {
  with_server(() => {
    table = start_match(secret_page)
    for turn, pair in ["αβ", "βγ", "γδ", "δε", "εζ"] { carry(turn, "tape {table.letters(pair)}") }
    told = receive("cy") + receive("ann")
    expect told.contains("* The page is restored, after 5 turns. Joins made: 5 of 5. Tape left: 3.")
    expect told.contains("  1 |αβγδεζ|\n  2 |ηθικλμ|\n* To play again")
    expect send("ann", "pass") == "! No match is on.\n"

    _ = deal("Dear Mara")
    expect answer_to("ann", "look").contains("Joins to go: 8. Tape left: 3.\n* Your turn")
  })
}

test "a match that's lost or given up ends with the attempt beside the original" with scenarios {
  with_server(() => {
    table = start_match(secret_page)
    carry(0, "tape {table.letters("αβ")}")
    shown = current_layout()
    verdict = each("The tape has run out, after 4", "The team gives up, after 2")
    if verdict.contains("tape") {
      for at, pair in ["ζγ", "ζδ", "ζε"] { carry(at + 1, "tape {table.letters(pair)}") }
    } else {
      carry(1, "resign")
    }

    ending = receive("hal").cut_text(verdict).1 else panic("the match isn't over")
    lines = ending.lines()
    expect lines[0].contains("Joins made: 1 of 5.")
    expect lines[1] == "     Your attempt   The original"
    expect lines[2].trim() == shown.replace(" ", "")
    expect lines[3].cut_text("| |").0.contains("αβ") and lines[3].ends_with("| |αβγδεζ      |")
    expect secrets_in(lines[3]).char_count() == 12
  })
}

test "a player who drops out is skipped, and comes back to the same strips" with scenarios {
  with_server(() => {
    rejoin = start_match(secret_page).rejoins["ann"]
    hand = secrets_in(send("ann", "look"))
    close("ann")
    expect receive("cy")
      == "* ann has left.\n* ann is away, and misses a turn.\n* It's bo's turn.\n"
    expect send("cy", "who") == "Host: hal. Players: ann (away), bo, cy.\n"

    guess = write_bytes("eve", "{rejoin[..rejoin.size - 1]}x\n", 1s)
    expect guess.bytes().ends_with("! No place is being kept for that code and key.\n")
    expect guess.is_closed()
    expect secrets_in(send("ann", rejoin)) == hand
    expect receive("cy") == "* ann is back.\n"
  })
}

test "of several connections with one key, exactly one keeps the seat" with scenarios {
  with_server(() => {
    rejoin = start_match(secret_page).rejoins["ann"]
    _ = send_at_once([("ann0", rejoin), ("ann1", rejoin)])
    expect receive("ann") == "! You have rejoined from somewhere else.\n"
    expect ["ann0", "ann1"].count(name => send(name, "look").contains("Your strips")) == 1
    expect send("cy", "who").ends_with("Players: ann, bo, cy.\n")
  })
}

test "the host can come back too" with scenarios {
  with_server(() => {
    table = gather()
    close("hal")
    _ = send("hal", table.rejoins["hal"])
    _ = deal(secret_page)
    expect send("hal", "look").ends_with("* It's ann's turn.\n")
  })
}

test "a match that everyone has left is kept for an hour" with scenarios {
  with_server(() => {
    rejoin = start_match(secret_page).rejoins["ann"]
    for name in players[..3] { close(name) }
    close("hal")
    wait(59m)
    expect send("ann", rejoin).contains("Your strips")
    wait(2h)
    expect send("ann", "look").contains("* Your turn")
    close("ann")
    wait(62m)
    expect send("ann", rejoin).ends_with("! No place is being kept for that code and key.\n")
  })
}

test "a flood is slowed down, and none of it is lost" with scenarios {
  with_server(() => {
    _ = gather()
    _ = write_bytes("ann", "say hi\n".repeat(300), 1s)
    early = receive("bo").count("<ann> hi\n")
    expect 100 <= early < 150
    wait(20s)
    expect early + receive("bo").count("<ann> hi\n") == 300
  })
}

test "a player who stops reading is dropped, and doesn't hold up the rest" with scenarios {
  with_server(() => {
    code = open_table("hal")
    _ = send("ann", "join {code} ann")
    for _ in 0..200 {
      expect send("hal", "say {"x".repeat(4000)}").contains("<hal> x")
    }

    wait(2m)
    expect send("hal", "who").ends_with("Players: none yet.\n")
  })
}

test "a player who is partway through an overlong line is still told what happens" with scenarios {
  with_server(() => {
    _ = start_match(secret_page)
    _ = write_bytes("bo", "x".repeat(5000), 1s)
    _ = send("ann", "pass")
    expect receive("bo").contains("* Your turn")
  })
}

test "whatever someone has half sent, they hear the table, and a rejoin closes that connection"
    with scenarios {
  with_server(() => {
    who = each("ann", "hal")
    rejoin = start_match(secret_page).rejoins[who]
    before = each("", "page\n", "page\n{"x".repeat(5000)}\n")
    _ = write_bytes(who, before + "x".repeat(each(1, 4096, 4097, 4098, 40_000)), 1s)
    _ = send("bo", "say hello")
    expect receive(who).ends_with("<bo> hello\n")

    _ = send("{who}2", rejoin)
    last = write_bytes(who, "", 1s)
    expect last.bytes() == "! You have rejoined from somewhere else.\n" and last.is_closed()
  })
}

test "no part of an overlong line is taken for a command, however it arrives" with scenarios {
  with_server(() => {
    _ = gather()
    _ = write_bytes("ann", " ".repeat(each(4096, 4097, 4098, 40_000)), 1s)
    _ = send("bo", "say hello")
    _ = write_bytes("ann", "say the ", 1s)
    expect send("ann", "tail\nsay next").ends_with("at most 4096 bytes.\n<ann> next\n")
    expect receive("cy") == "<bo> hello\n<ann> next\n"
  })
}

test "while memory is short, nothing that anyone sends adds to a backlog" with scenarios {
  with_server(() => {
    is_in_match = each(true, false)
    table = if is_in_match { start_match() } else { gather() }
    for _ in 0..25 {
      _ = send("hal", "say {"x".repeat(4000)}")
      for name in ["ann", "cy"] { _ = receive(name) }
    }

    for name in ["di", "ann2"] { _ = receive(name) }
    runtime.simulate_memory_shortage(true)
    (who, line) = each(
      ("cy", "say hello"),
      ("ann", "pass"),
      ("ann", "tape A B"),
      ("hal", "skip"),
      ("di", "join {table.code} di"),
      ("ann2", table.rejoins["ann"]),
    )
    _ = send(who, line)
    expect receive("bo").ends_with("xxx\n")

    // Once bo has caught up, the table goes on, though memory is still short.
    expect send("bo", "say hello") == "<bo> hello\n"
    if is_in_match { expect send("ann", "pass").contains("* ann passes.") }
  })
}

test "a page with very wide characters doesn't get its players cut off" with scenarios {
  with_server(() => {
    _ = gather()

    // However many of these Korean consonants are in a row, they count as one character.
    wide = List.filled_by(8, row => " ".repeat(4 * row) + "\u{1100}".repeat(1300))
    _ = deal("{wide.join("\n")}{"\nx".repeat(92)}")
    for name in players[..3] { expect not receive(name).contains("too far behind") }
  })
}

test "a yes to a join that's been withdrawn doesn't give up the match" with scenarios {
  with_server(() => {
    _ = start_match(twelve_strips)
    _ = send("ann", "tape A B\npass")
    _ = send("bo", "resign")
    _ = send("cy", each("yes", "yes A B"))
    expect waiting_for().starts_with("* The players are voting on giving up")
  })
}

test "a slow yes is refused, and told how to vote on the next proposal" with scenarios {
  with_server(() => {
    _ = start_match(twelve_strips)
    _ = send("ann", "tape A B")
    expect send("bo", "yes a b").contains("* bo votes yes.\n* A B ")
    expect send("bo", "resign").ends_with("with `yes resign` or `no resign`.\n")
    for slow in ["yes A B", "yes"] {
      expect answer_to("cy", slow)
        == "! A vote has to name the open proposal. Type `yes resign` or `no resign`.\n"
    }

    expect send("cy", "look").ends_with("giving up? Type `yes resign` or `no resign`.\n")
    expect send("cy", "yes resign").contains("* The team gives up")
  })
}

test "nobody else hears of a vote that names something else" with scenarios {
  with_server(() => {
    _ = start_match(twelve_strips)
    _ = send("ann", "tape A E")
    catch_up()
    for line in ["yes E A", "no resign", "no"] {
      expect answer_to("bo", line)
        == "! A vote has to name the open proposal. Type `yes A E` or `no A E`.\n"
    }

    for name in ["hal", "ann", "cy"] { expect receive(name) == "" }
    _ = send("bo", "no A E")
    expect send("cy", "no A E").contains("* The proposal is voted down.")
    expect answer_to("hal", "look").ends_with("Tape left: 4.\n* It's bo's turn.\n")
  })
}

test "a match isn't given up because all but the proposer are cut off" with scenarios {
  with_server(() => {
    _ = start_match(twelve_strips, player_count: 6)
    _ = send("ann", "resign")
    for name in ["bo", "cy"] { _ = send(name, "no resign") }
    for name in players[1..] { close(name) }
    expect waiting_for() == "* It's ann's turn."
  })
}

test "a proposal is dropped once too few who could carry it are left" with scenarios {
  with_server(() => {
    _ = start_match(twelve_strips, player_count: 6)
    _ = send("ann", "resign")
    for name in ["bo", "cy"] {
      _ = send(name, "no resign")
      close(name)
    }

    expect waiting_for().starts_with("* The players are voting")
    close("di")
    expect receive("hal").starts_with("* di has left.\n* The proposal is voted down.\n")
    expect waiting_for() == "* It's ed's turn."
  })
}

test "a yes stays counted after its voter leaves" with scenarios {
  with_server(() => {
    _ = start_match(twelve_strips, player_count: 5)
    _ = send("ann", "resign")
    _ = send("bo", "yes resign")
    close("bo")
    expect waiting_for().starts_with("* The players are voting")
    expect send("cy", "yes resign").contains("* The team gives up")
  })
}

test "players who are away only become voters by coming back" with scenarios {
  with_server(() => {
    table = start_match(twelve_strips, player_count: 4)
    for name in ["cy", "di"] { close(name) }
    _ = send("ann", "resign")
    are_back = each(true, false)
    if are_back {
      for name in ["cy", "di"] {
        expect send(name, table.rejoins[name]).contains("Type `yes resign`")
      }
    }

    expect send("bo", "yes resign").contains("* The team gives up") == not are_back
    if are_back {
      expect send("cy", "yes resign").contains("* The team gives up")
    }
  })
}

test "a player who is left alone can still play on" with scenarios {
  with_server(() => {
    _ = start_match(twelve_strips)
    for name in ["bo", "cy"] { close(name) }
    expect send("ann", "resign").contains("* The team gives up")
  })
}

test "two yeses of six carry nothing, in whatever order the rest are cut off" with scenarios {
  with_server(() => {
    _ = start_match(twelve_strips, player_count: 6)
    _ = send("ann", "resign")
    _ = simulate(only: [], () => tasks.map_index(5, i => {
      if i == 0 { _ = send("bo", "yes resign") } else { close(players[i + 1]) }
    }))

    expect waiting_for() == "* It's bo's turn."
  })
}

// Row 1 of A is asked about, and then row 2 of E.
fn ask_twice() {
  for turn, line in ["read A 1", "read E 2", "ask A 1", "ask E 2"] {
    expect not answer_to(players[turn % 3], line).starts_with("!")
  }
}

test "a slow offer doesn't read out the next question's row" with scenarios {
  with_server(() => {
    _ = start_match(twelve_strips)
    ask_twice()
    for slow in ["offer I 1", "offer I"] {
      expect answer_to("cy", slow)
        == "! An offer has to name the open question's row. Type `offer STRIP 2`.\n"
    }

    expect rows_seen("hal", "I") == ["░", "░"]
    expect send("cy", "offer I 2").starts_with("* cy offers I, making E I, row 2: ")
    expect rows_seen("hal", "I") == ["░", rows_seen("cy", "I")[1]]
  })
}

test "a player who was cut off is told the open question, and so is anyone who looks"
    with scenarios {
  with_server(() => {
    table = start_match(twelve_strips)
    expect not answer_to("hal", "look").contains("continue")
    ask_twice()
    question = "who can continue E, row 2: |{rows_seen("bo", "E")[1]}|  (`offer STRIP 2`)\n"
    close("cy")
    expect send("cy", table.rejoins["cy"]).contains(question)
    expect answer_to("hal", "look").contains(question)
  })
}

test "names with vowel marks can share a table, but not twice" with scenarios {
  with_server(() => {
    code = open_table("hal")
    for at, name in ["राम", "தமிழ்", "น้ำ"] {
      expect answer_to("p{at}", "join {code} {name}").starts_with("You are at table")
    }

    expect answer_to("di", "join {code} राम") == "! Someone at that table has that name.\n"
    for name in ["\u{93e}म", "x{"\u{301}".repeat(5)}", "a\u{fe0f}"] {
      expect send("di", "join {code} {name}").starts_with("! A name is up to 20 letters or digits")
    }

    expect answer_to("hal", "who") == "Host: hal. Players: राम, தமிழ், น้ำ.\n"
    expect send("di", "host राम").starts_with("You are hosting")
  })
}

test "the layout starts in letter order, and `layout` draws it as `look` would" with scenarios {
  with_server(() => {
    _ = open_table("hope")
    expect send("hope", "layout") == "! No match is on.\n"
    table = start_match()
    expect current_layout() == "A B C D E F" and not send("hal", "look").contains("Turns left")
    carry(0, "tape {table.letters("ab")}")
    expect current_layout().contains(table.letters("ab"))
    for name in ["hal", "ann", "bo", "cy"] {
      expect answer_to(name, "layout") == answer_to(name, "look {current_layout()}")
    }
  })
}

test "any player can lay out strips, which costs nothing and shows no row" with scenarios {
  with_server(() => {
    table = start_match()
    told = "* cy lays out D A F.\nLayout: B C D A F E\n"
    expect send("cy", "lay d a f") == told
    for name in ["hal", "ann", "bo"] { expect receive(name) == told }
    expect waiting_for() == "* It's ann's turn."

    expect send("hal", "layout") == "     BCDAFE\n  1 |░░░░░░|\n  2 |░░░░░░|\n"
    (c, d) = (rows_seen("bo", "C"), rows_seen("bo", "D"))
    expect send("bo", "layout") == "     BCDAFE\n  1 |░{c[0]}{d[0]}░░░|\n  2 |░{c[1]}{d[1]}░░░|\n"

    for line in ["lay", "lay A"] {
      expect send("ann", line) == "! Name at least two strips, as in `lay C F A`.\n"
    }

    expect send("ann", "lay A A") == "! A strip can't be in two places.\n"
    expect send("ann", "lay A Z") == "! There's no such strip.\n"
    expect send("hal", "lay A B") == "! The host knows the page, and so only watches.\n"

    close("bo")
    expect layout_in(send("bo", table.rejoins["bo"])) == "B C D A F E"
  })
}

test "a taped piece is laid out as a whole, and can't be parted or reordered" with scenarios {
  with_server(() => {
    table = start_match()
    _ = send("ann", "lay {table.letters("fedcba")}")
    carry(0, "tape {table.letters("ab")}")
    expect current_layout() == table.letters("fedcab")

    expect answer_to("ann", "lay {table.letters("ba")}")
      == "! Strips that are taped together can't change their order.\n"
    expect send("ann", "lay {table.letters("afb")}")
      == "! Nothing can go between strips that are taped together.\n"
    expect layout_in(send("ann", "lay {table.letters("fb")}")) == table.letters("fabedc")
    expect layout_in(send("ann", "lay {table.letters("abc")}")) == table.letters("fabced")
  })
}

test "when players lay out strips at once, everyone hears the same orders" with scenarios {
  with_server(() => {
    _ = start_match()
    replies = send_at_once([("ann", "lay B A"), ("bo", "lay D C"), ("cy", "lay F E")])
    told = receive("hal")
    expect told.count("lays out") == 3 and layout_in(told) == "B A D C F E"
    for seat, reply in replies { expect reply + receive(players[seat]) == told }
  })
}

test "a team that gives up or hands in a wrong layout is shown it, and which pairs are wrong"
    with scenarios {
  with_server(() => {
    table = start_match()
    _ = send("bo", "lay {table.letters("defabc")}")
    is_handed_in = each(true, false)
    if is_handed_in {
      _ = send("ann", "submit")
      expect answer_to("cy", "lay {table.letters("abcdef")}")
        == "! The layout can't change while the team votes on handing it in.\n"
      _ = send("bo", "yes submit 1")
    } else {
      carry(0, "resign")
    }

    verdict = if is_handed_in { "The attempt is handed in" } else { "The team gives up" }
    expect ending_from(verdict) == """
      after 1 turn. Joins made: 0 of 5. Tape left: 3.
           Your attempt   The original
           {table.letters("defabc").replace(" ", "")}
        1 |defabc      | |abcdef      |
        2 |jklghi      | |ghijkl      |
      Pairs right: 4 of 5. Wrong: {table.letters("fa")}.
      """
  })
}

test "wrong joins move nothing, and running out of tape never restores the page" with scenarios {
  with_server(() => {
    table = start_match()
    _ = send("ann", "lay {table.letters("abcdef")}")
    for turn, pair in ["ba", "cb", "dc"] {
      expect current_layout() == table.letters("abcdef")
      carry(turn, "tape {table.letters(pair)}")
    }

    expect ending_from("The tape has run out") == """
      after 3 turns. Joins made: 0 of 5. Tape left: 0.
           Your attempt   The original
           {table.letters("abcdef").replace(" ", "")}
        1 |abcdef      | |abcdef      |
        2 |ghijkl      | |ghijkl      |
      Pairs right: 5 of 5.
      """
  })
}

test "handing in the right layout restores the page, in one turn and with no tape" with scenarios {
  with_server(() => {
    table = start_match()
    _ = send("bo", "lay {table.letters("abcdef")}")
    views = ["hal", "bo", "cy"].map(name => (name, answer_to(name, "layout")))
    _ = send("ann", "submit")
    for (name, view) in views {
      told = receive(name)
      expect told.starts_with("* ann proposes handing in the layout.\n{view}* ")
      expect told.ends_with("`yes submit 1` or `no submit 1`.\n")
    }

    _ = send("cy", "yes submit 1")
    expect ending_from("The page is restored") == """
      after 1 turn. Joins made: 0 of 5. Tape left: 3.
           {table.letters("abcdef").replace(" ", "")}
        1 |abcdef|
        2 |ghijkl|
      """
  })
}

test "a slow yes doesn't hand in a later layout, and each match counts from 1" with scenarios {
  with_server(() => {
    _ = start_match()
    _ = send("ann", "submit\npass")
    expect answer_to("cy", "submit") == "! It isn't your turn.\n"
    _ = send("bo", "lay B A\nsubmit")
    for slow in ["yes submit 1", "yes submit"] {
      expect answer_to("cy", slow)
        == "! A vote has to name the open proposal. Type `yes submit 2` or `no submit 2`.\n"
    }

    expect send("cy", "yes submit 2").contains("* To play again")
    _ = deal(six_strips)
    expect current_layout() == "A B C D E F"
    expect send("ann", "submit").ends_with("`yes submit 1` or `no submit 1`.\n")
  })
}

test "identical strips restore the page in any order, but right pairs alone don't" with scenarios {
  with_server(() => {
    table = start_match("abaca")
    [first, b, second, c, third] = table.letters("abaca").words().list() else panic("five strips")
    twins = [first, second, third]
    (i, j, k) = each((0, 1, 2), (0, 2, 1), (1, 0, 2), (1, 2, 0), (2, 0, 1), (2, 1, 0))
    is_right = each(true, false)
    (early, late) = if is_right { (b, c) } else { (c, b) }
    _ = send("ann", "lay {twins[i]} {early} {twins[j]} {late} {twins[k]}")
    carry(0, "submit")
    if is_right {
      expect ending_from("The page is restored").ends_with("|abaca|")
    } else {
      expect ending_from("The attempt is handed in").ends_with("\nPairs right: 4 of 4.")
    }
  })
}

test "if a `lay` or an `undo` crosses a `submit`, what's handed in is what the voters were shown"
    with scenarios {
  with_server(() => {
    table = start_match()
    _ = send("ann", "lay {table.letters("fedcba")}\nlay {table.letters("abcdef")}")
    _ = send_at_once([("ann", "submit"), ("bo", each("lay {table.letters("fa")}", "undo"))])
    shown = word_after(receive("cy"), "handing in the layout.")
    ending = send("cy", "yes submit 1")
    expect ending.lines().any(line => line.trim() == shown)
    expect ending.contains("restored") == (shown == table.letters("abcdef").replace(" ", ""))
  })
}

test "when the turns run out, the team can still lay out the strips and hand them in"
    with scenarios {
  with_server(() => {
    code = gather().code
    _ = send("hal", "page\n{six_strips}\n.")
    for line in ["start 0", "start 1000", "start x"] {
      expect answer_to("hal", line) == "! A limit on turns is a whole number from 1 to 999.\n"
    }

    expect send("hal", "start 2").ends_with("Turns left: 2.\n* It's ann's turn. Turns left: 2.\n")
    close("bo")
    expect send("ann", "read A 1").ends_with("misses a turn.\n* It's cy's turn. Turns left: 1.\n")
    expect receive("cy").ends_with("`tape LEFT RIGHT` or `pass`. Turns left: 1.\n")
    at_zero = "Turns left: 0. A turn can only be `submit`, `resign` or `pass`. "
      + "Offers and `lay` still work.\n"
    expect send("cy", "ask A 1").ends_with("* It's ann's turn. {at_zero}")
    expect receive("ann").ends_with("* Your turn. {at_zero}")
    for line in ["read A 2", "ask A 1", "tape A B"] {
      expect send("ann", line) == "! No turns are left. You can `submit`, `resign` or `pass`.\n"
    }

    expect send("ann", "offer B 1").starts_with("* ann offers B")
    expect layout_in(send("ann", "lay B A")) == "B A C D E F"
    expect send("ann", "pass").ends_with("* It's cy's turn. {at_zero}")
    _ = send("cy", "submit")
    expect answer_to("hal", "look").contains("Tape left: 3. Turns left: 0.\n")
    expect send("ann", "yes submit 1").contains(", after 4 turns.")

    // The limit was only for that match.
    _ = send("bo", "join {code} bo")
    expect deal(six_strips).ends_with("Tape left: 3.\n* It's ann's turn.\n")
  })
}

const nothing_to_undo: Str = "! There's no `lay` to take back.\n"

test "any player can take back a `lay`, which costs nothing" with scenarios {
  with_server(() => {
    _ = start_match()
    expect send("bo", "help").contains("\n  undo ")
    expect layout_after("cy", "lay D A F") == "B C D A F E"
    catch_up()
    told = "* bo takes back a `lay`.\nLayout: A B C D E F\n"
    expect send("bo", "undo") == told
    for name in ["hal", "ann", "cy"] { expect receive(name) == told }
    expect send("hal", "look").ends_with("Tape left: 3.\n* It's ann's turn.\n")
    expect send("bo", "undo") == nothing_to_undo
    for name in ["hal", "ann", "cy"] { expect receive(name) == "" }
  })
}

test "each `undo` goes one `lay` further back, and there's no redo" with scenarios {
  with_server(() => {
    _ = start_match()
    expect layout_after("ann", "lay D A F\nlay E B") == "C D A F E B"
    expect layout_after("bo", "undo") == "B C D A F E"
    expect layout_after("cy", "lay F C") == "B D A F C E"
    expect layout_after("ann", "undo") == "B C D A F E"
    expect layout_after("cy", "UNDO") == "A B C D E F"
    expect answer_to("bo", "undo") == nothing_to_undo
  })
}

test "a `lay` that's refused or moves nothing isn't one to take back" with scenarios {
  with_server(() => {
    _ = start_match()
    expect send("ann", "lay B A\nlay B A\nlay A Z").ends_with("! There's no such strip.\n")
    expect layout_after("ann", "undo") == "A B C D E F"
    expect send("ann", "undo") == nothing_to_undo
  })
}

test "only a player's plain `undo` takes back a `lay`, even if its maker has left" with scenarios {
  with_server(() => {
    table = start_match()
    _ = send("bo", "lay F A")
    close("bo")
    expect answer_to("hal", "undo") == "! The host knows the page, and so only watches.\n"
    expect answer_to("cy", "undo 2") == "! That isn't a command. Type `help` for the list.\n"
    expect current_layout() == "B C D E F A"
    expect layout_after("cy", "undo") == "A B C D E F"
    expect layout_in(send("bo", table.rejoins["bo"])) == "A B C D E F"
  })
}

test "a match only remembers the last 10 lays" with scenarios {
  with_server(() => {
    _ = start_match()
    _ = send("ann", "{"lay B A\nlay A B\n".repeat(5)}lay B A")
    for _ in 0..5 {
      expect layout_after("ann", "undo") == "A B C D E F"
      expect layout_after("ann", "undo") == "B A C D E F"
    }

    expect send("ann", "undo") == nothing_to_undo
    expect current_layout() == "B A C D E F"
  })
}

test "`undo` works with no turns left, and takes back nothing but the `lay`" with scenarios {
  with_server(() => {
    _ = start_match(turn_limit: 1)
    expect layout_after("ann", "lay C A\nread A 1") == "B C A D E F"
    expect layout_after("cy", "undo") == "A B C D E F"
    row = rows_seen("ann", "A")[0]
    for name in ["hal", "bo", "cy"] { expect rows_seen(name, "A") == [copy row, "░"] }
    expect waiting_for().starts_with("* It's bo's turn. Turns left: 0.")
  })
}

test "no `lay` can be taken back once its match is over" with scenarios {
  with_server(() => {
    _ = start_match()
    _ = send("ann", "lay B A")
    carry(0, "resign")
    expect answer_to("cy", "undo") == "! No match is on.\n"
    _ = deal(six_strips)
    expect answer_to("cy", "undo") == nothing_to_undo
  })
}

test "`undo` waits for the vote on a `submit`, and for no other" with scenarios {
  with_server(() => {
    _ = start_match()
    _ = send("ann", "lay B A\nlay D C\nsubmit")
    expect answer_to("cy", "undo")
      == "! The layout can't change while the team votes on handing it in.\n"
    expect current_layout() == "B A D C E F"
    _ = send("ann", "pass")
    _ = send("bo", each("resign", "tape A B"))
    waiting = waiting_for()
    expect layout_after("cy", "undo") == "B A C D E F"
    expect waiting_for() == waiting and waiting.contains("are voting")
  })
}

test "`undo` parts nothing that's been taped since, and gives no tape back" with scenarios {
  with_server(() => {
    table = start_match()
    _ = send("ann", "lay {table.letters("fedcba")}\nlay {table.letters("abcdef")}")
    for turn, pair in ["ab", "dc"] { carry(turn, "tape {table.letters(pair)}") }
    expect layout_after("bo", "undo") == table.letters("fedcab")
    expect answer_to("hal", "look").contains("Joins to go: 4. Tape left: 2.")
  })
}

test "when three players take back two lays at once, each is taken back once" with scenarios {
  with_server(() => {
    _ = start_match()
    _ = send("ann", "lay B A\nlay D C")
    catch_up()
    replies = send_at_once([("ann", "undo"), ("bo", "undo"), ("cy", "undo")])
    told = receive("hal")
    expect told.lines().filter_map(line => line.strip_prefix("Layout: ")).join(", ")
      == "B A C D E F, A B C D E F"
    heard = List.filled_by(3, seat => replies[seat] + receive(players[seat]))
    expect heard.sorted() == [copy told, copy told, told + nothing_to_undo]
  })
}

test "each letter stands over its own wide strip, once the strip can be seen" with scenarios {
  with_server(() => {
    _ = start_match("鍵は青い鉢の下にある")
    hand = ["A", "B", "C", "D"].map(strip => copy rows_seen("ann", strip)[0]).join("")
    expect send("ann", "look A B C D") == "     A B C D\n  1 |{hand}|\n"
    expect send("ann", "layout") == "     A B C D EFGHIJ\n  1 |{hand}░░░░░░|\n"
    expect answer_to("hal", "layout") == "     ABCDEFGHIJ\n  1 |░░░░░░░░░░|\n"

    _ = send("ann", "pass")
    _ = send("bo", "read E 1")
    expect answer_to("ann", "layout").starts_with("     A B C D E FGHIJ\n")
  })
}

test "an attempt's narrower rows are filled out, but not the original or a restored page"
    with scenarios {
  with_server(() => {
    table = start_match("😀😀😀 love\nabcdefgh")
    _ = send("ann", "lay {table.letters("abcdefgh", row: 1)}")
    if each(true, false) {
      carry(0, "resign")
      expect ending_from("The team gives up") == """
        after 1 turn. Joins made: 0 of 7. Tape left: 3.
             Your attempt   The original
             {table.letters("abc", row: 1)} {table.letters("defgh", row: 1).replace(" ", "")}
          1 |😀😀😀 love|  |😀😀😀 love|
          2 |a·b·c·defgh|  |abcdefgh   |
        Pairs right: 7 of 7.
        """
    } else {
      carry(0, "submit")
      expect ending_from("The page is restored") == """
        after 1 turn. Joins made: 0 of 7. Tape left: 3.
          1 |😀😀😀 love|
          2 |abcdefgh   |
        """
    }
  })
}

test "a strip is only as wide as the rows that the viewer can see" with scenarios {
  with_server(() => {
    strip = start_match("a鍵cdef\nghijkl").letters("鍵")
    seat = ("ABCDEF".find(strip[0]) else panic("it's a strip")) / 2
    expect rows_seen(players[seat], strip) == ["鍵", "h·"]

    for before in players[..seat] { _ = send(before, "pass") }
    (row, quoted, seen) = each((2, "h", "░ h"), (1, "鍵", "鍵 ░░"))
    expect answer_to(players[seat], "read {strip} {row}").contains("row {row}: |{quoted}|\n")
    for other in ["hal", players[(seat + 1) % 3]] {
      expect rows_seen(other, strip).join(" ") == seen
    }
  })
}

// The simulated network says that every write is acknowledged at once. So these tests have a
// laptop, which only takes what's read by `take_up_to`. If that's never called, its connection is
// dead.
shared port Laptop = Receipts { add, taken }

type Receipts { bytes: Int = 0 }

fn Receipts.add(edit self, bytes: Int) { @bytes += bytes }

fn Receipts.taken(self) -> Int { @bytes }

const network_capacity = 64 << 10  // Beyond this, a write has to wait.

data LaptopNet {}

LaptopNet is Net {
  forward listen,
    listen_as,
    accept,
    connect,
    connect_public,
    read,
    write,
    write_pieces,
    write_counted,
    read_some,
    peek,
    write_some,
    wait_for_any,
    wait_for_close,
    bytes_written,
    peer_key,
    cancel_on_close,
    shutdown,
    cancel_holder,
    close,
    reset_on_close,
    is_open,
    keep_open,
    attach_to_task

  fn unacked_bytes(self, socket: net.Conn) -> Int {
    if Network.across(socket.id()) != "laptop" { return 0 }
    min(Net.bytes_written(socket) - Laptop.taken(), network_capacity)
  }
}

fn main_on_laptop_net() -> u8 {
  with Net = LaptopNet {} { main() }
}

fn with_laptop(scenario: fn(net.Conn)) {
  scenarios.run(main_on_laptop_net, settings: ["--listen", "0.0.0.0:8090"], () => {
    scenario(scenarios.host("laptop").run_function(() => net.connect("server", 8090)))
  })
}

// Takes up to this much of what's on its way to the laptop, and returns how much that was.
fn take_up_to(laptop: net.Conn, limit: Int) -> Int {
  var taken = List<u8>()
  while taken.size < limit {
    wait(1ms)  // The server may have more, now that there's room.
    if Net.read_some(laptop, edit taken, limit - taken.size) is not :ok(1..) { break }
  }

  Laptop.add(taken.size)
  taken.size
}

// Starts a match in which bo plays on the laptop, which has taken all that it's been sent.
fn start_match_with(laptop: net.Conn) -> Table {
  table = start_match()
  laptop.add("{table.rejoins["bo"]}\n")
  expect receive("hal").ends_with("* bo is back.\n")
  _ = take_up_to(laptop, network_capacity)
  table
}

test "a player whose connection goes dead misses their turn, but one who is thinking doesn't"
    with scenarios, Laptop = Receipts {} {
  with_laptop(laptop => {
    table = start_match_with(laptop)
    wait(1h)
    expect send("ann", "pass").ends_with("* It's bo's turn.\n")
    for _ in 0..17 {
      _ = send("cy", "say hello")
      wait(5s)
    }

    expect receive("ann")
      .contains("* bo has left.\n* bo is away, and misses a turn.\n* It's cy's turn.\n")
    close("bo")
    expect send("bo", table.rejoins["bo"]).contains("Your strips\n     C   D\n")
    wait(1h)
    expect send("bo", "who") == "Host: hal. Players: ann, bo, cy.\n"
  })
}

test "a vote doesn't hang on a connection that has gone dead" with scenarios, Laptop = Receipts {} {
  with_laptop(laptop => {
    _ = start_match_with(laptop)
    _ = send("ann", "tape A B")
    _ = send("cy", "no A B")
    wait(89s)
    expect receive("hal").contains("* bo has left.\n* The proposal is voted down.\n")
    expect send("hal", "look").contains("Tape left: 3.")
  })
}

test "whatever is said, a place is lost just when its machine has taken nothing for a minute" (
  seed: Int,
) with scenarios, Laptop = Receipts {} {
  var rng = random.new(seed)
  with_laptop(bo => {
    code = open_table("hal")
    bo.add("join {code} bo\n{["", "say hel"][rng.below(2)]}")
    expect receive("hal") == "* bo joins.\n"
    _ = take_up_to(bo, 1000)

    // A flood is more than the network holds, so that the server's writes have to wait.
    talk_chance = [0.02, 0.2, 1.0][rng.below(3)]
    (flood_at, dies_at) = (rng.below(60), rng.below(40))
    var waiting = 0, stalled_since = Clock.monotonic()
    for step in 0..70 {
      wait(Duration.from_ms(rng.below(8000)))
      stall = Clock.monotonic() - stalled_since
      if waiting > 0 and step < dies_at and (stall > 50s or rng.chance(0.1)) {
        waiting -= take_up_to(bo, if rng.chance(0.5) { waiting } else { waiting.ceil_div(2) })
        stalled_since = Clock.monotonic()
      }

      if waiting == 0 { stalled_since = Clock.monotonic() }
      speech = if step == flood_at {
        "say {"x".repeat(4000)}\n".repeat(20)
      } else if rng.chance(talk_chance) {
        "say {"x".repeat(rng.between(1, 500))}\n"
      } else {
        ""
      }

      told = write_bytes("hal", speech, 10ms).bytes()
      if told.contains("* bo has left.") {
        expect waiting > 0 and Clock.monotonic() - stalled_since >= 60s
        return
      }

      expect Clock.monotonic() - stalled_since <= 90s
      waiting += told.size
    }
  })
}

test "a flood doesn't hide that a machine has just taken a little"
    with scenarios, Laptop = Receipts {} {
  with_laptop(bo => {
    bo.add("join {open_table("hal")} bo\n")
    _ = send("hal", "say {"x".repeat(1000)}")
    wait(55s)
    _ = take_up_to(bo, 1)
    _ = send("hal", "say {"x".repeat(4000)}\n".repeat(20))
    wait(55s)
    expect send("hal", "who") == "Host: hal. Players: bo.\n"
    wait(30s)
    expect receive("hal") == "* bo has left.\n"
  })
}

test "someone at no table who never reads is dropped once a write has waited a minute"
    with scenarios {
  with_server(() => {
    visitor = net.connect("127.0.0.1", 8090)
    visitor.add("help\n".repeat(60))
    wait(55s)
    expect Net.write(visitor, "help\n") is :sent
    wait(10s)
    expect Net.write(visitor, "help\n") is :closed
  })
}

test "someone at no table has their ten minutes, even if their machine takes nothing"
    with scenarios, Laptop = Receipts {} {
  with_laptop(visitor => {
    wait(9m)
    visitor.add("host hope\n")
    wait(1s)
    expect visitor.next() is some(told) and told.contains("You are hosting")
  })
}

test "a page may begin with a byte order mark, and the host is told where any other invisible is"
    with scenarios {
  with_server(() => {
    _ = open_table("hal")
    (text, answer) = each(
      ("\u{feff}Dear Mara", "* hal has supplied a page (1 row, 9 wide)."),
      (
        "\nDear Mara,\nthe key\u{200b} is here",
        "! Line 3 has a control or invisible character (U+200B) at position 8.",
      ),
      (
        "Dear\n\t\u{feff}Mara",
        "! Line 2 has a control or invisible character (U+FEFF) at position 2.",
      ),
    )
    _ = send("hal", "page")
    expect send("hal", "{text}\n.") == "{answer}\n"
  })
}

test "a player's `page` is refused at once, and the host's is read to its dot" with scenarios {
  with_server(() => {
    _ = start_match()
    expect answer_to("ann", "page") == "! Only the host can do that.\n"
    expect send("ann", "pass") == "* ann passes.\n* It's bo's turn.\n"

    expect answer_to("hal", "page") == "Send the page, and then a line with just a dot.\n"
    expect send("hal", "say hello\n.") == "! That table is in the middle of a match.\n"
    for name in players[..3] { expect not receive(name).contains("hello") }
  })
}

test "whatever anyone types, their next line is heard, unless they're rightly asked for a page"
    with scenarios {
  with_server(() => {
    _ = if each(true, false) { start_match() } else { gather() }
    who = each("hal", "ann", "bo", "stranger")

    // These are the first words of all the lines in the help, and so include every command.
    words = command.help_text.lines().filter_map(line => line.words().first()?.trim_suffix(","))
    for word in words + ["PAGE"] {
      for line in [word, " {word} ", "{word} A B C"] {
        if line.trim() == "quit" { continue }
        is_asked = answer_to(who, line).contains("Send the page")
        expect is_asked == (line.trim().equals_no_case_ascii("page") and who is "hal" | "stranger")
        expect send(who, "help").contains("Getting together") == not is_asked
        if is_asked { expect send(who, ".") != "" }
      }
    }
  })
}
