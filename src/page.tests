import random
import tasks
import ./refusal { Refusal }
import ./samples { invisible_characters, page_of }
import ./talk

fn rows_of(text: Str) -> List<Text> { page_of(text).rows.map(row => row.join("")) }

test "a page keeps its shape, without the blank space around its end" {
  expect rows_of("\n  Dear Mara,  \n\nab\tc\n \n") == ["  Dear Mara,", "", "ab      c"]
  expect page_of("ab\nabcd").columns == 4
}

test "a character is what a reader sees, in one spelling" {
  expect page_of("e\u{301}👩‍🔬字").rows == [["é", "👩‍🔬", "字"]]
  expect page_of("a\u{a0}b") == page_of("a b")
}

test "a long line is folded" {
  expect rows_of("{"a".repeat(80)} b") == ["a".repeat(80), "b"]
  expect rows_of("{"a".repeat(78)} bc d") == ["a".repeat(78), "bc d"]
  expect rows_of("a".repeat(161)) == ["a".repeat(80), "a".repeat(80), "a"]
}

test "making a page's rows loses nothing but spaces" (words: List<(u8, u8)>) {
  var text = "start"
  for (length, gap) in words {
    if text.size < 2000 {
      text.add("{" ".repeat(gap % 5)}{"{length % 10}".repeat(length)}")
    }
  }

  expect rows_of(text).join("").replace(" ", "") == text.replace(" ", "")
}

test "a page that can't be played is refused" {
  expect page_of(" \n") fails Refusal { reason: "The page is blank." }
  for (bad, code) in [
    ("a\u{1b}[2J", "001B"),
    ("a\rb", "000D"),
    ("a\u{202e}b", "202E"),
    ("a\u{200b}b", "200B"),
  ] {
    expect page_of(bad) fails Refusal(refused) and refused == refusal_at(1, 2, code)
  }

  expect page_of("a\n".repeat(100)).rows.size == 100
  expect page_of("a\n".repeat(101)) fails Refusal { reason: "A page can have at most 100 rows." }
  expect page_of("{"\n".repeat(200)}a{"\n".repeat(99)}b{"\n".repeat(200)}").rows.size == 100
  expect page_of("a{"\n".repeat(100)}b") fails Refusal { .. }
  expect page_of("\n".repeat(40_000)) fails Refusal {
    reason: "A page can have at most 32768 bytes.",
  }
}

test "any bytes make a page or are refused" (lines: List<List<u8>>) {
  var draft = Draft()
  for line in lines { draft.add(line) }
  made = draft.finish() catch _ { return }
  expect 1 <= made.rows.size <= 100
}

// Begins a page with this line over and over, in no more memory than a connection is reckoned at.
fn begin_page_of(line: Str) {
  tasks.isolated(limits: tasks.Limits { memory: talk.options.memory_per_connection }, () => {
    var draft = Draft()
    for _ in 0..40_000 / (line.size + 1) { draft.add(line) }
  })
}

test "an unfinished page of tabs takes little memory" { begin_page_of("x\t".repeat(10)) }

test "an unfinished page takes little memory, whatever its lines are made of" {
  unit = each("", " ", "\t", "x", "x ", "ж", "e\u{301}", "👩‍🔬")
  begin_page_of(unit.repeat(each(1, 80, 350)))
}

test "a letter with an invisible character after it isn't taken for a different letter" {
  expect page_of("aba\u{200d}c") fails Refusal(refused) and refused == refusal_at(1, 3, "200D")
}

test "no invisible character makes ordinary text differ from text that looks the same" {
  for invisible in invisible_characters() {
    for before in ["", " ", "\t", "a", "é", "7", ".", "—", "α", "ж"] {
      expect page_of("x\n{before}{invisible}x") fails Refusal { .. }
    }
  }
}

test "a blank or an emoji has one spelling" {
  expect page_of("a\u{2800}b") == page_of("a b")
  expect page_of("⭐\u{fe0f}") == page_of("⭐")
}

test "an invisible character that shapes an emoji or a letter is kept" {
  text = each(
    "❤\u{fe0f}",
    "✔\u{fe0e}",
    "‼\u{fe0f}",
    "1\u{fe0f}\u{20e3}",
    "👩\u{200d}⚕\u{fe0f}",
    "🏳\u{fe0f}\u{200d}🌈",
    "🏴\u{e0067}\u{e0062}\u{e0073}\u{e0063}\u{e0074}\u{e007f}",
    "\u{645}\u{6cc}\u{200c}\u{631}\u{648}\u{645}",  // Persian
    "क\u{94d}\u{200d}ष",
    "葛\u{e0100}",
  )
  expect rows_of(text) == [text]
}

fn refusal_at(line: Int, position: Int, code: Str) -> Refusal {
  Refusal {
    reason: "Line {line} has a control or invisible character (U+{code}) at position {position}.",
  }
}

test "a refusal leads the host to the first control or invisible character" (seed: Int) {
  var rng = random.new(seed)
  characters: List<Text> = ["a", " ", "\t", "\u{a0}", "e\u{301}", "字", "👩‍🔬", "⭐\u{fe0f}"]
  var text = if rng.chance(0.5) { "\u{feff}" } else { "" }
  (line, before) = (rng.between(1, 6), rng.between(1, 200))
  for _ in 1..line { text.add("{"some words ".repeat(rng.below(3) * 10)}\n") }
  for _ in 1..before { text.add(characters[rng.below(characters.size)]) }

  // A joiner or a selector is part of the letter before it.
  (bad, code, position) = each(
    ("\u{0}", "0000", before + 1),
    ("\u{1b}", "001B", before + 1),
    ("\u{ad}", "00AD", before + 1),
    ("\u{200b}", "200B", before + 1),
    ("\u{2028}", "2028", before + 1),
    ("\u{202e}", "202E", before + 1),
    ("\u{3164}", "3164", before + 1),
    ("\u{feff}", "FEFF", before + 1),
    ("\u{e0001}", "E0001", before + 1),
    ("\u{200d}", "200D", before),
    ("\u{301}\u{fe0f}\u{200d}", "FE0F", before),
  )
  expect page_of("{text}x{bad}y\u{2060}\n\u{7}") fails Refusal(refused)
    and refused == refusal_at(line, position, code)
}

test "an invisible character is named as it was sent, unless it's a first byte order mark" {
  // An accent with no letter can't be seen either, and U+0340 would be composed to U+0300.
  for invisible in invisible_characters() + ['\u{301}', '\u{340}'] {
    code = Int(invisible).hex(4).upper_ascii()
    expect page_of("\n{invisible}x") fails Refusal(refused) and refused == refusal_at(2, 1, code)
    expect page_of("\u{feff}{invisible}x") fails Refusal(again) and again == refusal_at(1, 1, code)
    if invisible == '\u{feff}' {
      expect page_of("{invisible}x") == page_of("x")
    } else {
      expect page_of("{invisible}x") fails Refusal(first) and first == refusal_at(1, 1, code)
    }
  }
}

test "folding an indented line adds no blank row" {
  indented = " {"あ".repeat(90)}\n".repeat(34)
  expect rows_of(indented).join("\n") + "\n" == " {"あ".repeat(79)}\n{"あ".repeat(11)}\n".repeat(34)
  expect page_of(indented).rows.size == 68 and page_of(indented).columns == 80
  expect rows_of("See\n  {"x".repeat(90)}") == ["See", "  {"x".repeat(78)}", "x".repeat(12)]
  expect rows_of("Dear{" ".repeat(200)}Mara") == ["Dear", "{" ".repeat(43)}Mara"]
}

test "a page's only blank rows are the host's, and an indent that leaves room for text is kept" (
  seed: Int,
) {
  var rng = random.new(seed), line = ""
  lengths: List<Int> = [0, 1, 2, 40, 78, 79, 80, 81, 82, 161]
  for _ in 0..rng.between(1, 4) {
    line.add(" ".repeat(lengths[rng.below(lengths.size)]))
    line.add("x".repeat(lengths[rng.between(1, lengths.size - 1)]))
  }

  rows = rows_of("<\n{line}\n\n{" ".repeat(200)}\n>")
  folded = rows[1..rows.size - 3]
  expect rows[0] == "<" and rows.last_items(3) == ["", "", ">"]
  expect not folded.any(row => row.is_blank())
  expect folded.join("").replace(" ", "") == line.replace(" ", "")

  indent = line.size - line.trim_start().size
  expect folded[0].starts_with("{" ".repeat(indent % 80)}x")

  // A word is only split when it's the first on a row that it fills.
  var words = line.words().map(word => word.size).reversed()
  for row in folded {
    for at, part in row.words() {
      rest = (words.pop() else panic("no text is added")) - part.size
      if rest > 0 {
        expect at == 0 and row.size == 80
        words.push(rest)
      }
    }
  }
}
