// The host's text, as a grid of characters.
import unicode
import ./refusal { refuse }

pub const max_columns = 80
const max_rows = 100
const max_page_size = 32 << 10
const tab_width = 8
const braille_blank = '\u{2800}'
const byte_order_mark: Str = "\u{feff}"
const emoji_ranges: List<Int> = unicode.property_ranges("Emoji") else panic("it's a property")
const emoji_selector: Str = "\u{fe0f}"

// Every row is drawn as wide as the widest. Real characters, even Indian conjuncts, are narrower.
const max_cell_width = 8

// One character as a reader sees it, so a letter is never cut from its accent.
pub type Cell = Text

pub type Page { pub readonly rows: List<List<Cell>>, pub readonly columns: Int }
  where 1 <= columns <= max_columns and every row in rows { row.size <= columns }

// A page that's still arriving. It's kept as text, which is far smaller than its cells. A fault is
// kept for the end, since the lines after a refusal would otherwise be taken for commands.
pub type Draft { text: Text = "", fault: Text? = none }
  claim @text.size <= max_page_size

pub fn Draft.new() -> Draft { Draft {} }

pub fn Draft.spoil(edit self, fault: Str) {
  if @fault is none { @fault = fault }
}

pub fn Draft.add(edit self, line: [u8]) {
  if @fault is not none { return }
  sent = line.utf8() else return @spoil("The page isn't UTF-8.")
  text = if @text.is_empty() { sent.trim_prefix(byte_order_mark) } else { sent }
  if @text.size + text.size + 1 > max_page_size {
    return @spoil("A page can have at most {max_page_size} bytes.")
  }

  @text.add(text)
  @text.push('\n')
}

pub fn Draft.finish(self) -> Page {
  if @fault is some(fault) { fail refuse(fault) }
  var rows = List<List<Cell>>(), blank_rows = 0  // Those only count once there's text below them.
  for at, line in @text.split('\n') {
    for row in fold(cells_of(line, line_number: at + 1)) {
      if row.is_empty() {
        if not rows.is_empty() { blank_rows += 1 }
        continue
      }

      if rows.size + blank_rows >= max_rows {
        fail refuse("A page can have at most {max_rows} rows.")
      }

      rows.grow_by(replace(edit blank_rows, 0), [])
      rows.push(row)
    }
  }

  columns = rows.map(row => row.size).max() else fail refuse("The page is blank.")
  Page { rows, columns }
}

// Accents and spaces get one spelling each, so that strips that look identical are identical.
// Refuses a character that can't be seen, or could take over a player's terminal.
fn cells_of(line: Str, line_number: Int) -> List<Cell> {
  var cells = List<Cell>()
  for at, sent in unicode.graphemes(line) {
    character = unicode.nfc(sent)
    if character == "\t" {
      cells.grow_by(tab_width - cells.size % tab_width, " ")
    } else if character.chars.all(c => is_blank(c)) {
      cells.push(" ")
    } else if character.chars.any(c => c.is_unsafe_to_print()) or has_invisible_part(character) {
      fail refuse(
        "Line {line_number} has a control or invisible character (U+{code_to_blame(sent)}) "
          + "at position {at + 1}."
      )
    } else if unicode.display_width(character) > max_cell_width {
      fail refuse("A character can be at most {max_cell_width} columns wide.")
    } else {
      cells.push(without_needless_selector(character))
    }
  }

  cells
}

// The part of a refused character that the host should look for, which may follow a visible letter.
fn code_to_blame(character: Str) -> Text {
  parts = character.char_list()
  is_all_invisible = unicode.display_width(character) == 0
  culprit = parts.first_where(
    c => is_all_invisible or c.is_unsafe_to_print() or unicode.is_default_ignorable(c)
  ) else panic("that's why it was refused")
  Int(culprit).hex(4).upper_ascii()
}

fn is_blank(c: Char) -> Bool {
  unicode.category(c) is :space_separator or c == braille_blank
}

// Joiners and selectors are invisible themselves, so they're only allowed where they may change
// how a character looks: in an emoji, or in a script such as Persian or Devanagari.
fn has_invisible_part(character: Str) -> Bool {
  if unicode.display_width(character) == 0 { return true }
  if not character.chars.any(c => unicode.is_default_ignorable(c)) { return false }
  base = character.chars.first() else panic("a character isn't empty")
  if unicode.is_default_ignorable(base) { return true }
  if unicode.is_letter(base) and unicode.script(base) is not :common {
    return unicode.script(base) is :latin | :greek | :cyrillic
  }

  is_keycap = character.contains("\u{20e3}")
  not (is_keycap or (is_emoji(base) and Int(base) > 127))
}

fn is_emoji(c: Char) -> Bool {
  emoji_ranges.chunks(2).any(range => range[0] <= Int(c) <= range[1])
}

// Some keyboards add a selector to an emoji that looks the same without it.
fn without_needless_selector(character: Str) -> Str {
  bare = character.trim_suffix(emoji_selector)
  if bare.char_count() == 1 and unicode.display_width(bare) == 2 { bare } else { character }
}

spec fn has_text(cells: [Cell]) -> Bool {
  any cell in cells { cell != " " }
}

spec fn without_spaces(cells: [Cell]) -> [Cell] { cells.filter(cell => cell != " ") }

// Breaks a long line into rows, between words where it can.
fn fold(line: [Cell]) -> List<List<Cell>> {
  // It never adds a blank row: a blank line makes one, and any other line makes none.
  claim if has_text(line) {
    every row in result { has_text(row) }
  } else {
    result.size == 1 and result[0].is_empty()
  }

  // It loses nothing but spaces, and keeps the rest in order.
  claim without_spaces(result.flat_map(row => row)) == without_spaces(line)

  var rows = List<List<Cell>>(), rest = without_trailing_spaces(line)
  while rest.size > max_columns {
    invariant without_spaces(rows.flat_map(row => row)) + without_spaces(rest)
      == without_spaces(line)

    end = row_end(rest)
    prove without_spaces(rest) == without_spaces(rest[..end]) + without_spaces(rest[end..])
    row = without_trailing_spaces(rest[..end])
    if not row.is_empty() { rows.push(copy row) }
    rest = rest[end..]
  }

  rows.push(copy rest)
  rows
}

// Where the first row of a long line ends. An indent isn't a place to fold.
fn row_end(line: [Cell]) -> Int {
  space = line[..max_columns + 1].find_last_where(cell => cell == " ") else return max_columns
  if line[..space].any(cell => cell != " ") { space + 1 } else { max_columns }
}

fn without_trailing_spaces(cells: [Cell]) -> [Cell] {
  claim without_spaces(result) == without_spaces(cells)

  last = cells.find_last_where(cell => cell != " ") else return cells[..0]
  cells[..last + 1]
}
