// Pages that several modules' tests use.
import random
import unicode
import ./page { Draft, Page }

pub const letter: Str = """
  Dear Mara, the key is under the blue
  pot by the shed. Do not tell Victor,
  and burn this once you have read it.
  """

// No character of this page is repeated, or is in any message, so it's plain who has been told
// what. With up to six players it makes six strips, each one character wide.
pub const secret_page: Str = "αβγδεζ\nηθικλμ"

pub fn page_of(text: Str) -> Page {
  var draft = Draft()
  for line in text.split('\n') { draft.add(line) }
  draft.finish()
}

// Three ragged rows, of characters that differ in width and in bytes. The frame's own is among
// them.
pub fn ragged_text(columns: Int, edit rng: random.Rng) -> Text {
  characters: List<Text> = ["a", "b", " ", "é", "字", "👩‍🔬", "|"]
  var lengths: List<Int> = [columns, rng.between(1, columns), rng.between(1, columns)], text = ""
  rng.shuffle(edit lengths)
  for length in lengths {
    for _ in 1..length { text.add(characters[rng.below(characters.size)]) }
    text.add(if rng.chance(0.5) { "|\n" } else { "z\n" })
  }

  text
}

// Returns each character that Unicode says is invisible.
pub fn invisible_characters() -> List<Char> {
  var found = List<Char>()
  for code in 0..0xf_0000 {
    if Char.of(u32(code)) is some(c) and unicode.is_default_ignorable(c) { found.push(c) }
  }

  found
}
