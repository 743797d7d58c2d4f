// Plays README.md's short match, to check that it runs as shown.
import server/scenarios
import ../main { with_server }
import ./helpers { receive, rows_seen, send, word_after }

const readme: Str = embed "../../README.md"

// The top row of each strip in the README's shuffle, with its holder.
const shuffle: List<(Text, Text, Text)> = [
  ("Ann", "A", "n"),
  ("Ann", "B", "S"),
  ("Bo", "C", "d"),
  ("Cy", "D", "e"),
]

// Types an excerpt's lines at the table with this number, and returns the excerpt as it comes out.
// `code` is that table's.
fn replay(excerpt: Str, viewer: Str, table: Int, code: Str) -> Text {
  var screen = receive("{viewer}{table}")
  for line in excerpt.lines() {
    (typist, some(typed)) = line.cut_text("> ") else continue
    answer = send("{typist}{table}", typed.replace(word_after(readme, "hosting table "), code))
    screen.add("{line}\n{if typist == viewer { answer } else { receive("{viewer}{table}") }}")
  }

  screen
}

// Leaves out the codes and the keys, which differ from table to table.
fn masked(screen: Str, code: Str) -> Text {
  text = screen.replace(code, "CODE").replace(word_after(readme, "hosting table "), "CODE")
  if text.contains("rejoin") { text.replace(word_after(text, "rejoin CODE "), "KEY") } else { text }
}

test "the README's match runs as shown, apart from the code, the keys and the shuffle"
    with scenarios {
  excerpts = readme.split_text("```text\n").list()[1..].map(rest => copy rest.cut_text("```").0)
  [hosting, dealing, taping, ending] = excerpts else panic("the README has four excerpts")
  with_server(() => {
    // One table in 24 has the README's shuffle.
    for table in 0..500 {
      hosted = replay(hosting, "Hal", table, "")
      code = word_after(hosted, "hosting table ")
      dealt = replay(dealing, "Ann", table, code)
      if not shuffle.all(((name, strip, top)) => rows_seen("{name}{table}", strip)[0] == top) {
        continue
      }

      expect masked(hosted, code) == masked(hosting, code)
      expect masked(dealt, code) == masked(dealing, code)
      for excerpt in [taping, ending] { expect replay(excerpt, "Ann", table, code) == excerpt }
      return
    }

    panic("no table had the README's shuffle")
  })
}
