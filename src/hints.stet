// What a player is told to type, in a prompt or a refusal.
import ./ballot { Motion }
import ./draw

// The lines that vote for a proposal and against it.
pub fn vote_lines(motion: Motion) -> Text {
  name = match motion {
    :tape(left, right) => draw.letters([left, right])
    :resign => "resign"
    :submit(number) => "submit {number}"
  }

  "`yes {name}` or `no {name}`"
}

// What to type in answer to a question about this row.
pub fn offer_form(row: Int) -> Text { "`offer STRIP {row + 1}`" }
