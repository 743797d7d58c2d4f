// Pages that several modules' tests use.
import ./page { Draft, Page }

pub const letter: Str = """
  Dear Mara, the key is under the blue
  pot by the shed. Do not tell Victor,
  and burn this once you have read it.
  """

pub fn page_of(text: Str) -> Page {
  var draft = Draft()
  for line in text.lines() { draft.add(line) }
  draft.finish()
}
