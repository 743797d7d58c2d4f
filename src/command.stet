// What a client can type.
import unicode
import ./ballot { Motion }
import ./game { Move, TurnLimit }
import ./page { Page }
import ./refusal { refuse }

const max_name_length = 20
const max_marks = 4  // after each of a name's letters

pub type Command =
  | help
  | quit
  | host(name: Text)
  | join(code: Text, name: Text)
  | rejoin(code: Text, key: Text)
  | begin_page
  | at_table(TableCommand)

pub type TableCommand =
  | who
  | say(Text)
  | supply(Page)
  | start(turn_limit: TurnLimit?)
  | look(View)
  | skip
  | play(Move)

// What `look` or `layout` asks to see.
pub type View = board | layout | strips(List<Int>)

pub const help_text: Str = """
  Getting together
    host NAME          open a table; the host supplies the page and watches
    join CODE NAME     sit down at a table as one of its 3 to 6 players
    rejoin CODE KEY    take back your place, after being cut off
    page               (host) send the page, and then a line with just a dot
    start              (host) shred the page and deal the strips
    start 20           (host) the same, with only 20 turns to read, ask and tape
    skip               (host) end the turn of a player who keeps everyone waiting
  On your turn
    read C 2           read out row 2 of your strip C
    ask C 2            ask who can continue that row, once it's been read
    tape C F           propose taping C to the left of F; a wrong join uses up tape
    submit             propose handing in the layout, which ends the match
    resign             propose giving up, and seeing the original
    pass
  In answer
    offer F 2          answer a question about row 2, by reading that row of F
    yes C F, no C F    vote on that join; it needs more than half of the voters
    yes submit 1       vote to hand in the first `submit`, or `no submit 1`
    yes resign         vote to give up, or `no resign` to play on
  At any time
    look               see all the strips, as far as you may, and any open question
    look C F A         see how those strips would read in that order
    lay C F A          in the team's layout, move F and A to follow C; it's free
    undo               take back the latest `lay`, whoever made it, up to 10 back; it's free
    layout             see how the team's layout reads
    say TEXT           talk to the table
    who                list who is here
    help, quit
  """

// Returns none for a blank line.
pub fn parse(line: [u8]) -> Command? {
  text = line.utf8() else fail refuse("That line isn't UTF-8.")
  lowered = text.lower_ascii()
  words = lowered.words().list()
  match words {
    [] => none
    ["help"] => :help
    ["quit"] => :quit
    ["host", _] => :host(parse_name(text))
    ["join", code, _] => :join(code, parse_name(text))
    ["rejoin", code, key] => :rejoin(code, key)
    ["page"] => :begin_page
    ["start"] => :at_table(:start(none))
    ["start", ..] => :at_table(:start(parse_turn_limit(words[1..])))
    ["look"] => :at_table(:look(:board))
    ["look", ..] => :at_table(:look(:strips(words[1..].map(word => parse_strip(word)))))
    ["layout"] => :at_table(:look(:layout))
    ["who"] => :at_table(:who)
    ["say", _, ..] => :at_table(:say(parse_speech(text)))
    ["skip"] => :at_table(:skip)
    else => :at_table(:play(parse_move(words)))
  }
}

fn parse_move(words: [Str]) -> Move {
  match words {
    ["read", strip, row] => :read_out(parse_strip(strip), parse_row(row))
    ["ask", strip, row] => :ask(parse_strip(strip), parse_row(row))
    ["offer", strip] => :offer(parse_strip(strip), none)
    ["offer", strip, row] => :offer(parse_strip(strip), row_named(row))
    ["tape", left, right] => :propose(:tape(parse_strip(left), parse_strip(right)))
    ["resign"] => :propose(:resign)
    ["submit"] => :propose(:submit)
    ["yes", ..] => :vote(true, motion_named(words[1..]))
    ["no", ..] => :vote(false, motion_named(words[1..]))
    ["pass"] => :pass
    ["lay", ..] => :lay(words[1..].map(word => parse_strip(word)))
    ["undo"] => :undo
    else => fail refuse("That isn't a command. Type `help` for the list.")
  }
}

fn motion_named(words: [Str]) -> Motion? {
  match words {
    ["resign"] => :resign
    ["submit", number] => :submit(try number.to_int())
    [left, right] => :tape(try strip_named(left), try strip_named(right))
    else => none
  }
}

fn parse_turn_limit(words: [Str]) -> TurnLimit {
  if words is [word] and word.to_u64() is some(number) and TurnLimit.of(number) is some(limit) {
    return limit
  }

  fail refuse("A limit on turns is a whole number from 1 to {game.max_turn_limit}.")
}

fn parse_row(word: Str) -> Int {
  row_named(word) else fail refuse("A row is a number, from 1.")
}

fn row_named(word: Str) -> Int? {
  if word.to_int() is some(number) and number >= 1 { number - 1 } else { none }
}

fn parse_strip(word: Str) -> Int {
  strip_named(word) else fail refuse("A strip is a letter, such as C.")
}

fn strip_named(word: Str) -> Int? {
  if word.size == 1 and word[0].is_letter() { Int(word[0]) - Int('a') } else { none }
}

// A name is a command's last word. Everyone sees it, so it mustn't be able to pass for a message.
fn parse_name(text: Str) -> Text {
  typed = text.words().last() else panic("a command has a word")
  name = unicode.nfc(typed)
  if not is_plain(typed) or name.char_list().count(c => not is_mark(c)) > max_name_length {
    fail refuse(
      "A name is up to {max_name_length} letters or digits. "
        + "A letter can have up to {max_marks} vowel marks or accents."
    )
  }

  name
}

// True if it has only letters, digits and a few marks after each letter, all of them visible.
fn is_plain(name: Str) -> Bool {
  var marks_left = 0
  for c in name.chars {
    if unicode.is_default_ignorable(c) { return false }  // A few letters and marks are invisible.
    if unicode.is_letter(c) {
      marks_left = max_marks
    } else if unicode.is_digit(c) {
      marks_left = 0
    } else if is_mark(c) and marks_left > 0 {
      marks_left -= 1
    } else {
      return false
    }
  }

  true
}

fn is_mark(c: Char) -> Bool { unicode.category(c) is :nonspacing_mark | :spacing_mark }

// With a control character, such as CR, speech could pass for someone else's.
fn parse_speech(text: Str) -> Text {
  speech = text.trim()["say".size..].trim()
  if speech.chars.any(c => c.is_unsafe_to_print()) { fail refuse("You can only say plain text.") }
  speech
}

expect parse("look c A") == :at_table(:look(:strips([2, 0])))
expect parse("read C 1") == :at_table(:play(:read_out(2, 0)))
expect parse("read C 0") fails
expect parse("No") == :at_table(:play(:vote(false, none)))
expect parse("yes c A") == :at_table(:play(:vote(true, :tape(2, 0))))
expect parse("look 3") fails
expect parse("start 1") == :at_table(:start(1)) and parse("start 999") == :at_table(:start(999))
expect parse("join ABC Ann") == :join("abc", "Ann")
expect parse(" Say  Try  7! ") == :at_table(:say("Try  7!"))
expect parse("say hi\r* ann has left.") fails
expect parse("  HOST  Zoë ") == :host("Zoë")
expect parse(" ") is none
expect parse("host <ann>") fails
expect parse("host {"a".repeat(21)}") fails
expect parse([255]) fails
