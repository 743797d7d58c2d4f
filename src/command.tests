import ./samples { invisible_characters }

test "no invisible character lets one name pass for another" {
  for invisible in invisible_characters() {
    expect parse("host {invisible}") fails
    expect parse("join abc ann{invisible}") fails
  }
}

fn is_name(name: Str) -> Bool {
  _ = parse("host {name}") catch _ { return false }
  true
}

// Returns each vowel mark and accent that isn't invisible.
fn visible_marks() -> List<Text> {
  var marks = List<Text>()
  for code in 0..0xf_0000 {
    c = Char.of(u32(code)) else continue
    if unicode.category(c).label is "Mn" | "Mc" and not unicode.is_default_ignorable(c) {
      marks.push("{c}")
    }
  }

  marks
}

test "a name can have up to four of any mark after each letter, and none anywhere else" {
  marks = visible_marks()
  expect marks.size > 2000
  for mark in marks {
    for letter in ["x", "a", "é", "र"] {
      for count in 1..=5 {
        expect is_name("{letter}{mark.repeat(count)}7") == (count <= 4)
      }
    }

    expect not is_name(mark) and not is_name("{mark}x") and not is_name("x7{mark}")
  }
}

test "only a name's letters and digits count toward its 20" {
  // The last is one Korean syllable, typed in three parts.
  unit = each("a", "7", "रा", "e\u{301}", "x{"\u{301}".repeat(4)}", "\u{1112}\u{1161}\u{11ab}")
  expect is_name(unit.repeat(20)) and not is_name(unit.repeat(21))
}

test "a circle or a keycap around a letter isn't an accent" {
  expect not is_name(each("a\u{20dd}", "a\u{20e3}"))
}

test "a limit on turns is one whole number, in plain digits" {
  expect parse("start {each("-1", "+1", "1.5", "1e2", "2 3", "٣", "9".repeat(30))}") fails
}
