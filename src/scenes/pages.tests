// Supplying a page.
import server/scenarios
import ../command
import ../main { with_server }
import ./helpers {
  answer_to, deal, gather, open_table, players, receive, rows_seen, send, start_match,
}

test "only the host supplies the page, and nobody is shown it" with scenarios {
  with_server(() => {
    code = open_table("hal")
    _ = send("ann", "join {code} ann")
    expect send("ann", "page") == "! Only the host can do that.\n"
    _ = send("hal", "page\nsay the secret\n. \nquit\n.")
    expect receive("ann") == "* hal has supplied a page (3 rows, 14 wide).\n"
  })
}

test "a player's `page` is refused at once, and the host's is read to its dot" with scenarios {
  with_server(() => {
    _ = start_match()
    expect answer_to("ann", "page") == "! Only the host can do that.\n"
    expect send("ann", "pass") == "* ann passes.\n* It's bo's turn.\n"

    expect answer_to("hal", "page") == "Send the page, and then a line with just a dot.\n"
    expect send("hal", "say hello\n.") == "! That table is in the middle of a match.\n"
    for name in players[..3] { expect not receive(name).contains("hello") }
  })
}

test "whatever anyone types, their next line is heard, unless they're rightly asked for a page"
    with scenarios {
  with_server(() => {
    _ = if each(true, false) { start_match() } else { gather() }
    who = each("hal", "ann", "bo", "stranger")

    // These are the first words of all the lines in the help, and so include every command.
    words = command.help_text.lines().filter_map(line => line.words().first()?.trim_suffix(","))
    for word in words + ["PAGE"] {
      for line in [word, " {word} ", "{word} A B C"] {
        if line.trim() == "quit" { continue }
        is_asked = answer_to(who, line).contains("Send the page")
        expect is_asked == (line.trim().equals_no_case_ascii("page") and who is "hal" | "stranger")
        expect send(who, "help").contains("Getting together") == not is_asked
        if is_asked { expect send(who, ".") != "" }
      }
    }
  })
}

test "the rest of a faulty page isn't taken for commands" with scenarios {
  with_server(() => {
    _ = open_table("hal")
    _ = send("hal", "page")
    expect send("hal", "{"x".repeat(5000)}\nsay the secret") == ""
    expect send("hal", ".") == "! A line can have at most 4096 bytes.\n"
    expect send("hal", "say hello") == "<hal> hello\n"
  })
}

test "a `start` after a refused page deals the page before it" with scenarios {
  with_server(() => {
    _ = gather()
    _ = send("hal", "page\nabcd\n.")
    expect send("hal", "page\n\n.").ends_with("! The page is blank.\n")
    expect send("hal", "start").contains("\nHeld by ann: A B, bo: C, cy: D\n")
    hands = [("ann", "A"), ("ann", "B"), ("bo", "C"), ("cy", "D")]
    expect hands.flat_map(((name, strip)) => rows_seen(name, strip)).sorted().join("") == "abcd"
  })
}

test "a page may begin with a byte order mark, and the host is told where any other invisible is"
    with scenarios {
  with_server(() => {
    _ = open_table("hal")
    (text, answer) = each(
      ("\u{feff}Dear Mara", "* hal has supplied a page (1 row, 9 wide)."),
      (
        "\nDear Mara,\nthe key\u{200b} is here",
        "! Line 3 has a control or invisible character (U+200B) at position 8.",
      ),
      (
        "Dear\n\t\u{feff}Mara",
        "! Line 2 has a control or invisible character (U+FEFF) at position 2.",
      ),
    )
    _ = send("hal", "page")
    expect send("hal", "{text}\n.") == "{answer}\n"
  })
}

test "a page with very wide characters doesn't get its players cut off" with scenarios {
  with_server(() => {
    _ = gather()

    // However many of these Korean consonants are in a row, they count as one character.
    wide = List.filled_by(8, row => " ".repeat(4 * row) + "\u{1100}".repeat(1300))
    _ = deal("{wide.join("\n")}{"\nx".repeat(92)}")
    for name in players[..3] { expect not receive(name).contains("too far behind") }
  })
}
