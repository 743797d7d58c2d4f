// How a match ends, and what the table is then shown.
import server/scenarios
import ../main { with_server }
import ../samples { secret_page }
import ./helpers {
  answer_to, carry, current_layout, deal, ending_from, receive, secrets_in, send, start_match,
}

test "the last join restores the page, and the table can play again" with scenarios {
  with_server(() => {
    table = start_match(secret_page)
    for turn, pair in ["αβ", "βγ", "γδ", "δε", "εζ"] { carry(turn, "tape {table.letters(pair)}") }
    told = receive("cy") + receive("ann")
    expect told.contains("* The page is restored, after 5 turns. Joins made: 5 of 5. Tape left: 3.")
    expect told.contains("  1 |αβγδεζ|\n  2 |ηθικλμ|\n* To play again")
    expect send("ann", "pass") == "! No match is on.\n"

    _ = deal("Dear Mara")
    expect answer_to("ann", "look").contains("Joins to go: 8. Tape left: 3.\n* Your turn")
  })
}

test "handing in the right layout restores the page, in one turn and with no tape" with scenarios {
  with_server(() => {
    table = start_match()
    _ = send("bo", "lay {table.letters("abcdef")}")
    views = ["hal", "bo", "cy"].map(name => (name, answer_to(name, "layout")))
    _ = send("ann", "submit")
    for (name, view) in views {
      told = receive(name)
      expect told.starts_with("* ann proposes handing in the layout.\n{view}* ")
      expect told.ends_with("`yes submit 1` or `no submit 1`.\n")
    }

    _ = send("cy", "yes submit 1")
    expect ending_from("The page is restored") == """
      after 1 turn. Joins made: 0 of 5. Tape left: 3.
           {table.letters("abcdef").replace(" ", "")}
        1 |abcdef|
        2 |ghijkl|
      """
  })
}

test "identical strips restore the page in any order, but right pairs alone don't" with scenarios {
  with_server(() => {
    table = start_match("abaca")
    [first, b, second, c, third] = table.letters("abaca").words().list() else panic("five strips")
    twins = [first, second, third]
    (i, j, k) = each((0, 1, 2), (0, 2, 1), (1, 0, 2), (1, 2, 0), (2, 0, 1), (2, 1, 0))
    is_right = each(true, false)
    (early, late) = if is_right { (b, c) } else { (c, b) }
    _ = send("ann", "lay {twins[i]} {early} {twins[j]} {late} {twins[k]}")
    carry(0, "submit")
    if is_right {
      expect ending_from("The page is restored").ends_with("|abaca|")
    } else {
      expect ending_from("The attempt is handed in").ends_with("\nPairs right: 4 of 4.")
    }
  })
}

test "a match that's lost or given up ends with the attempt beside the original" with scenarios {
  with_server(() => {
    table = start_match(secret_page)
    carry(0, "tape {table.letters("αβ")}")
    shown = current_layout()
    verdict = each("The tape has run out, after 4", "The team gives up, after 2")
    if verdict.contains("tape") {
      for at, pair in ["ζγ", "ζδ", "ζε"] { carry(at + 1, "tape {table.letters(pair)}") }
    } else {
      carry(1, "resign")
    }

    ending = receive("hal").cut_text(verdict).1 else panic("the match isn't over")
    lines = ending.lines()
    expect lines[0].contains("Joins made: 1 of 5.")
    expect lines[1] == "     Your attempt   The original"
    expect lines[2].trim() == shown.replace(" ", "")
    expect lines[3].cut_text("| |").0.contains("αβ") and lines[3].ends_with("| |αβγδεζ      |")
    expect secrets_in(lines[3]).char_count() == 12
  })
}

test "a team that gives up or hands in a wrong layout is shown it, and which pairs are wrong"
    with scenarios {
  with_server(() => {
    table = start_match()
    _ = send("bo", "lay {table.letters("defabc")}")
    is_handed_in = each(true, false)
    if is_handed_in {
      _ = send("ann", "submit")
      expect answer_to("cy", "lay {table.letters("abcdef")}")
        == "! The layout can't change while the team votes on handing it in.\n"
      _ = send("bo", "yes submit 1")
    } else {
      carry(0, "resign")
    }

    verdict = if is_handed_in { "The attempt is handed in" } else { "The team gives up" }
    expect ending_from(verdict) == """
      after 1 turn. Joins made: 0 of 5. Tape left: 3.
           Your attempt   The original
           {table.letters("defabc").replace(" ", "")}
        1 |defabc      | |abcdef      |
        2 |jklghi      | |ghijkl      |
      Pairs right: 4 of 5. Wrong: {table.letters("fa")}.
      """
  })
}

test "wrong joins move nothing, and running out of tape never restores the page" with scenarios {
  with_server(() => {
    table = start_match()
    _ = send("ann", "lay {table.letters("abcdef")}")
    for turn, pair in ["ba", "cb", "dc"] {
      expect current_layout() == table.letters("abcdef")
      carry(turn, "tape {table.letters(pair)}")
    }

    expect ending_from("The tape has run out") == """
      after 3 turns. Joins made: 0 of 5. Tape left: 0.
           Your attempt   The original
           {table.letters("abcdef").replace(" ", "")}
        1 |abcdef      | |abcdef      |
        2 |ghijkl      | |ghijkl      |
      Pairs right: 5 of 5.
      """
  })
}

test "an attempt's narrower rows are filled out, but not the original or a restored page"
    with scenarios {
  with_server(() => {
    table = start_match("😀😀😀 love\nabcdefgh")
    _ = send("ann", "lay {table.letters("abcdefgh", row: 1)}")
    if each(true, false) {
      carry(0, "resign")
      expect ending_from("The team gives up") == """
        after 1 turn. Joins made: 0 of 7. Tape left: 3.
             Your attempt   The original
             {table.letters("abc", row: 1)} {table.letters("defgh", row: 1).replace(" ", "")}
          1 |😀😀😀 love|  |😀😀😀 love|
          2 |a·b·c·defgh|  |abcdefgh   |
        Pairs right: 7 of 7.
        """
    } else {
      carry(0, "submit")
      expect ending_from("The page is restored") == """
        after 1 turn. Joins made: 0 of 7. Tape left: 3.
          1 |😀😀😀 love|
          2 |abcdefgh   |
        """
    }
  })
}

// Lays out a page's strips so that its first row reads correctly, and then ends the match by this
// proposal. Returns the strips' letters, from left to right.
fn end_in_true_order(text: Str, proposal: Str) -> Text {
  letters = start_match(text).letters(text.lines()[0])
  _ = send("ann", "lay {letters}")
  carry(0, proposal)
  letters
}

test "a narrow ending's frames are widened to their titles, unless the attempt is filled out"
    with scenarios {
  with_server(() => {
    (text, rows) = each(
      ("鍵は青", "  1 |鍵は青      | |鍵は青      |"),
      ("a鍵c\ndef", "  1 |a鍵c|         |a鍵c|\n  2 |de·f|         |def |"),
      ("a·c\ndef", "  1 |a·c         | |a·c         |\n  2 |def         | |def         |"),
    )
    _ = end_in_true_order(text, "resign")
    expect ending_from("The team gives up").ends_with("\n{rows}\nPairs right: 2 of 2.")
  })
}

test "a restored page keeps its letters if its strips line up, even if the host wrote a `·`"
    with scenarios {
  with_server(() => {
    (text, gap, rows) =
      each(("鍵は青", " ", "  1 |鍵は青|"), ("a·c\ndef", "", "  1 |a·c|\n  2 |def|"))
    letters = end_in_true_order(text, "submit").replace(" ", gap)
    expect ending_from("The page is restored").ends_with(".\n     {letters}\n{rows}")
  })
}
