// Taking turns to read, ask and offer, and the limit on turns.
import server/scenarios { close }
import ../main { with_server }
import ../samples { secret_page }
import ./helpers {
  answer_to, catch_up, deal, gather, layout_in, players, receive, rows_seen, secrets_in, send,
  six_strips, start_match, twelve_strips,
}

test "a row that's read out is heard by all, and stays on their boards" with scenarios {
  with_server(() => {
    _ = start_match(secret_page)
    row = secrets_in(send("ann", "look A")).char_list()[1]
    expect send("bo", "read C 1") == "! It isn't your turn.\n"
    expect send("hal", "read A 1") == "! The host knows the page, and so only watches.\n"
    expect send("ann", "read A 2") == "* ann reads A, row 2: |{row}|\n* It's bo's turn.\n"
    expect receive("bo").starts_with("* ann reads A, row 2: |{row}|\n* Your turn")
    expect secrets_in(send("bo", "look A B")) == "{row}"
    expect secrets_in(answer_to("hal", "look")) == "{row}"

    expect send("cy", "skip").ends_with("! Only the host can do that.\n")
    expect send("hal", "skip").ends_with("* bo passes.\n* It's cy's turn.\n")
  })
}

test "an answer is read out after the row that it continues" with scenarios {
  with_server(() => {
    _ = start_match(secret_page)
    answer = secrets_in(send("cy", "look E")).char_list()[0]
    row = secrets_in(send("ann", "read A 1"))
    expect send("bo", "ask A 1")
      .contains("* bo asks who can continue A, row 1: |{row}|  (`offer STRIP 1`)\n")
    catch_up()
    _ = send("cy", "offer E 1")
    expect receive("ann") == "* cy offers E, making A E, row 1: |{row}{answer}|\n"
  })
}

// Row 1 of A is asked about, and then row 2 of E.
fn ask_twice() {
  for turn, line in ["read A 1", "read E 2", "ask A 1", "ask E 2"] {
    expect not answer_to(players[turn % 3], line).starts_with("!")
  }
}

test "a slow offer doesn't read out the next question's row" with scenarios {
  with_server(() => {
    _ = start_match(twelve_strips)
    ask_twice()
    for slow in ["offer I 1", "offer I"] {
      expect answer_to("cy", slow)
        == "! An offer has to name the open question's row. Type `offer STRIP 2`.\n"
    }

    expect rows_seen("hal", "I") == ["░", "░"]
    expect send("cy", "offer I 2").starts_with("* cy offers I, making E I, row 2: ")
    expect rows_seen("hal", "I") == ["░", rows_seen("cy", "I")[1]]
  })
}

test "a player who was cut off is told the open question, and so is anyone who looks"
    with scenarios {
  with_server(() => {
    table = start_match(twelve_strips)
    expect not answer_to("hal", "look").contains("continue")
    ask_twice()
    question = "who can continue E, row 2: |{rows_seen("bo", "E")[1]}|  (`offer STRIP 2`)\n"
    close("cy")
    expect send("cy", table.rejoins["cy"]).contains(question)
    expect answer_to("hal", "look").contains(question)
  })
}

test "when the turns run out, the team can still lay out the strips and hand them in"
    with scenarios {
  with_server(() => {
    code = gather().code
    _ = send("hal", "page\n{six_strips}\n.")
    for line in ["start 0", "start 1000", "start x"] {
      expect answer_to("hal", line) == "! A limit on turns is a whole number from 1 to 999.\n"
    }

    expect send("hal", "start 2").ends_with("Turns left: 2.\n* It's ann's turn. Turns left: 2.\n")
    close("bo")
    expect send("ann", "read A 1").ends_with("misses a turn.\n* It's cy's turn. Turns left: 1.\n")
    expect receive("cy").ends_with("`tape LEFT RIGHT` or `pass`. Turns left: 1.\n")
    at_zero = "Turns left: 0. A turn can only be `submit`, `resign` or `pass`. "
      + "Offers and `lay` still work.\n"
    expect send("cy", "ask A 1").ends_with("* It's ann's turn. {at_zero}")
    expect receive("ann").ends_with("* Your turn. {at_zero}")
    for line in ["read A 2", "ask A 1", "tape A B"] {
      expect send("ann", line) == "! No turns are left. You can `submit`, `resign` or `pass`.\n"
    }

    expect send("ann", "offer B 1").starts_with("* ann offers B")
    expect layout_in(send("ann", "lay B A")) == "B A C D E F"
    expect send("ann", "pass").ends_with("* It's cy's turn. {at_zero}")
    _ = send("cy", "submit")
    expect answer_to("hal", "look").contains("Tape left: 3. Turns left: 0.\n")
    expect send("ann", "yes submit 1").contains(", after 4 turns.")

    // The limit was only for that match.
    _ = send("bo", "join {code} bo")
    expect deal(six_strips).ends_with("Tape left: 3.\n* It's ann's turn.\n")
  })
}
