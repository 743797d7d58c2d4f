// What each person is shown of the strips.
import server/scenarios
import ../main { with_server }
import ../samples { secret_page }
import ./helpers { answer_to, gather, players, receive, rows_seen, secrets_in, send, start_match }

test "each character is shown to exactly one player, and none to the host" with scenarios {
  with_server(() => {
    _ = gather()
    expect secrets_in(send("hal", "page\n{secret_page}\n.\nstart\nlook A B C D E F")) == ""
    seen = players[..3].map(name => secrets_in(receive(name)))
    expect seen.join("").char_list().sorted() == secrets_in(secret_page).char_list()
    expect secrets_in(send("ann", "look A B C D E F")) == seen[0]
    expect send("ann", "look G") == "! There's no such strip.\n"
    expect send("ann", "look A A") == "! A strip can't be in two places.\n"
  })
}

test "a proposal shows nothing new, and nor does a wrong join, but a correct one is public"
    with scenarios {
  with_server(() => {
    table = start_match(secret_page)
    (right, wrong) = (table.letters("αβ"), table.letters("βα"))
    _ = send("ann", "tape {wrong}")
    expect receive("bo").ends_with("Type `yes {wrong}` or `no {wrong}`.\n")
    expect send("bo", "yes {wrong}").contains("* {wrong} doesn't fit. Tape left: 2.\n")
    _ = send("bo", "tape {right}")
    expect secrets_in(receive("hal")) == ""

    _ = send("cy", "yes {right}")
    expect receive("hal").contains("fits!\n     {right.replace(" ", "")}\n  1 |αβ|\n  2 |ηθ|\n")
    board = send("hal", "look")
    expect secrets_in(board) == "αβηθ"
    expect board.contains("Joins to go: 4. Tape left: 2. Didn't fit: {wrong}.\n")
  })
}

test "each letter stands over its own wide strip, once the strip can be seen" with scenarios {
  with_server(() => {
    _ = start_match("鍵は青い鉢の下にある")
    hand = ["A", "B", "C", "D"].map(strip => copy rows_seen("ann", strip)[0]).join("")
    expect send("ann", "look A B C D") == "     A B C D\n  1 |{hand}|\n"
    expect send("ann", "layout") == "     A B C D EFGHIJ\n  1 |{hand}░░░░░░|\n"
    expect answer_to("hal", "layout") == "     ABCDEFGHIJ\n  1 |░░░░░░░░░░|\n"

    _ = send("ann", "pass")
    _ = send("bo", "read E 1")
    expect answer_to("ann", "layout").starts_with("     A B C D E FGHIJ\n")
  })
}

test "a strip is only as wide as the rows that the viewer can see" with scenarios {
  with_server(() => {
    strip = start_match("a鍵cdef\nghijkl").letters("鍵")
    seat = ("ABCDEF".find(strip[0]) else panic("it's a strip")) / 2
    expect rows_seen(players[seat], strip) == ["鍵", "h·"]

    for before in players[..seat] { _ = send(before, "pass") }
    (row, quoted, seen) = each((2, "h", "░ h"), (1, "鍵", "鍵 ░░"))
    expect answer_to(players[seat], "read {strip} {row}").contains("row {row}: |{quoted}|\n")
    for other in ["hal", players[(seat + 1) % 3]] {
      expect rows_seen(other, strip).join(" ") == seen
    }
  })
}

test "the widest page's board takes two bands, and its layout one frame" with scenarios {
  with_server(() => {
    _ = start_match("x".repeat(80))
    expect send("hal", "look").starts_with("""
      Held by ann: A B C D E F G, bo: H I J K L M N, cy: O P Q R S T
           A      B      C      D      E      F      G      H      I      J      K
        1{" |░░░░|".repeat(11)}
           L      M      N      O      P      Q      R      S      T
        1{" |░░░░|".repeat(9)}
      Layout:
      """)
    expect send("hal", "layout") == """
           A   B   C   D   E   F   G   H   I   J   K   L   M   N   O   P   Q   R   S   T
        1 |{"░".repeat(80)}|

      """
  })
}
