// Rearranging the layout with `lay`, and taking that back with `undo`.
import server/scenarios { close }
import ../main { with_server }
import ./helpers {
  answer_to, carry, catch_up, current_layout, deal, layout_after, layout_in, open_table, players,
  receive, rows_seen, send, send_at_once, six_strips, start_match, waiting_for, word_after,
}

test "the layout starts in letter order, and `layout` draws it as `look` would" with scenarios {
  with_server(() => {
    _ = open_table("hope")
    expect send("hope", "layout") == "! No match is on.\n"
    table = start_match()
    expect current_layout() == "A B C D E F" and not send("hal", "look").contains("Turns left")
    carry(0, "tape {table.letters("ab")}")
    expect current_layout().contains(table.letters("ab"))
    for name in ["hal", "ann", "bo", "cy"] {
      expect answer_to(name, "layout") == answer_to(name, "look {current_layout()}")
    }
  })
}

test "any player can lay out strips, which costs nothing and shows no row" with scenarios {
  with_server(() => {
    table = start_match()
    told = "* cy lays out D A F.\nLayout: B C D A F E\n"
    expect send("cy", "lay d a f") == told
    for name in ["hal", "ann", "bo"] { expect receive(name) == told }
    expect waiting_for() == "* It's ann's turn."

    expect send("hal", "layout") == "     BCDAFE\n  1 |░░░░░░|\n  2 |░░░░░░|\n"
    (c, d) = (rows_seen("bo", "C"), rows_seen("bo", "D"))
    expect send("bo", "layout") == "     BCDAFE\n  1 |░{c[0]}{d[0]}░░░|\n  2 |░{c[1]}{d[1]}░░░|\n"

    for line in ["lay", "lay A"] {
      expect send("ann", line) == "! Name at least two strips, as in `lay C F A`.\n"
    }

    expect send("ann", "lay A A") == "! A strip can't be in two places.\n"
    expect send("ann", "lay A Z") == "! There's no such strip.\n"
    expect send("hal", "lay A B") == "! The host knows the page, and so only watches.\n"

    close("bo")
    expect layout_in(send("bo", table.rejoins["bo"])) == "B C D A F E"
  })
}

test "a taped piece is laid out as a whole, and can't be parted or reordered" with scenarios {
  with_server(() => {
    table = start_match()
    _ = send("ann", "lay {table.letters("fedcba")}")
    carry(0, "tape {table.letters("ab")}")
    expect current_layout() == table.letters("fedcab")

    expect answer_to("ann", "lay {table.letters("ba")}")
      == "! Strips that are taped together can't change their order.\n"
    expect send("ann", "lay {table.letters("afb")}")
      == "! Nothing can go between strips that are taped together.\n"
    expect layout_in(send("ann", "lay {table.letters("fb")}")) == table.letters("fabedc")
    expect layout_in(send("ann", "lay {table.letters("abc")}")) == table.letters("fabced")
  })
}

test "when players lay out strips at once, everyone hears the same orders" with scenarios {
  with_server(() => {
    _ = start_match()
    replies = send_at_once([("ann", "lay B A"), ("bo", "lay D C"), ("cy", "lay F E")])
    told = receive("hal")
    expect told.count("lays out") == 3 and layout_in(told) == "B A D C F E"
    for seat, reply in replies { expect reply + receive(players[seat]) == told }
  })
}

const nothing_to_undo: Str = "! There's no `lay` to take back.\n"

test "any player can take back a `lay`, which costs nothing" with scenarios {
  with_server(() => {
    _ = start_match()
    expect send("bo", "help").contains("\n  undo ")
    expect layout_after("cy", "lay D A F") == "B C D A F E"
    catch_up()
    told = "* bo takes back a `lay`.\nLayout: A B C D E F\n"
    expect send("bo", "undo") == told
    for name in ["hal", "ann", "cy"] { expect receive(name) == told }
    expect send("hal", "look").ends_with("Tape left: 3.\n* It's ann's turn.\n")
    expect send("bo", "undo") == nothing_to_undo
    for name in ["hal", "ann", "cy"] { expect receive(name) == "" }
  })
}

test "each `undo` goes one `lay` further back, and there's no redo" with scenarios {
  with_server(() => {
    _ = start_match()
    expect layout_after("ann", "lay D A F\nlay E B") == "C D A F E B"
    expect layout_after("bo", "undo") == "B C D A F E"
    expect layout_after("cy", "lay F C") == "B D A F C E"
    expect layout_after("ann", "undo") == "B C D A F E"
    expect layout_after("cy", "UNDO") == "A B C D E F"
    expect answer_to("bo", "undo") == nothing_to_undo
  })
}

test "a `lay` that's refused or moves nothing isn't one to take back" with scenarios {
  with_server(() => {
    _ = start_match()
    expect send("ann", "lay B A\nlay B A\nlay A Z").ends_with("! There's no such strip.\n")
    expect layout_after("ann", "undo") == "A B C D E F"
    expect send("ann", "undo") == nothing_to_undo
  })
}

test "only a player's plain `undo` takes back a `lay`, even if its maker has left" with scenarios {
  with_server(() => {
    table = start_match()
    _ = send("bo", "lay F A")
    close("bo")
    expect answer_to("hal", "undo") == "! The host knows the page, and so only watches.\n"
    expect answer_to("cy", "undo 2") == "! That isn't a command. Type `help` for the list.\n"
    expect current_layout() == "B C D E F A"
    expect layout_after("cy", "undo") == "A B C D E F"
    expect layout_in(send("bo", table.rejoins["bo"])) == "A B C D E F"
  })
}

test "a match only remembers the last 10 lays" with scenarios {
  with_server(() => {
    _ = start_match()
    _ = send("ann", "{"lay B A\nlay A B\n".repeat(5)}lay B A")
    for _ in 0..5 {
      expect layout_after("ann", "undo") == "A B C D E F"
      expect layout_after("ann", "undo") == "B A C D E F"
    }

    expect send("ann", "undo") == nothing_to_undo
    expect current_layout() == "B A C D E F"
  })
}

test "`undo` works with no turns left, and takes back nothing but the `lay`" with scenarios {
  with_server(() => {
    _ = start_match(turn_limit: 1)
    expect layout_after("ann", "lay C A\nread A 1") == "B C A D E F"
    expect layout_after("cy", "undo") == "A B C D E F"
    row = rows_seen("ann", "A")[0]
    for name in ["hal", "bo", "cy"] { expect rows_seen(name, "A") == [copy row, "░"] }
    expect waiting_for().starts_with("* It's bo's turn. Turns left: 0.")
  })
}

test "no `lay` can be taken back once its match is over" with scenarios {
  with_server(() => {
    _ = start_match()
    _ = send("ann", "lay B A")
    carry(0, "resign")
    expect answer_to("cy", "undo") == "! No match is on.\n"
    _ = deal(six_strips)
    expect answer_to("cy", "undo") == nothing_to_undo
  })
}

test "`undo` waits for the vote on a `submit`, and for no other" with scenarios {
  with_server(() => {
    _ = start_match()
    _ = send("ann", "lay B A\nlay D C\nsubmit")
    expect answer_to("cy", "undo")
      == "! The layout can't change while the team votes on handing it in.\n"
    expect current_layout() == "B A D C E F"
    _ = send("ann", "pass")
    _ = send("bo", each("resign", "tape A B"))
    waiting = waiting_for()
    expect layout_after("cy", "undo") == "B A C D E F"
    expect waiting_for() == waiting and waiting.contains("are voting")
  })
}

test "`undo` parts nothing that's been taped since, and gives no tape back" with scenarios {
  with_server(() => {
    table = start_match()
    _ = send("ann", "lay {table.letters("fedcba")}\nlay {table.letters("abcdef")}")
    for turn, pair in ["ab", "dc"] { carry(turn, "tape {table.letters(pair)}") }
    expect layout_after("bo", "undo") == table.letters("fedcab")
    expect answer_to("hal", "look").contains("Joins to go: 4. Tape left: 2.")
  })
}

test "when three players take back two lays at once, each is taken back once" with scenarios {
  with_server(() => {
    _ = start_match()
    _ = send("ann", "lay B A\nlay D C")
    catch_up()
    replies = send_at_once([("ann", "undo"), ("bo", "undo"), ("cy", "undo")])
    told = receive("hal")
    expect told.lines().filter_map(line => line.strip_prefix("Layout: ")).join(", ")
      == "B A C D E F, A B C D E F"
    heard = List.filled_by(3, seat => replies[seat] + receive(players[seat]))
    expect heard.sorted() == [copy told, copy told, told + nothing_to_undo]
  })
}

test "if a `lay` or an `undo` crosses a `submit`, what's handed in is what the voters were shown"
    with scenarios {
  with_server(() => {
    table = start_match()
    _ = send("ann", "lay {table.letters("fedcba")}\nlay {table.letters("abcdef")}")
    _ = send_at_once([("ann", "submit"), ("bo", each("lay {table.letters("fa")}", "undo"))])
    shown = word_after(receive("cy"), "handing in the layout.")
    ending = send("cy", "yes submit 1")
    expect ending.lines().any(line => line.trim() == shown)
    expect ending.contains("restored") == (shown == table.letters("abcdef").replace(" ", ""))
  })
}
