// Opening a table, joining it and starting a match.
import server/scenarios { close, write_bytes }
import ../main { with_server }
import ./helpers { answer_to, gather, open_table, receive, send, send_at_once }

test "each host gets a table of their own, and only one" with scenarios {
  with_server(() => {
    expect receive("hal").starts_with("Strips of a Letter.")
    expect open_table("hal") != open_table("hope")
    expect send("hal", "host hal") == "! You are already at a table.\n"
  })
}

test "players join by the code, and only their own table hears them" with scenarios {
  with_server(() => {
    code = open_table("hal")
    _ = open_table("hope")
    expect send("ann", "say hello").ends_with("! Host or join a table first.\n")
    seated = send("ann", "join {code} ann")
    expect seated.lines()[0] == "You are at table {code}. Host: hal. Players: ann."
    expect send("bo", "join {code} ANN").ends_with("! Someone at that table has that name.\n")
    expect send("ann", "say hello") == "<ann> hello\n"
    expect receive("hal") == "* ann joins.\n<ann> hello\n"
    expect receive("hope") == "" and receive("bo") == ""

    close("ann")
    expect receive("hal") == "* ann has left.\n"
    expect send("hal", "who") == "Host: hal. Players: none yet.\n"
  })
}

test "an empty table is cleared away, and a wrong code closes the connection" with scenarios {
  with_server(() => {
    code = open_table("hal")
    _ = send("hal", "quit")
    close("hal")
    _ = receive("ann")
    reply = write_bytes("ann", "join {code} ann\n", 1s)
    expect reply.bytes() == "! No table has that code.\n"
    expect reply.is_closed()
  })
}

test "of eight who join at once, six get a seat" with scenarios {
  with_server(() => {
    code = open_table("hal")
    replies = send_at_once(List.filled_by(8, i => ("p{i}", "join {code} p{i}")))
    expect replies.count(reply => reply.contains("You are at table")) == 6
    expect replies.count(reply => reply.contains("already has 6 players")) == 2
  })
}

test "names with vowel marks can share a table, but not twice" with scenarios {
  with_server(() => {
    code = open_table("hal")
    for at, name in ["राम", "தமிழ்", "น้ำ"] {
      expect answer_to("p{at}", "join {code} {name}").starts_with("You are at table")
    }

    expect answer_to("di", "join {code} राम") == "! Someone at that table has that name.\n"
    for name in ["\u{93e}म", "x{"\u{301}".repeat(5)}", "a\u{fe0f}"] {
      expect send("di", "join {code} {name}").starts_with("! A name is up to 20 letters or digits")
    }

    expect answer_to("hal", "who") == "Host: hal. Players: राम, தமிழ், น้ำ.\n"
    expect send("di", "host राम").starts_with("You are hosting")
  })
}

test "a match needs its host, three players and a page with a strip for each" with scenarios {
  with_server(() => {
    code = gather().code
    expect send("ann", "start") == "! Only the host can do that.\n"
    expect send("ann", "look") == "! No match is on.\n"
    expect send("hal", "start") == "! Supply a page first, with `page`.\n"
    expect send("hal", "page\nab\n.\nstart").ends_with("too narrow for a strip each.\n")
    _ = send("hal", "page\nabc\n.")
    close("cy")
    expect send("hal", "start").ends_with("! A match needs at least 3 players.\n")
    _ = send("cy", "join {code} cy")
    expect send("hal", "start").contains("* The page is shredded")
    expect send("hal", "start") == "! That table is in the middle of a match.\n"
    expect send("di", "join {code} di").ends_with("! That table is in the middle of a match.\n")
  })
}
