// What a connection makes of the lines that it's sent, however fast, slow or long they are.
import runtime
import server/scenarios { wait, write_bytes }
import ../main { with_server }
import ../samples { secret_page }
import ./helpers { gather, open_table, receive, send, start_match }

test "a mistake is explained, and the connection stays open until `quit`" with scenarios {
  with_server(() => {
    _ = receive("ann")
    expect send("ann", "dance") == "! That isn't a command. Type `help` for the list.\n"
    expect send("ann", "x".repeat(5000)) == "! A line can have at most 4096 bytes.\n"
    expect send("ann", "help\r").contains("host NAME")

    reply = write_bytes("ann", "quit\nhelp\n", 1s)
    expect reply.bytes() == "Goodbye.\n"
    expect reply.is_closed()
  })
}

test "no part of an overlong line is taken for a command, however it arrives" with scenarios {
  with_server(() => {
    _ = gather()
    _ = write_bytes("ann", " ".repeat(each(4096, 4097, 4098, 40_000)), 1s)
    _ = send("bo", "say hello")
    _ = write_bytes("ann", "say the ", 1s)
    expect send("ann", "tail\nsay next").ends_with("at most 4096 bytes.\n<ann> next\n")
    expect receive("cy") == "<bo> hello\n<ann> next\n"
  })
}

test "a player who is partway through an overlong line is still told what happens" with scenarios {
  with_server(() => {
    _ = start_match(secret_page)
    _ = write_bytes("bo", "x".repeat(5000), 1s)
    _ = send("ann", "pass")
    expect receive("bo").contains("* Your turn")
  })
}

test "whatever someone has half sent, they hear the table, and a rejoin closes that connection"
    with scenarios {
  with_server(() => {
    who = each("ann", "hal")
    rejoin = start_match(secret_page).rejoins[who]
    before = each("", "page\n", "page\n{"x".repeat(5000)}\n")
    _ = write_bytes(who, before + "x".repeat(each(1, 4096, 4097, 4098, 40_000)), 1s)
    _ = send("bo", "say hello")
    expect receive(who).ends_with("<bo> hello\n")

    _ = send("{who}2", rejoin)
    last = write_bytes(who, "", 1s)
    expect last.bytes() == "! You have rejoined from somewhere else.\n" and last.is_closed()
  })
}

test "a flood is slowed down, and none of it is lost" with scenarios {
  with_server(() => {
    _ = gather()
    _ = write_bytes("ann", "say hi\n".repeat(300), 1s)
    early = receive("bo").count("<ann> hi\n")
    expect 100 <= early < 150
    wait(20s)
    expect early + receive("bo").count("<ann> hi\n") == 300
  })
}

test "only a silent client who isn't at a table is dropped" with scenarios {
  with_server(() => {
    _ = open_table("hal")
    _ = receive("ann")
    wait(11m)
    expect receive("ann") == "! You were silent for too long.\n"
    expect send("hal", "quit") == "Goodbye.\n"
  })
}

test "a player who stops reading is dropped, and doesn't hold up the rest" with scenarios {
  with_server(() => {
    code = open_table("hal")
    _ = send("ann", "join {code} ann")
    for _ in 0..200 {
      expect send("hal", "say {"x".repeat(4000)}").contains("<hal> x")
    }

    wait(2m)
    expect send("hal", "who").ends_with("Players: none yet.\n")
  })
}

test "while memory is short, nothing that anyone sends adds to a backlog" with scenarios {
  with_server(() => {
    is_in_match = each(true, false)
    table = if is_in_match { start_match() } else { gather() }
    for _ in 0..25 {
      _ = send("hal", "say {"x".repeat(4000)}")
      for name in ["ann", "cy"] { _ = receive(name) }
    }

    for name in ["di", "ann2"] { _ = receive(name) }
    runtime.simulate_memory_shortage(true)
    (who, line) = each(
      ("cy", "say hello"),
      ("ann", "pass"),
      ("ann", "tape A B"),
      ("hal", "skip"),
      ("di", "join {table.code} di"),
      ("ann2", table.rejoins["ann"]),
    )
    _ = send(who, line)
    expect receive("bo").ends_with("xxx\n")

    // Once bo has caught up, the table goes on, though memory is still short.
    expect send("bo", "say hello") == "<bo> hello\n"
    if is_in_match { expect send("ann", "pass").contains("* ann passes.") }
  })
}
