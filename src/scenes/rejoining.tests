// Leaving a table, and coming back with a key.
import server/scenarios { close, wait, write_bytes }
import ../main { with_server }
import ../samples { secret_page }
import ./helpers {
  answer_to, deal, gather, players, receive, secrets_in, send, send_at_once, six_strips,
  start_match,
}

test "a player who drops out is skipped, and comes back to the same strips" with scenarios {
  with_server(() => {
    rejoin = start_match(secret_page).rejoins["ann"]
    hand = secrets_in(send("ann", "look"))
    close("ann")
    expect receive("cy")
      == "* ann has left.\n* ann is away, and misses a turn.\n* It's bo's turn.\n"
    expect send("cy", "who") == "Host: hal. Players: ann (away), bo, cy.\n"

    guess = write_bytes("eve", "{rejoin[..rejoin.size - 1]}x\n", 1s)
    expect guess.bytes().ends_with("! No place is being kept for that code and key.\n")
    expect guess.is_closed()
    expect secrets_in(send("ann", rejoin)) == hand
    expect receive("cy") == "* ann is back.\n"
  })
}

test "of several connections with one key, exactly one keeps the seat" with scenarios {
  with_server(() => {
    rejoin = start_match(secret_page).rejoins["ann"]
    _ = send_at_once([("ann0", rejoin), ("ann1", rejoin)])
    expect receive("ann") == "! You have rejoined from somewhere else.\n"
    expect ["ann0", "ann1"].count(name => send(name, "look").contains("Your strips")) == 1
    expect send("cy", "who").ends_with("Players: ann, bo, cy.\n")
  })
}

test "the host can come back too" with scenarios {
  with_server(() => {
    table = gather()
    close("hal")
    _ = send("hal", table.rejoins["hal"])
    _ = deal(secret_page)
    expect send("hal", "look").ends_with("* It's ann's turn.\n")
  })
}

test "a match can end without its host, who can then come back and start another" with scenarios {
  with_server(() => {
    table = start_match()
    _ = send("hal", "quit")
    close("hal")
    expect answer_to("ann", "who") == "Host: hal (away). Players: ann, bo, cy.\n"
    _ = send("ann", "resign")
    expect send("bo", "no resign\nyes resign").contains("* The team gives up, after 1 turn.")

    expect answer_to("hal", table.rejoins["hal"]) == "* hal is back.\n"
    expect deal("Dear Mara").ends_with("* It's ann's turn.\n")
  })
}

test "a player who leaves before the match loses their seat, and joins again at the end"
    with scenarios {
  with_server(() => {
    table = gather()
    _ = send("hal", "page\n{six_strips}\n.")
    _ = send("ann", "quit")
    close("ann")
    expect answer_to("ann", table.rejoins["ann"])
      == "! No place is being kept for that code and key.\n"

    close("ann")
    _ = send("ann", "join {table.code} ann")
    expect send("ann", "who") == "Host: hal. Players: bo, cy, ann.\n"
    expect send("hal", "start").ends_with("* It's bo's turn.\n")
  })
}

test "a match that everyone has left is kept for an hour" with scenarios {
  with_server(() => {
    rejoin = start_match(secret_page).rejoins["ann"]
    for name in players[..3] { close(name) }
    close("hal")
    wait(59m)
    expect send("ann", rejoin).contains("Your strips")
    wait(2h)
    expect send("ann", "look").contains("* Your turn")
    close("ann")
    wait(62m)
    expect send("ann", rejoin).ends_with("! No place is being kept for that code and key.\n")
  })
}
