// What a vote counts for, and who has one.
import tasks
import server/scenarios { close }
import ../main { with_server }
import ../samples { secret_page }
import ./helpers {
  answer_to, catch_up, current_layout, deal, players, receive, send, send_at_once, six_strips,
  start_match, twelve_strips, waiting_for,
}

test "two votes at once use one length of tape" with scenarios {
  with_server(() => {
    table = start_match(secret_page)
    wrong = table.letters("βα")
    _ = send("ann", "tape {wrong}")
    replies = send_at_once([("bo", "yes {wrong}"), ("cy", "yes {wrong}")])
    expect (replies.join("") + receive("bo") + receive("cy")).count("nothing to vote on") == 1
    expect receive("hal").count("doesn't fit") == 1
    expect send("hal", "look").contains("Tape left: 2.")
  })
}

test "a yes to a join that's been withdrawn doesn't give up the match" with scenarios {
  with_server(() => {
    _ = start_match(twelve_strips)
    _ = send("ann", "tape A B\npass")
    _ = send("bo", "resign")
    _ = send("cy", each("yes", "yes A B"))
    expect waiting_for().starts_with("* The players are voting on giving up")
  })
}

test "a slow yes is refused, and told how to vote on the next proposal" with scenarios {
  with_server(() => {
    _ = start_match(twelve_strips)
    _ = send("ann", "tape A B")
    expect send("bo", "yes a b").contains("* bo votes yes.\n* A B ")
    expect send("bo", "resign").ends_with("with `yes resign` or `no resign`.\n")
    for slow in ["yes A B", "yes"] {
      expect answer_to("cy", slow)
        == "! A vote has to name the open proposal. Type `yes resign` or `no resign`.\n"
    }

    expect send("cy", "look").ends_with("giving up? Type `yes resign` or `no resign`.\n")
    expect send("cy", "yes resign").contains("* The team gives up")
  })
}

test "a slow yes doesn't hand in a later layout, and each match counts from 1" with scenarios {
  with_server(() => {
    _ = start_match()
    _ = send("ann", "submit\npass")
    expect answer_to("cy", "submit") == "! It isn't your turn.\n"
    _ = send("bo", "lay B A\nsubmit")
    for slow in ["yes submit 1", "yes submit"] {
      expect answer_to("cy", slow)
        == "! A vote has to name the open proposal. Type `yes submit 2` or `no submit 2`.\n"
    }

    expect send("cy", "yes submit 2").contains("* To play again")
    _ = deal(six_strips)
    expect current_layout() == "A B C D E F"
    expect send("ann", "submit").ends_with("`yes submit 1` or `no submit 1`.\n")
  })
}

test "a `skip` withdraws a `submit`, and uses up the turn and the number" with scenarios {
  with_server(() => {
    _ = start_match(turn_limit: 5)
    _ = send("ann", "submit")
    _ = send("bo", "no submit 1")
    expect answer_to("hal", "skip")
      == "* hal hurries the table along.\n* ann passes.\n* It's bo's turn. Turns left: 4.\n"
    expect answer_to("cy", "yes submit 1") == "! There's nothing to vote on.\n"
    expect send("bo", "submit").ends_with("`yes submit 2` or `no submit 2`.\n")
  })
}

test "nobody else hears of a vote that names something else" with scenarios {
  with_server(() => {
    _ = start_match(twelve_strips)
    _ = send("ann", "tape A E")
    catch_up()
    for line in ["yes E A", "no resign", "no"] {
      expect answer_to("bo", line)
        == "! A vote has to name the open proposal. Type `yes A E` or `no A E`.\n"
    }

    for name in ["hal", "ann", "cy"] { expect receive(name) == "" }
    _ = send("bo", "no A E")
    expect send("cy", "no A E").contains("* The proposal is voted down.")
    expect answer_to("hal", "look").ends_with("Tape left: 4.\n* It's bo's turn.\n")
  })
}

test "a match isn't given up because all but the proposer are cut off" with scenarios {
  with_server(() => {
    _ = start_match(twelve_strips, player_count: 6)
    _ = send("ann", "resign")
    for name in ["bo", "cy"] { _ = send(name, "no resign") }
    for name in players[1..] { close(name) }
    expect waiting_for() == "* It's ann's turn."
  })
}

test "a proposal is dropped once too few who could carry it are left" with scenarios {
  with_server(() => {
    _ = start_match(twelve_strips, player_count: 6)
    _ = send("ann", "resign")
    for name in ["bo", "cy"] {
      _ = send(name, "no resign")
      close(name)
    }

    expect waiting_for().starts_with("* The players are voting")
    close("di")
    expect receive("hal").starts_with("* di has left.\n* The proposal is voted down.\n")
    expect waiting_for() == "* It's ed's turn."
  })
}

test "a yes stays counted after its voter leaves" with scenarios {
  with_server(() => {
    _ = start_match(twelve_strips, player_count: 5)
    _ = send("ann", "resign")
    _ = send("bo", "yes resign")
    close("bo")
    expect waiting_for().starts_with("* The players are voting")
    expect send("cy", "yes resign").contains("* The team gives up")
  })
}

test "players who are away only become voters by coming back" with scenarios {
  with_server(() => {
    table = start_match(twelve_strips, player_count: 4)
    for name in ["cy", "di"] { close(name) }
    _ = send("ann", "resign")
    are_back = each(true, false)
    if are_back {
      for name in ["cy", "di"] {
        expect send(name, table.rejoins[name]).contains("Type `yes resign`")
      }
    }

    expect send("bo", "yes resign").contains("* The team gives up") == not are_back
    if are_back {
      expect send("cy", "yes resign").contains("* The team gives up")
    }
  })
}

test "a player who is left alone can still play on" with scenarios {
  with_server(() => {
    _ = start_match(twelve_strips)
    for name in ["bo", "cy"] { close(name) }
    expect send("ann", "resign").contains("* The team gives up")
  })
}

test "two yeses of six carry nothing, in whatever order the rest are cut off" with scenarios {
  with_server(() => {
    _ = start_match(twelve_strips, player_count: 6)
    _ = send("ann", "resign")
    _ = simulate(only: [], () => tasks.map_index(5, i => {
      if i == 0 { _ = send("bo", "yes resign") } else { close(players[i + 1]) }
    }))

    expect waiting_for() == "* It's bo's turn."
  })
}
