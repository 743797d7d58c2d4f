// Connections that die without closing, and slow ones that have to be kept.
import net
import random
import server/scenarios { close, wait, write_bytes }
import ../main { with_server }
import ./helpers { Table, open_table, receive, send, start_match }
import ./laptop { Laptop, Receipts, network_capacity, take_up_to, with_laptop }

// Starts a match in which bo plays on the laptop, which has taken all that it's been sent.
fn start_match_with(laptop: net.Conn) -> Table {
  table = start_match()
  laptop.add("{table.rejoins["bo"]}\n")
  expect receive("hal").ends_with("* bo is back.\n")
  _ = take_up_to(laptop, network_capacity)
  table
}

test "a player whose connection goes dead misses their turn, but one who is thinking doesn't"
    with scenarios, Laptop = Receipts {} {
  with_laptop(laptop => {
    table = start_match_with(laptop)
    wait(1h)
    expect send("ann", "pass").ends_with("* It's bo's turn.\n")
    for _ in 0..17 {
      _ = send("cy", "say hello")
      wait(5s)
    }

    expect receive("ann")
      .contains("* bo has left.\n* bo is away, and misses a turn.\n* It's cy's turn.\n")
    close("bo")
    expect send("bo", table.rejoins["bo"]).contains("Your strips\n     C   D\n")
    wait(1h)
    expect send("bo", "who") == "Host: hal. Players: ann, bo, cy.\n"
  })
}

test "a vote doesn't hang on a connection that has gone dead" with scenarios, Laptop = Receipts {} {
  with_laptop(laptop => {
    _ = start_match_with(laptop)
    _ = send("ann", "tape A B")
    _ = send("cy", "no A B")
    wait(89s)
    expect receive("hal").contains("* bo has left.\n* The proposal is voted down.\n")
    expect send("hal", "look").contains("Tape left: 3.")
  })
}

test "whatever is said, a place is lost just when its machine has taken nothing for a minute" (
  seed: Int,
) with scenarios, Laptop = Receipts {} {
  var rng = random.new(seed)
  with_laptop(bo => {
    code = open_table("hal")
    bo.add("join {code} bo\n{["", "say hel"][rng.below(2)]}")
    expect receive("hal") == "* bo joins.\n"
    _ = take_up_to(bo, 1000)

    // A flood is more than the network holds, so that the server's writes have to wait.
    talk_chance = [0.02, 0.2, 1.0][rng.below(3)]
    (flood_at, dies_at) = (rng.below(60), rng.below(40))
    var waiting = 0, stalled_since = Clock.monotonic()
    for step in 0..70 {
      wait(Duration.from_ms(rng.below(8000)))
      stall = Clock.monotonic() - stalled_since
      if waiting > 0 and step < dies_at and (stall > 50s or rng.chance(0.1)) {
        waiting -= take_up_to(bo, if rng.chance(0.5) { waiting } else { waiting.ceil_div(2) })
        stalled_since = Clock.monotonic()
      }

      if waiting == 0 { stalled_since = Clock.monotonic() }
      speech = if step == flood_at {
        "say {"x".repeat(4000)}\n".repeat(20)
      } else if rng.chance(talk_chance) {
        "say {"x".repeat(rng.between(1, 500))}\n"
      } else {
        ""
      }

      told = write_bytes("hal", speech, 10ms).bytes()
      if told.contains("* bo has left.") {
        expect waiting > 0 and Clock.monotonic() - stalled_since >= 60s
        return
      }

      expect Clock.monotonic() - stalled_since <= 90s
      waiting += told.size
    }
  })
}

test "a flood doesn't hide that a machine has just taken a little"
    with scenarios, Laptop = Receipts {} {
  with_laptop(bo => {
    bo.add("join {open_table("hal")} bo\n")
    _ = send("hal", "say {"x".repeat(1000)}")
    wait(55s)
    _ = take_up_to(bo, 1)
    _ = send("hal", "say {"x".repeat(4000)}\n".repeat(20))
    wait(55s)
    expect send("hal", "who") == "Host: hal. Players: bo.\n"
    wait(30s)
    expect receive("hal") == "* bo has left.\n"
  })
}

test "someone at no table who never reads is dropped once a write has waited a minute"
    with scenarios {
  with_server(() => {
    visitor = net.connect("127.0.0.1", 8090)
    visitor.add("help\n".repeat(60))
    wait(55s)
    expect Net.write(visitor, "help\n") is :sent
    wait(10s)
    expect Net.write(visitor, "help\n") is :closed
  })
}

test "someone at no table has their ten minutes, even if their machine takes nothing"
    with scenarios, Laptop = Receipts {} {
  with_laptop(visitor => {
    wait(9m)
    visitor.add("host hope\n")
    wait(1s)
    expect visitor.next() is some(told) and told.contains("You are hosting")
  })
}
