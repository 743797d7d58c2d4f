// The simulated network says that every write is acknowledged at once. So this adds a laptop, which
// only takes what's read by `take_up_to`. If that's never called, its connection is dead.
import fake_net { Network }
import net
import server/scenarios { wait }
import ../main { run_main }

pub shared port Laptop = Receipts { add, taken }

pub data Receipts { bytes: Int = 0 }

fn Receipts.add(edit self, bytes: Int) { @bytes += bytes }

fn Receipts.taken(self) -> Int { @bytes }

pub const network_capacity = 64 << 10  // Beyond this, a write has to wait.

data LaptopNet {}

LaptopNet is Net {
  forward listen,
    listen_as,
    accept,
    connect,
    connect_public,
    read,
    write,
    write_pieces,
    write_counted,
    read_some,
    peek,
    write_some,
    wait_for_any,
    wait_for_close,
    bytes_written,
    peer_key,
    cancel_on_close,
    shutdown,
    cancel_holder,
    close,
    reset_on_close,
    is_open,
    keep_open,
    attach_to_task

  fn unacked_bytes(self, socket: net.Conn) -> Int {
    if Network.across(socket.id()) != "laptop" { return 0 }
    min(Net.bytes_written(socket) - Laptop.taken(), network_capacity)
  }
}

fn main_on_laptop_net() -> u8 {
  with Net = LaptopNet {} { run_main() }
}

pub fn with_laptop(scenario: fn(net.Conn)) {
  scenarios.run(main_on_laptop_net, settings: ["--listen", "0.0.0.0:8090"], () => {
    scenario(scenarios.host("laptop").run_function(() => net.connect("server", 8090)))
  })
}

// Takes up to this much of what's on its way to the laptop, and returns how much that was.
pub fn take_up_to(laptop: net.Conn, limit: Int) -> Int {
  var taken = List<u8>()
  while taken.size < limit {
    wait(1ms)  // The server may have more, now that there's room.
    if Net.read_some(laptop, edit taken, limit - taken.size) is not :ok(1..) { break }
  }

  Laptop.add(taken.size)
  taken.size
}
