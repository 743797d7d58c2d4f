// Notices a connection that dies without closing while something is on its way to it. TCP's
// keepalive doesn't probe such a connection, and TCP goes on resending for about 15 minutes.
//
// The socket option `user_timeout` isn't used, since it would also cut keepalive short, and drop
// someone who is only thinking at the first probe that's lost.
import net
import tasks
import server/listener

const max_stall = 1m
const check_interval = 10s  // A stall's minute may be counted from this long after it began.

// Each connection has one of its own, which `send` and `watch` share.
pub shared port Sent = Tally { record, bytes }

// What the system has accepted from us. `Net.bytes_written` also counts a write that's still
// waiting for room, which would pass for something that the client's machine had taken.
pub type Tally { accepted: Int = 0 }

pub fn Tally.new() -> Tally { Tally {} }

fn Tally.record(edit self, accepted: Int) { @accepted = accepted }

fn Tally.bytes(self) -> Int { @accepted }

// Holds nothing back, so that no later read writes something that isn't in the tally.
pub fn send(edit connection: listener.Connection, text: Str) {
  connection.send(text)
  connection.flush()
  Sent.record(Net.bytes_written(connection.socket))
}

// Resets the connection and returns, once its machine has taken nothing for a minute in which
// something was waiting for it and `is_watched` was true. It also returns if it's canceled.
pub fn watch(socket: net.ConnId, is_watched: fn() -> Bool) {
  var taken_before = 0, stalled_since: MonotonicTime? = none
  while tasks.sleep(check_interval) is :woke {
    now = Clock.monotonic()
    waiting = Net.unacked_bytes(socket)
    taken = Sent.bytes() - waiting
    if waiting == 0 or not is_watched() {
      stalled_since = none
    } else if taken <= taken_before and stalled_since is some(since) {
      if now - since >= max_stall { return net.reset(socket) }
    } else {
      stalled_since = now
    }

    taken_before = taken
  }
}
