// Notices a connection that dies without closing while something is on its way to it. TCP's
// keepalive doesn't probe such a connection, and TCP goes on resending for about 15 minutes.
//
// The socket option `user_timeout` isn't used, since it would also cut keepalive short, and drop
// someone who is only thinking at the first probe that's lost.
import net
import tasks
import server/listener

const max_stall = 1m
const check_interval = 10s  // A stall's minute may be counted from this long after it began.

// Sends all of the text, or fails once there's been no room for any of it for a minute.
//
// `watch` needs `Net.bytes_written` to count just what the system has accepted. A write that waits,
// as `Connection.send` does, is counted in full at its start, so this only waits between writes.
pub fn send(socket: net.ConnId, text: Str) {
  var rest = text.bytes, is_overdue = false
  while not rest.is_empty() {
    :sent(count) = Net.write_some(socket, rest) else fail listener.EndReason.aborted
    if count == 0 and is_overdue { fail listener.EndReason.aborted }
    rest = rest[count..]
    is_overdue = count == 0 and not wait_for_room(socket)
  }
}

fn wait_for_room(socket: net.ConnId) -> Bool {
  tasks.limit_waits(max_stall, () => Net.wait_for_any([], [socket])) is :ready(_)
}

// Resets the connection and returns, once its machine has taken nothing for a minute in which
// something was waiting for it and `is_watched` was true. It also returns if it's canceled.
pub fn watch(socket: net.ConnId, is_watched: fn() -> Bool) {
  var taken_before = 0, stalled_since: MonotonicTime? = none
  while tasks.sleep(check_interval) is :woke {
    now = Clock.monotonic()
    waiting = Net.unacked_bytes(socket)
    taken = Net.bytes_written(socket) - waiting
    if waiting == 0 or not is_watched() {
      stalled_since = none
    } else if taken <= taken_before and stalled_since is some(since) {
      if now - since >= max_stall { return net.reset(socket) }
    } else {
      stalled_since = now
    }

    taken_before = taken
  }
}
