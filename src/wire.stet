// Writes to a client's socket, and notices when the client has stopped taking what's written.
import net
import tasks
import server/listener { EndReason }

// A client that has news waiting, and takes none of it for this long, is disconnected.
const max_stall = 1m
const check_interval = 5s  // A stall may be noticed this much later.

// Lines end in CR LF, which telnet needs and other clients don't mind.
//
// The listener's own `send` counts bytes as written while they still wait for room, so to
// `wait_for_stall` a lost client would seem to have taken them.
pub fn send(socket: net.Conn, text: Str) {
  lines = text.replace("\n", "\r\n")
  var sent = 0
  while sent < lines.size {
    :sent(size) = Net.write_some(socket, lines.bytes[sent..]) else fail EndReason.aborted
    sent += size
    if sent < lines.size { wait_for_room(socket) }
  }
}

fn wait_for_room(socket: net.Conn) {
  match tasks.limit_waits(max_stall, () => Net.wait_for_any([], [socket.id()])) {
    :ready(_) => {}
    // `wait_for_stall` tells a slow client from a lost one, if the system reports this number.
    :timed_out if Net.unacked_bytes(socket) > 0 => {}
    else => fail EndReason.aborted
  }
}

// For a connection that has already ended. `send` would leave it to `wait_for_stall` to give up on
// a lost client, and that isn't running by now. A plain write gives up by itself, and there's
// nothing to be done if it fails.
pub fn send_last_line(socket: net.Conn, line: Str) { _ = Net.write(socket, "{line}\r\n") }

// Returns once the client has stalled, or the task is canceled. A write can't show a stall, since
// the system accepts many kilobytes for a client that's no longer there.
pub fn wait_for_stall(socket: net.Conn) {
  var taken_before_stall: Int? = none  // In bytes. It's none while nothing is waiting.
  var stalled_since = Clock.monotonic()
  while tasks.sleep(check_interval) is :woke {
    waiting = Net.unacked_bytes(socket)
    taken = Net.bytes_written(socket) - waiting
    if waiting == 0 {
      taken_before_stall = none
    } else if taken_before_stall != taken {
      taken_before_stall = taken
      stalled_since = Clock.monotonic()
    } else if Clock.monotonic() - stalled_since >= max_stall {
      return
    }
  }
}
