// Handles one connection: it carries out each line, and sends what's in the client's outbox.
import net
import shared_state
import tasks
import server/listener
import ./command { Refusal }
import ./guide
import ./person { ClientId }
import ./school { Shared }
import ./wire

const max_line_size = 256
const max_batch_size = 64 << 10  // Lines that arrive together are answered together, up to this.

// People make typos, but a stranger who keeps getting it wrong is guessing at codes, or speaking
// some other protocol.
const max_mistakes = 5

// A connection has no memory limit of its own. Its command copies the outboxes of its whole table,
// so a limit would end it for other people's backlogs. Lines, outboxes and tables are all bounded.
pub const options: listener.Options = listener.Options {
  shutdown_timeout: 4s,
  idle_timeout: 15m,
  files_per_connection: 0,
  memory_per_connection: 128 << 10,  // About 40 KB as measured, and an outbox that may fill.
}

// However the connection ends, even in a panic, its Visit is dropped, and that runs the cleanup.
unique type Visit { id: ClientId } cleanup depart(id)

fn depart(id: ClientId) {
  shared_state.change(Shared, (state, tx) => state.depart(edit tx, id))
}

pub fn handle_connection(edit connection: listener.Connection) {
  socket = connection.socket
  tasks.cancel_when(() => converse(edit connection), () => wire.wait_for_stall(socket))
}

fn converse(edit connection: listener.Connection) {
  visit = Visit { id: shared_state.change(Shared, (state, _) => state.arrive()) }
  var unsent: Text = guide.welcome, mistakes = 0, is_overlong = false
  loop {
    outbox = shared_state.change(Shared, (state, _) => state.take_outbox(visit.id))
    unsent.add(outbox.text)
    if outbox.is_last { return wire.send(connection.socket, unsent) }
    if unsent.size >= max_batch_size or not connection.buffered().has('\n') {
      wire.send(connection.socket, replace(edit unsent, ""))
    }

    // Someone at a table may only be watching. TCP keepalive drops a dead connection that's sent
    // nothing.
    is_at_table = shared_state.read(Shared, state => state.is_at_table(visit.id))
    if is_at_table { connection.idle_timeout = forever }

    serve_line(edit connection, visit.id, edit is_overlong) catch Refusal(refusal) {
      unsent.add("! {refusal.reason}\n")
      if not is_at_table { mistakes += 1 }
      if mistakes == max_mistakes {
        return wire.send(connection.socket, "{unsent}! Too many tries. Goodbye.\n")
      }
    }
  }
}

// Carries out the next line, or returns early if there's something to send first. A line that's too
// long is dropped as it arrives, with `is_overlong` set until it ends, since `skip_line` would hold
// up the client's news for that long.
fn serve_line(edit connection: listener.Connection, id: ClientId, edit is_overlong: Bool) {
  connection.mark_idle()  // A shutdown doesn't wait for a connection that is between requests.
  received = connection.read_line_or(
    max_line_size,
    school.output_added(id),
    () => shared_state.read(Shared, state => state.has_output(id)),
  ) catch :too_long {
    connection.skip(connection.buffered().find_or_end('\n'))
    is_overlong = true
    return
  }

  line = received else return
  if replace(edit is_overlong, false) { fail command.refusal("That line is too long.") }
  typed = command.parse(line.utf8_lossy()) else return
  shared_state.change(Shared, (state, tx) => state.run(edit tx, id, typed))
}

// The listener calls this whenever a connection ends, unless handle_connection returned normally.
pub fn send_goodbye(socket: net.Conn, reason: listener.EndReason) {
  goodbye = match reason {
    :full => "The server is full. Try again later."
    :draining => "The server is shutting down."
    :idle => "You were quiet for too long. Goodbye."
    :too_long | :stopped(_) | :closed | :aborted => return
  }

  wire.send_last_line(socket, "! {goodbye}")
}
