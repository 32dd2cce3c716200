// Handles one connection: it reads each line, parses it, and sends the reply.
import net
import tasks
import server/listener
import ./command
import ./guide

const max_line_size = 256

pub const options: listener.Options = listener.Options {
  shutdown_timeout: 4s,
  files_per_connection: 0,
  limits: tasks.Limits { cpu: :per_slice(10s), memory: 1 << 20 },
}

// Lines end in CR LF, which telnet needs and other clients don't mind.
fn send(edit connection: listener.Connection, text: Str) {
  connection.send(text.replace("\n", "\r\n"))
}

pub fn handle_connection(edit connection: listener.Connection) {
  send(edit connection, guide.welcome)
  loop {
    connection.mark_idle()  // A shutdown doesn't wait for a connection that is between requests.
    line = connection.read_line(max_line_size).utf8_lossy()
    typed = command.parse(line) catch refusal {
      send(edit connection, "! {refusal.reason}\n")
      continue
    }

    match typed else continue {
      :cards => send(edit connection, guide.cards())
      :menu => send(edit connection, guide.sandwiches())
      :quit => return send(edit connection, "Goodbye.\n")
    }
  }
}

// The listener calls this whenever a connection ends, unless handle_connection returned normally.
pub fn send_goodbye(socket: net.Conn, reason: listener.EndReason) {
  goodbye = match reason {
    :full => "The server is full. Try again later."
    :draining => "The server is shutting down."
    :idle => "You were quiet for too long. Goodbye."
    :too_long => "That line was too long. Goodbye."
    :stopped(_) | :closed | :aborted => return
  }

  _ = Net.write(socket, "! {goodbye}\r\n")
}
