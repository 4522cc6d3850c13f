// Handles one connection: it reads each line, and sends the reply.
import net
import tasks
import server/listener
import ./lines
import ./memory
import ./replies
import ./session { Session }

pub const options: listener.Options = listener.Options {
  idle_timeout: 5m,
  request_read_timeout: 1m,
  shutdown_timeout: 10s,
  files_per_connection: 0,
  memory_per_connection: 2 * lines.max_size,
  limits: tasks.Limits { cpu: :per_slice(10s), memory: memory.for_connection },
}

pub fn handle_connection(edit connection: listener.Connection) {
  // A line that's skipped spoils a backfill, as any rejected request does.
  claim after lines.read returned none { Session.note_rejection called }

  var session = Session()
  loop {
    connection.mark_idle()  // A shutdown doesn't wait for a connection that is between requests.
    line = lines.read(edit connection) else {
      session.note_rejection()
      connection.send(replies.error(:full))
      continue
    }

    reply = session.respond(line.value) catch reason {
      // The client may be speaking another protocol, so its later lines mustn't run as commands.
      if reason is :unknown { return connection.send(replies.error(reason)) }
      replies.error(reason)
    }

    connection.send(reply)
  }
}

// The listener calls this whenever a connection ends, unless handle_connection returned normally.
pub fn send_goodbye(socket: net.Conn, reason: listener.EndReason) {
  match reason {
    :full => _ = Net.write(socket, replies.error(:full))
    :too_long => _ = Net.write(socket, replies.error(:long))
    :draining | :idle | :stopped(_) | :closed | :aborted => {}
  }
}
