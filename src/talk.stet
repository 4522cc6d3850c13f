// Handles one connection: it reads each line, and sends the reply.
import net
import tasks
import server/listener
import ./replies
import ./session { Session }

const max_line_size = 1 << 20

pub const options: listener.Options = listener.Options {
  idle_timeout: 5m,
  request_read_timeout: 1m,
  shutdown_timeout: 10s,
  files_per_connection: 0,
  memory_per_connection: 2 * max_line_size,
  // This has room for the largest write, or for several cursors over every series.
  limits: tasks.Limits { cpu: :per_slice(10s), memory: 512 << 20 },
}

pub fn handle_connection(edit connection: listener.Connection) {
  var session = Session()
  loop {
    connection.mark_idle()  // A shutdown doesn't wait for a connection that is between requests.
    line = connection.read_line(max_line_size)
    reply = session.respond(line) catch reason {
      // The client may be speaking another protocol, so its later lines mustn't run as commands.
      if reason is :unknown { return connection.send(replies.error(reason)) }
      replies.error(reason)
    }

    connection.send(reply)
  }
}

// The listener calls this whenever a connection ends, unless handle_connection returned normally.
pub fn send_goodbye(socket: net.Conn, reason: listener.EndReason) {
  match reason {
    :full => _ = Net.write(socket, replies.error(:full))
    :too_long => _ = Net.write(socket, replies.error(:long))
    :draining | :idle | :stopped(_) | :closed | :aborted => {}
  }
}
