// Handles one connection: it reads each line, and sends the reply.
import net
import server/listener
import ./protocol
import ./rejection { Rejection }
import ./state { Receipt }
import ./storage

const max_line_size = 1 << 20

pub const options: listener.Options = listener.Options {
  idle_timeout: 5m,
  request_read_timeout: 1m,
  shutdown_timeout: 10s,
}

pub fn handle_connection(edit connection: listener.Connection) {
  loop {
    connection.mark_idle()  // A shutdown doesn't wait for a connection that is between requests.
    line = connection.read_line(max_line_size)
    reply = respond(line) catch reason {
      // The client may be speaking another protocol, so its later lines mustn't run as commands.
      if reason is :unknown { return connection.send(error_line(reason)) }
      error_line(reason)
    }

    connection.send(reply)
  }
}

fn respond(line: [u8]) -> Text {
  match protocol.parse(line) {
    :write(edits) => receipt_line(storage.commit(edits))
  }
}

fn receipt_line(receipt: Receipt) -> Text {
  "OK version={receipt.version} hours={receipt.rebuilt.hours} days={receipt.rebuilt.days}\n"
}

fn error_line(reason: Rejection) -> Text { "ERR {reason.name} {reason.explanation}\n" }

// The listener calls this whenever a connection ends, unless handle_connection returned normally.
pub fn send_goodbye(socket: net.Conn, reason: listener.EndReason) {
  match reason {
    :full => _ = Net.write(socket, error_line(:full))
    :too_long => _ = Net.write(socket, error_line(:long))
    :draining | :idle | :stopped(_) | :closed | :aborted => {}
  }
}
