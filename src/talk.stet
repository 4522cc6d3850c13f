// Handles one connection: it reads each line, and sends the reply.
import net
import tasks
import server/listener
import ./memory
import ./replies
import ./session { Session }
import ./sweeper

const max_line_size = 1 << 20
const short_line_size = 4096

pub const options: listener.Options = listener.Options {
  idle_timeout: 5m,
  request_read_timeout: 1m,
  shutdown_timeout: 10s,
  files_per_connection: 0,
  memory_per_connection: 2 * max_line_size,
  limits: tasks.Limits { cpu: :per_slice(10s), memory: memory.connection_limit },
}

pub fn handle_connection(edit connection: listener.Connection) {
  var session = Session()
  loop {
    connection.mark_idle()  // A shutdown doesn't wait for a connection that is between requests.
    line = read_line(edit connection) else {
      session.note_rejection()
      connection.send(replies.error(:full))
      continue
    }

    reply = session.respond(line) catch reason {
      // The client may be speaking another protocol, so its later lines mustn't run as commands.
      if reason is :unknown { return connection.send(replies.error(reason)) }
      replies.error(reason)
    }

    connection.send(reply)
  }
}

// Returns none if there's no memory for the line, which is then skipped.
fn read_line(edit connection: listener.Connection) -> List<u8>? {
  connection.read_line(short_line_size) catch :too_long { return read_long_line(edit connection) }
}

// The listener's own buffer would grow without asking whether there's room.
fn read_long_line(edit connection: listener.Connection) -> List<u8>? {
  var line: List<u8>? = [], size = 0
  loop {
    end = connection.buffered().find('\n')
    count = end.map(at => at + 1) else connection.buffered_size()
    size += count
    if size > max_line_size + "\r\n".size { fail listener.EndReason.too_long }
    if line is not none and not sweeper.make_room(size) { line = none }
    if edit line is some(bytes) { bytes.extend(connection.buffered()[..count]) }
    connection.skip(count)
    if end is not none { break }
    connection.fill_buffer()
  }

  var bytes = try line
  _ = bytes.pop()
  if bytes.last() == '\r' { _ = bytes.pop() }
  if bytes.size > max_line_size { fail listener.EndReason.too_long }
  bytes
}

// The listener calls this whenever a connection ends, unless handle_connection returned normally.
pub fn send_goodbye(socket: net.Conn, reason: listener.EndReason) {
  match reason {
    :full => _ = Net.write(socket, replies.error(:full))
    :too_long => _ = Net.write(socket, replies.error(:long))
    :draining | :idle | :stopped(_) | :closed | :aborted => {}
  }
}
