// Reads a request's line, without the connection holding more than a piece of it as its own.
import server/listener
import ./room

pub const max_size = 1 << 20

const piece_size = 4096

// Returns none if there's no memory for the line, which is then skipped.
pub fn read(edit connection: listener.Connection) -> Frozen<List<u8>>? {
  Frozen.of(connection.read_line(piece_size) catch :too_long { return read_long(edit connection) })
}

// It's taken in pieces, since the listener's own buffer would grow without asking whether there's
// room.
fn read_long(edit connection: listener.Connection) -> Frozen<List<u8>>? {
  var pieces = List<Frozen<List<u8>>>(), size = 0, fits = true, has_ended = false
  while not has_ended {
    (piece, rest) = connection.buffered().cut('\n')
    if size + piece.size - Int(piece.ends_with("\r")) > max_size {
      fail listener.EndReason.too_long
    }

    has_ended = rest is not none

    // The line's ending stays in one piece.
    if not has_ended and (piece.size < piece_size or piece.ends_with("\r")) {
      connection.fill_buffer()
      continue
    }

    if fits {
      room.ask_for(:frozen(piece.size), :make_room) catch _ { fits = false }
    }

    if fits {
      for part in piece.chunks(piece_size) { pieces.push(Frozen.of(copy part)) }
    } else {
      pieces.clear()
    }

    size += piece.size
    connection.skip(piece.size + Int(has_ended))
  }

  if not fits { return none }
  room.run(:make_room, () => Frozen.of(join(pieces, size))) catch _ { none }
}

fn join(pieces: [Frozen<List<u8>>], size: Int) -> List<u8> {
  var line = List<u8>()
  line.reserve_exact(size)
  for piece in pieces { line.extend(piece.value) }
  line
}
