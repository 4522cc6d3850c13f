// Carries out one connection's requests, and holds what it has prepared and opened.
import server/config
import ./cursor { Cursor, PageSize, Query }
import ./labels { Name }
import ./points { Span }
import ./protocol
import ./rejection { Rejection }
import ./replies
import ./state { database }
import ./storage

const max_queries = 100
const max_cursors = 16

// A snapshot keeps replaced data in memory and on disk, so it can't be held forever.
const cursor_lifetime = 30m

data Lease { cursor: Cursor, ends: MonotonicTime }

pub type Session {
  queries: Map<Name, Query> = Map(),
  leases: Map<Int, Lease> = Map(),
  last_cursor_id: Int = 0,
}

pub fn Session.new() -> Session { Session {} }

pub fn Session.respond(edit self, line: [u8]) -> Text fails Rejection {
  now = Clock.monotonic()
  @leases.retain((_, lease) => now < lease.ends)

  match protocol.parse(line) {
    :write(edits) => replies.committed(storage.commit(edits))
    :prepare(name, query) => @prepare(name, query)
    :open(name, range) => @open(name, range, now)
    :fetch(id, size) => @fetch(id, size)
    :close(id) => {
      _ = @leases.swap_remove(id) else fail Rejection.cursor
      replies.ok
    }
  }
}

fn Session.prepare(edit self, name: Name, query: Query) -> Text {
  if @queries.size >= max_queries and not @queries.has(name) { fail Rejection.many }
  check_memory()
  @queries[name] = query
  replies.ok
}

fn Session.open(edit self, name: Name, range: Span, now: MonotonicTime) -> Text {
  query = @queries.get(name) else fail Rejection.query
  if @leases.size >= max_cursors { fail Rejection.many }
  check_memory()

  cursor = Cursor(database.state(), query, range)
  @last_cursor_id += 1
  reply = replies.opened(@last_cursor_id, cursor)
  @leases[@last_cursor_id] = Lease { cursor, ends: now + cursor_lifetime }
  reply
}

fn Session.fetch(edit self, id: Int, size: PageSize) -> Text {
  edit lease = @leases.get(id) else fail Rejection.cursor
  page = lease.cursor.fetch(size)
  is_done = lease.cursor.is_done()
  if is_done { @leases.swap_remove(id) }
  replies.fetched(page, is_done)
}

fn check_memory() {
  if not config.has_memory_for_growth() { fail Rejection.full }
}
