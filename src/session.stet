// Carries out one connection's requests, and holds what it has prepared, opened and staged.
import server/saved_state
import ./backfill { Backfill, adds_points, begins_stretch }
import ./cursor { Cursor, Page, PageSize }
import ./labels { Name }
import ./pins { Pin }
import ./points { Span, ascends, end_of_time }
import ./protocol { Request }
import ./query { Query }
import ./rejection { Rejection }
import ./replies
import ./room
import ./saving
import ./series_set { SeriesSet }
import ./state { database }
import ./sweeper
import ./undo { Need }

const max_queries = 100
const max_cursors = 16

// A cursor keeps replaced points in memory, so it can't be held forever.
const cursor_lifetime = 30m

type Lease { cursor: Cursor, pin: Pin }

pub type Session {
  queries: Map<Name, Query> = Map(),
  leases: Map<Int, Lease> = Map(),
  last_cursor_id: Int = 0,
  backfill: Backfill? = none,
}

pub fn Session.new() -> Session { Session {} }

spec fn Session.can_commit(self) -> Bool { @backfill is some(backfill) and not backfill.is_spoiled }

pub fn Session.respond(edit self, line: [u8]) -> Text fails Rejection {
  // Whatever the reason for a rejection, it leaves no backfill that could be committed, and no
  // later request revives one.
  claim if fails { not @can_commit() }
  claim if old @backfill is some(backfill) and backfill.is_spoiled { not @can_commit() }

  claim never uses saved_state.Database.change except [saving.commit_with_retries, sweeper.trim_log]

  // While a backfill is open, all that can be saved is the whole of it, if it isn't spoiled.
  claim before saving.commit_with_retries(edits) {
    if old @backfill is some(backfill) { not backfill.is_spoiled and edits == backfill.edits }
  }

  now = Clock.monotonic()
  @leases.retain((_, lease) => now < lease.pin.expires)

  @run(parse(line).value, now) catch reason {
    @note_rejection()
    fail reason
  }
}

// Call this for any request that's rejected before it gets to `respond`.
pub fn Session.note_rejection(edit self) {
  claim not @can_commit()

  if edit @backfill is some(backfill) { backfill.spoil() }
}

// One this short, such as COMMIT, takes next to no memory to parse.
const tiny_line_size = 128

fn parse(line: [u8]) -> Frozen<Request> fails Rejection {
  claim if succeeds and result.value is :points(points) { ascends(points) }

  if line.size <= tiny_line_size { return Frozen.of(protocol.parse(line)) }
  room.run(:make_room, () => Frozen.of(protocol.parse(line)))
}

fn Session.run(edit self, request: Request, now: MonotonicTime) -> Text {
  proved require if request is :points(points) { ascends(points) }

  // A backfill holds just what was sent for it, and only COMMIT or ABORT ends it.
  claim if succeeds and request is :begin {
    old @backfill is none and @backfill is some(backfill) and backfill.edits.is_empty()
  }

  claim if succeeds and old @backfill is some(before) {
    match request {
      :replace(series, span) =>
        @backfill is some(after) and begins_stretch(before.edits, after.edits, series, span)
      :points(points) => @backfill is some(after) and adds_points(before.edits, after.edits, points)
      :commit | :abort => @backfill is none
      else => @backfill == before
    }
  }

  // A write or a backfill is only confirmed once it has been saved, and nothing else saves.
  claim if succeeds and request is :write(_) | :commit { saving.commit_with_retries returned _ }
  claim before saving.commit_with_retries(saved) {
    request is :commit or (request is :write(edits) and saved == edits)
  }

  match request {
    :write(edits) => {
      // It would be saved at once, though its sender may think that it's part of the transaction.
      if @backfill is not none { fail Rejection.begun }
      replies.committed(saving.commit_with_retries(edits))
    }
    :begin => {
      if @backfill is not none { fail Rejection.begun }
      @backfill = Backfill()
      replies.ok
    }
    :replace(series, span) => @stage(0, backfill => backfill.replace(series, span))
    :points(points) => @stage(points.size, backfill => backfill.add(points))
    :commit => replies.committed(saving.commit_with_retries(@end_backfill().finish()))
    :abort => {
      _ = @end_backfill()
      replies.ok
    }
    :prepare(name, query) => @prepare(name, query)
    :open(name, range) => @open(name, range, now)
    :fetch(id, size) => @fetch(id, size)
    :close(id) => {
      _ = @leases.swap_remove(id) else fail Rejection.cursor
      replies.ok
    }
  }
}

// ## Backfills

fn Session.stage(edit self, point_count: Int, step: fn(edit Backfill) fails Rejection) -> Text {
  edit backfill = @backfill else fail Rejection.unbegun
  room.ask_for(:own(backfill.most_growth(point_count)), :make_room)
  step(edit backfill)
  replies.ok
}

fn Session.end_backfill(edit self) -> Backfill { @backfill.take() else fail Rejection.unbegun }

// ## Queries

fn Session.prepare(edit self, name: Name, query: Query) -> Text {
  if @queries.size >= max_queries and not @queries.has(name) { fail Rejection.many }
  room.ask_for(:own(query.selector.weight()), :refuse)
  @queries[name] = query
  replies.ok
}

fn Session.open(edit self, name: Name, range: Span, now: MonotonicTime) -> Text {
  query = @queries.get(name) else fail Rejection.query
  if @leases.size >= max_cursors { fail Rejection.many }

  // A cursor's size isn't known yet, so this just refuses it if memory is already critical.
  room.ask_for(:frozen(0), :refuse)

  // Opening lets a sweep run, so the pin has to come first. Until it's open, the cursor may read
  // any series at any time.
  latest = database.state()
  pin = Pin(Need { mark: latest.history.log.mark, end: end_of_time }, now + cursor_lifetime)
  cursor = room.run(:refuse, () => {
    opened = Cursor(latest, query, range)
    pin.narrow(SeriesSet.of(opened.groups), range.end)
    opened
  }) catch reason {
    // It can only have been ended by a write while memory was nearly full.
    fail if reason is :cursor { Rejection.full } else { reason }
  }

  @last_cursor_id += 1
  reply = replies.opened(@last_cursor_id, cursor)
  @leases[@last_cursor_id] = Lease { cursor, pin }
  reply
}

fn Session.fetch(edit self, id: Int, size: PageSize) -> Text {
  edit lease = @leases.get(id) else fail Rejection.cursor
  page = lease.fetch(size) catch reason {
    if reason is :cursor { _ = @leases.swap_remove(id) }
    fail reason
  }

  is_done = lease.cursor.is_done()
  if is_done { _ = @leases.swap_remove(id) }
  replies.fetched(page, is_done)
}

fn Lease.fetch(edit self, size: PageSize) -> Page {
  // The check has to follow the read, since a sweep may have freed what it needed partway through.
  claim if succeeds {
    after Cursor.fetch returned _ { Pin.is_held returned true }
  }

  page = @cursor.fetch(size)
  if not @pin.is_held() { fail Rejection.cursor }
  page
}
