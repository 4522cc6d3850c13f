// Streams a query's buckets from one snapshot: each group in turn, and its buckets in order of
// time.
import ./buckets { read_group }
import ./cells { Cell, Fill }
import ./grid { Grid, Step }
import ./labels { Name, Selector }
import ./points { Span, Time }
import ./scan { Effort }
import ./state { Group, State }
import ./storage
import ./totals { Aggregate, Totals }

pub type PageSize = Int where 1 <= it <= 10_000

pub data Query {
  aggregates: List<Aggregate>,
  selector: Selector,
  keys: List<Name> = [],  // The labels to group by.
  step: Step,
  offset: Time = 0,
  fill: Fill? = none,
}

pub data Row { group: Text, bucket: Span, cell: Cell }

pub data Page { rows: List<Row> = [], effort: Effort = Effort {} }

// Where the next row is.
data Position {
  group: Int,
  time: Time,
  earlier: Totals? = none,  // From this group's latest bucket with points, for filling.
}

pub type Cursor {
  pub readonly snapshot: Frozen<State>,
  pub readonly groups: List<Group>,
  pub readonly grid: Grid,
  aggregates: List<Aggregate>,
  fill: Fill?,
  position: Position,
}

// The range can't be empty.
pub fn Cursor.new(take snapshot: Frozen<State>, query: Query, range: Span) -> Cursor {
  groups = storage.read(snapshot, state => state.groups(query.selector, query.keys))
  Cursor {
    snapshot,
    groups,
    grid: Grid { range, step: query.step, offset: query.offset },
    aggregates: query.aggregates,
    fill: query.fill,
    position: Position { group: 0, time: range.start },
  }
}

pub fn Cursor.is_done(self) -> Bool { @position.group == @groups.size }

// Returns the next rows. If this fails, the cursor hasn't moved.
pub fn Cursor.fetch(edit self, size: PageSize) -> Page {
  var page = Page {}, position = copy @position
  while page.rows.size < size and position.group < @groups.size {
    group = @groups[position.group]
    part = @grid.part(position.time, size - page.rows.size)
    for index, totals in read_group(@snapshot, group, part, edit page.effort) {
      cell = Cell(@aggregates, totals, @fill, position.earlier)
      page.rows.push(Row { group: group.name, bucket: part.bucket(index), cell })
      if totals is not none { position.earlier = totals }
    }

    position = if part.range.end < @grid.range.end {
      Position { ..position, time: part.range.end }
    } else {
      Position { group: position.group + 1, time: @grid.range.start }
    }
  }

  @position = position
  page
}
