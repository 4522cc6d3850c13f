// Streams a query's buckets from one snapshot: each group in turn, and its buckets in order of
// time.
import ./across { are_combined_from, can_read, read_across }
import ./buckets {
  are_buckets_of, are_totals_of, group_increase, group_points, read_group, were_kept,
}
import ./cells { Cell, Figures, Turnout, shows }
import ./fleet { Fleet }
import ./grid { Grid, parts_keep_the_buckets }
import ./history { Past }
import ./lookahead { Lookahead }
import ./points { Span, Time, end_of_time }
import ./query { Formula, Query }
import ./scan { Effort }
import ./state { Group, State, members_of }
import ./storage
import ./tallies { is_in_thousandths }
import ./totals { Totals }

pub type PageSize = Int where 1 <= it <= 10_000

pub data Row { group: Text, bucket: Span, cell: Cell, turnout: Turnout? }

pub data Page {
  in_thousandths: List<Bool>,  // For each of a row's values. The others are whole.
  rows: List<Row> = [],
  effort: Effort = Effort {},
}

// Where the next row is.
data Position {
  group: Int,
  time: Time,
  earlier: List<i128>? = none,  // This group's latest values, if they're for filling.
}

pub type Cursor {
  pub readonly version: Int,
  snapshot: Past,
  pub readonly groups: List<Group>,
  pub readonly grid: Grid,
  formula: Formula,
  lookahead: Lookahead,
  position: Position,
}
  claim 0 <= @position.group <= @groups.size and @grid.range.has(@position.time)
  claim @lookahead.end == @grid.range.end
  claim if @position.earlier is some(values) { values.size == @formula.aggregates.size }

  // Nothing about it changes but its position.
  claim every method { identical(self, Cursor { ..old self, position: @position }) }

// ## What a cursor gives

// The rows go on from the cursor's position a bucket at a time, with none skipped or repeated.
spec fn Cursor.goes_on_with(self, rows: [Row]) -> Bool {
  last = rows.last() else return true
  earlier = rows[..rows.size - 1]
  @goes_on_with(earlier) and @is_row_at(last, @group_after(earlier), @time_after(earlier))
}

spec fn Cursor.group_after(self, rows: [Row]) -> Int {
  @position.group + rows.count(row => row.bucket.end == @grid.range.end)
}

spec fn Cursor.time_after(self, rows: [Row]) -> Int {
  last = rows.last() else return @position.time
  if last.bucket.end == @grid.range.end { @grid.range.start } else { last.bucket.end }
}

spec fn Cursor.is_row_at(self, row: Row, group: Int, time: Int) -> Bool {
  opaque

  0 <= group < @groups.size
    and row.group == @groups[group].name
    and row.bucket.start == time
    and row.bucket.end == @grid.end_of_bucket(time)
}

// The log had kept what this cursor needs, in each state that has been read.
spec fn Cursor.was_kept(self) -> Bool {
  every group in @groups { were_kept(@snapshot.history, group.members, @grid.range.end) }
}

// With BRIDGE, it knows each series' first point after its range.
spec fn Cursor.has_looked_ahead(self) -> Bool {
  if @formula.hold is :bridge(_) {
    every group in @groups { @lookahead.knows(@snapshot.history, group.members) }
  }
}

spec fn Cursor.are_true(self, rows: [Row]) -> Bool {
  last = rows.last() else return true
  earlier = rows[..rows.size - 1]
  @are_true(earlier)
    and @groups.get(@group_after(earlier)) is some(group)
    and @is_true_of(last, group)
}

// This is the promise for each row: it reports the figures that the group's raw points give.
spec fn Cursor.is_true_of(self, row: Row, group: Group) -> Bool {
  opaque

  any own: Figures {
    @are_figures_of(own, group, row.bucket.start, row.bucket.end) and @reports(row, own)
  }
}

// The figures are what the group's raw points in the snapshot give, before any filling.
spec fn Cursor.are_figures_of(self, own: Figures, group: Group, start: Int, end: Int) -> Bool {
  opaque

  if @formula.across is some(across) {
    return are_combined_from(own, @fleet(group), @formula.aggregates, across, start, end)
  }

  points = group_points(@snapshot.history, group.members, start, end)
  increase = group_increase(@snapshot.history, group.members, start, end)
  own.turnout is none
    and if own.values is some(values) {
      any totals: Totals {
        are_totals_of(totals, points, increase) and shows(values, @formula.aggregates, totals)
      }
    } else {
      points.size == 0
    }
}

spec fn Cursor.fleet(self, group: Group) -> Fleet {
  Fleet { history: @snapshot.history, members: group.members, hold: @formula.hold }
}

// The row has the figures' values, and is marked as measured just if none of them is held.
spec fn Cursor.reports(self, row: Row, own: Figures) -> Bool {
  row.turnout == own.turnout and match own.values {
    none => @is_blank(row.cell)
    some(values) if own.turnout is some(turnout) and turnout.held > 0 => row.cell == :filled(values)
    some(values) => row.cell == :measured(values)
  }
}

// The cell is right for a bucket in which no series is measured or held. This leaves out which
// values `FILL previous` repeats.
spec fn Cursor.is_blank(self, cell: Cell) -> Bool {
  match cell {
    :measured(_) => false
    :filled(values) => @formula.fill is not none
      and values.size == @formula.aggregates.size
      and if @formula.fill is some(:zero) { values.all(value => value == 0) }
    :empty => @formula.fill is not some(:zero)
  }
}

// With ACROSS, a bucket has just one true row, unless it's from `FILL previous`, which BRIDGE is
// refused with. So neither a cursor's range nor the size of its pages can change it.
pub proof fn a_bucket_has_one_row(one: Cursor, other: Cursor, group: Group, row: Row, again: Row) {
  require identical(one.snapshot.history, other.snapshot.history)
  require one.formula == other.formula
  require one.formula.fill is not some(:previous), one.formula.across is not none
  require one.is_true_of(row, group), other.is_true_of(again, group), row.bucket == again.bucket

  claim row.cell == again.cell and row.turnout == again.turnout
}

// ## Reading

// The range can't be empty.
pub fn Cursor.new(opened: Frozen<State>, query: Query, range: Span) -> Cursor {
  claim if succeeds {
    identical(result.snapshot.history, opened.history)
      and result.version == opened.version
      and result.grid.range == range
      and result.grid.step == query.step
      and result.grid.offset == query.offset
      and result.formula == query.formula
      and result.position.group == 0
      and result.position.time == range.start
  }

  claim if succeeds
      and every group in result.groups { were_kept(opened.history, group.members, end_of_time) } {
    result.has_looked_ahead()
  }

  groups = storage.read(opened, state => state.groups(query.selector, query.keys))
  snapshot = opened.history.as_past()
  bridged = if query.formula.hold is :bridge(_) { members_of(groups) } else { [] }
  lookahead = Lookahead(snapshot, bridged, range.end)
  Cursor {
    version: opened.version,
    snapshot,
    groups,
    grid: Grid { range, step: query.step, offset: query.offset },
    formula: query.formula,
    lookahead,
    position: Position { group: 0, time: range.start },
  }
}

pub fn Cursor.is_done(self) -> Bool {
  claim result == (@position.group >= @groups.size)

  @position.group == @groups.size
}

// Returns the next rows. If this fails, the cursor hasn't moved.
pub fn Cursor.fetch(edit self, size: PageSize) -> Page {
  claim if fails { identical(self, old self) }
  claim if succeeds {
    (old self).goes_on_with(result.rows)
      and @position.group == (old self).group_after(result.rows)
      and @position.time == (old self).time_after(result.rows)
  }

  claim if succeeds and (old self).was_kept() and (old self).has_looked_ahead() {
    (old self).are_true(result.rows)
  }

  // A page is full unless it's the last.
  claim if succeeds {
    result.rows.size == size or (result.rows.size < size and @is_done())
  }

  var page = Page {
    in_thousandths: @formula.aggregates.map(
      aggregate => is_in_thousandths(aggregate, @formula.across)
    ),
  }

  var position = copy @position
  while page.rows.size < size and position.group < @groups.size {
    // The rows so far are the cursor's next ones.
    invariant @goes_on_with(page.rows) and page.rows.size <= size
    invariant position.group == @group_after(page.rows) and position.time == @time_after(page.rows)

    group = @groups[position.group]
    part = @grid.part(position.time, size - page.rows.size)
    buckets = @read(group, part, edit page.effort)
    for index, own in take buckets {
      invariant if index == part.bucket_count() and part.range.end == @grid.range.end {
        @group_after(page.rows) == position.group + 1
          and @time_after(page.rows) == @grid.range.start
      } else {
        @group_after(page.rows) == position.group and @time_after(page.rows) == part.edge(index)
      }

      if @formula.fill is some(:previous) and own.values is not none {
        position.earlier = own.values
      }

      row = @row(own, group, part.bucket(index), position.earlier)
      proof parts_keep_the_buckets(@grid, part, index)

      // So this is the row that comes next in the whole grid.
      prove @is_row_at(row, position.group, part.edge(index))
      prove if @was_kept() and @has_looked_ahead() { @is_true_of(row, group) }
      page.rows.push(row)
    }

    position = if part.range.end < @grid.range.end {
      Position { ..position, time: part.range.end }
    } else {
      Position { group: position.group + 1, time: @grid.range.start }
    }
  }

  @position = position
  page
}

fn Cursor.read(self, group: Group, part: Grid, edit effort: Effort) -> List<Figures> {
  claim if succeeds {
    result.size == part.bucket_count() and every own in result { own.fits(@formula.aggregates) }
  }

  claim if succeeds and can_read(@fleet(group), part, @lookahead) {
    every index, own in result {
      @are_figures_of(own, group, part.edge(index), part.edge(index + 1))
    }
  }

  if @formula.across is not none {
    return read_across(@snapshot, group, part, @formula, @lookahead, edit effort)
  }

  buckets = read_group(@snapshot, group, part, edit effort)
  prove if can_read(@fleet(group), part, @lookahead) {
    are_buckets_of(buckets, part, @snapshot.history, group.members)
  }

  buckets.map(totals => Figures.of(@formula.aggregates, totals))
}

fn Cursor.row(self, take own: Figures, group: Group, bucket: Span, earlier: List<i128>?) -> Row {
  claim result.group == group.name and result.bucket == bucket
  claim if @are_figures_of(own, group, bucket.start, bucket.end)
      and (earlier?.size else @formula.aggregates.size) == @formula.aggregates.size {
    @is_true_of(result, group)
  }

  turnout = own.turnout
  Row {
    group: group.name,
    bucket,
    cell: Cell(own, @formula.aggregates.size, @formula.fill, earlier),
    turnout,
  }
}
