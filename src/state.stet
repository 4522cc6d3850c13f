// The stored data, and the changes that can be made to it.
import server/saved_state
import server/store
import ./edits { Edit }
import ./history { History, Patch, Rebuilt, SeriesId, are_applied }
import ./labels { Name, Selector, Series }
import ./points { Point, has_time }
import ./undo { Trim }

part proofs/state

// The store refuses a change that would leave more.
const max_series = 100_000

// A series' metric, and the rest of its name.
type FullName = (Text, Text)

data Listing { id: SeriesId }

// Older data folders repeat the labels here.
Listing is store.Row { removed = ["labels"] }

type Catalog = store.Table<FullName, Listing>

pub type State {
  // How many writes have been committed. It names a snapshot.
  pub readonly version: Int = 0,
  next_id: SeriesId = 0,
  // Each series, by its metric and the rest of its name.
  catalog: store.Table<(Text, Text), Listing> = store.Table(max_rows: max_series),
  pub readonly history: History = History(),
}

pub State is store.Tables

pub State is saved_state.Stored {
  fn rules(before: State, after: State, edit _tx: saved_state.Tx) {
    // No change, by any code, leaves a summary that disagrees with the raw points, or mixes series.
    proved require if before.is_valid() { after.is_valid() }

    // A change that isn't counted as a commit keeps every point.
    proved require after.version == before.version + 1 or hold_the_same(after, before)
  }
}

pub fn State.new() -> State { State {} }

// The history is valid, each series has an id of its own, and a new id has no points.
pub spec fn State.is_valid(self) -> Bool {
  @history.is_valid()
    and has_distinct_ids(@catalog, @next_id)
    and every id: SeriesId, point: Point {
      if @history.holds(id, point) { id < @next_id }
    }
}

spec fn has_distinct_ids(catalog: Catalog, next_id: SeriesId) -> Bool {
  every name: FullName {
    if catalog.row(name) is some(listing) { listing.id < next_id }
  }
    and every name: FullName, other: FullName {
      if catalog.row(name) is some(listing) and catalog.row(other)?.id == listing.id {
        name == other
      }
    }
}

// Whether the series with this name has this point.
spec fn State.holds(self, name: FullName, point: Point) -> Bool {
  @catalog.row(name) is some(listing) and @history.holds(listing.id, point)
}

pub spec fn hold_the_same(one: State, other: State) -> Bool {
  every name: FullName, point: Point { one.holds(name, point) == other.holds(name, point) }
}

pub proof fn a_new_state_is_valid() {
  claim State {}.is_valid()

  history.a_new_history_is_valid()
}

pub const database = saved_state.Database<State>.new()

// ## Writing

pub data Receipt { version: Int, rebuilt: Rebuilt }

// The last edit that covers a time in a series says what's there. Every other point is kept.
spec fn are_committed(edits: [Edit], before: State, after: State) -> Bool {
  every name: FullName, point: Point {
    after.holds(name, point)
      == if edits.last_where(change => covers(change, name, point.time)) is some(last) {
        last.points.has(point)
      } else {
        before.holds(name, point)
      }
  }
}

spec fn covers(change: Edit, name: FullName, time: Int) -> Bool {
  catalog_key(change.series) == name
    and (change.cleared.start <= time < change.cleared.end or has_time(change.points, time))
}

// Whatever a cursor could read before, it still reads the same, or else is told that it can't.
spec fn misleads_no_cursor(before: State, after: State) -> Bool {
  every opened: History, series: SeriesId, end: Int {
    if before.history.recalls(opened, series, end) { after.history.recalls(opened, series, end) }
  }
}

// If this fails, discard the State, as the store does.
pub fn State.commit(edit self, edits: [Edit]) -> Receipt {
  spec was_valid = (old self).is_valid()

  claim if succeeds { @version == old @version + 1 and result.version == @version }
  claim if succeeds and was_valid { @is_valid() }

  claim if succeeds and was_valid { are_committed(edits, old self, self) }
  claim if succeeds { misleads_no_cursor(old self, self) }
  claim if succeeds { @history.log.oldest_mark == old @history.log.oldest_mark }

  var patches = List<Patch>()
  for at, change in edits {
    invariant if was_valid { has_distinct_ids(@catalog, @next_id) }

    // Adding a series leaves the earlier patches' ids as they were.
    invariant every i in 0..at { is_patch_for(patches[i], edits[i], @catalog) }

    series = @find_or_add(change.series)
    patches.push(Patch { series, cleared: change.cleared, points: change.points })
  }

  spec listed = self
  prove if was_valid { hold_the_same(self, old self) }
  rebuilt = @history.apply(patches)
  spec patched = self
  proof if was_valid { patches_do_the_edits(edits, patches, listed, patched) }

  // A series that has lost all of its points is forgotten, which makes room for another. Each is
  // looked at once, since that passes over every day that it has just lost.
  var cleared = Set<SeriesId>()
  for at, patch in patches {
    invariant if was_valid { hold_the_same(self, patched) }

    if patch.points.is_empty()
        and cleared.add(patch.series)
        and not @history.has_points(patch.series) {
      @catalog.remove(catalog_key(edits[at].series))
    }
  }

  @version += 1
  Receipt { version: @version, rebuilt }
}

// Like `commit`, but it adds nothing to the undo log, so earlier snapshots can no longer be read.
pub fn State.commit_unlogged(edit self, edits: [Edit]) -> Receipt {
  spec was_valid = (old self).is_valid()

  claim if succeeds { @version == old @version + 1 and result.version == @version }
  claim if succeeds and was_valid { @is_valid() and are_committed(edits, old self, self) }
  claim if succeeds { misleads_no_cursor(old self, self) }

  mark = @history.log.mark
  receipt = @commit(edits)
  @history.abandon_log(mark)
  receipt
}

// Whether the series take more memory than before, and more than `allowed` bytes.
pub fn State.has_outgrown(self, before: State, allowed: Int) -> Bool {
  has_added_series = @next_id != before.next_id

  // Measuring the catalog reads every name, so that's skipped if even the longest names would fit.
  largest_size = @catalog.size() * (labels.max_series_size + listing_size)
  has_added_series
    and largest_size > allowed
    and @catalog_size() > max(allowed, before.catalog_size())
}

// Roughly what a series takes besides its name, in bytes.
const listing_size = 100

fn State.catalog_size(self) -> Int {
  var size = 0
  for row in @catalog.all() {
    (metric, suffix) = row.key()
    size += metric.size + suffix.size + listing_size
  }

  size
}

fn catalog_key(series: Series) -> FullName { (series.metric, series.suffix) }

fn State.find_or_add(edit self, series: Series) -> SeriesId {
  key = catalog_key(series)
  if @catalog.get(key) is some(listing) { return listing.id }

  id = @next_id
  @next_id += 1
  @catalog.insert(key, Listing { id })
  id
}

pub fn State.trim_log(edit self, trims: [Trim]) {
  claim if (old self).is_valid() { @is_valid() }
  claim @version == old @version and hold_the_same(self, old self)

  @history.trim_log(trims)
}

// ## Reading

// A group is named like a series, but with only the labels that it's grouped by.
pub data Group { name: Text, members: List<SeriesId> }

pub fn members_of(groups: [Group]) -> List<SeriesId> {
  groups.flat_map(group => copy group.members)
}

// Returns the groups in order of name. With no keys there's always one, even if it has no members,
// so that its buckets are reported as empty.
pub fn State.groups(self, selector: Selector, keys: [Name]) -> List<Group> {
  var members = Map<Text, List<SeriesId>>()
  if keys.is_empty() { members[selector.metric] = [] }

  for row in @catalog.all().under(selector.metric) {
    (metric, suffix) = row.key()
    if not selector.accepts(suffix) { continue }
    members.get_or_insert(metric + labels.keep_keys(suffix, keys), []).push(row.value().id)
  }

  var groups = List<Group>()
  for name, ids in take members { groups.push(Group { name, members: ids }) }
  groups.sort_by(group => group.name[..])
  groups
}
