// The stored data, and the changes that can be made to it.
import server/saved_state
import server/store
import ./edits { Edit }
import ./history { History, Patch, Rebuilt, SeriesId }
import ./labels { Label, Name, Selector, Series }
import ./rejection { Rejection }

const max_series = 100_000

data Listing { id: SeriesId, labels: List<Label> }

pub type State {
  // How many writes have been committed. It names a snapshot.
  pub readonly version: Int = 0,
  next_id: SeriesId = 0,
  // Each series, by its metric and the rest of its name.
  catalog: store.Table<(Text, Text), Listing> = store.Table(max_rows: max_series),
  pub readonly history: History = History(),
}

pub State is store.Tables

pub State is saved_state.Stored {
  fn rules(before: State, after: State, edit _tx: saved_state.Tx) {
    // No change, by any code, leaves a summary that disagrees with the raw points.
    proved require if before.history.is_valid() { after.history.is_valid() }
  }
}

pub fn State.new() -> State { State {} }

pub proof fn a_new_state_is_valid() {
  claim State {}.history.is_valid()

  history.a_new_history_is_valid()
}

pub const database = saved_state.Database<State>.new()

// ## Writing

pub data Receipt { version: Int, rebuilt: Rebuilt }

// If this fails, discard the State, as the store does.
pub fn State.commit(edit self, edits: [Edit]) -> Receipt {
  claim if succeeds and (old @history).is_valid() { @history.is_valid() }

  var patches = List<Patch>()
  for change in edits {
    series = @find_or_add(change.series)
    patches.push(Patch { series, cleared: change.cleared, points: change.points })
  }

  rebuilt = @history.apply(patches)

  // A series that has lost all of its points is forgotten, which makes room for another.
  for at, patch in patches {
    if patch.points.is_empty() and not @history.has_points(patch.series) {
      @catalog.remove(catalog_key(edits[at].series))
    }
  }

  @version += 1
  Receipt { version: @version, rebuilt }
}

fn catalog_key(series: Series) -> (Text, Text) { (series.metric, labels.suffix(series.labels)) }

fn State.find_or_add(edit self, series: Series) -> SeriesId {
  key = catalog_key(series)
  if @catalog.get(key) is some(listing) { return listing.id }
  if @catalog.size() >= max_series { fail Rejection.full }

  id = @next_id
  @next_id += 1
  @catalog.insert(key, Listing { id, labels: series.labels })
  id
}

// ## Reading

// A group is named like a series, but with only the labels that it's grouped by.
pub data Group { name: Text, members: List<SeriesId> }

// Returns the groups in order of name. With no keys there's always one, even if it has no members,
// so that its buckets are reported as empty.
pub fn State.groups(self, selector: Selector, keys: [Name]) -> List<Group> {
  var members = Map<Text, List<SeriesId>>()
  if keys.is_empty() { members[selector.metric] = [] }

  for row in @catalog.all().under(selector.metric) {
    listing = row.value()
    if not selector.accepts(listing.labels) { continue }
    suffix = labels.suffix(listing.labels.filter(label => keys.has(label.key)))
    members.get_or_insert("{selector.metric}{suffix}", []).push(listing.id)
  }

  var groups = members.map((name, ids) => Group { name, members: ids })
  groups.sort_by(group => group.name[..])
  groups
}
