// The stored data, and the changes that can be made to it.
import server/saved_state
import server/store
import ./labels { Label, Series }
import ./points { Point, overlay }
import ./rejection { Rejection }

const max_series = 100_000
const hour = 3600

type SeriesId = Int

data Listing { id: SeriesId, labels: List<Label> }

// One hour of a series' raw points, in order of time.
data Block { points: List<Point> }

// Points to write to one series, in order of time.
pub data Edit { series: Series, points: List<Point> }

pub type State {
  // How many writes have been committed. It names a snapshot.
  pub readonly version: Int = 0,
  next_id: SeriesId = 0,
  // Each series, by its metric and the rest of its name.
  catalog: store.Table<(Text, Text), Listing> = store.Table(max_rows: max_series),
  blocks: store.Table<(SeriesId, Int), Block, store.OnDisk> = store.Table(),
}

pub State is store.Tables

pub State is saved_state.Stored {
  fn rules(_before: State, _after: State, edit _tx: saved_state.Tx) {}
}

pub const database = saved_state.Database<State>.new()

// Returns the new version.
pub fn State.commit(edit self, edits: [Edit]) -> Int {
  for change in edits {
    id = @find_or_add(change.series)
    for run in change.points.chunks_by(point => point.time / hour) {
      key = (id, run[0].time / hour * hour)
      older: List<Point> = @blocks.get(key)?.points else []
      @blocks.put(key, Block { points: overlay(older, run) })
    }
  }

  @version += 1
  @version
}

fn catalog_key(series: Series) -> (Text, Text) { (series.metric, labels.suffix(series.labels)) }

fn State.find_or_add(edit self, series: Series) -> SeriesId {
  key = catalog_key(series)
  if @catalog.get(key) is some(listing) { return listing.id }
  if @catalog.size() >= max_series { fail Rejection.full }

  id = @next_id
  @next_id += 1
  @catalog.insert(key, Listing { id, labels: series.labels })
  id
}
