// The stored data, and the changes that can be made to it.
import server/saved_state
import server/store
import ./points { Point, Time, overlay }

const hour = 3600

// One hour of a series' raw points, in order of time.
data Block { points: List<Point> }

// Points to write to one series, in order of time.
pub data Edit { series: Text, points: List<Point> }

pub type State {
  // How many writes have been committed. It names a snapshot.
  pub readonly version: Int = 0,
  blocks: store.Table<(Text, Int), Block, store.OnDisk> = store.Table(),
}

pub State is store.Tables

pub State is saved_state.Stored {
  fn rules(_before: State, _after: State, edit _tx: saved_state.Tx) {}
}

pub const database = saved_state.Database<State>.new()

// Returns the new version.
pub fn State.commit(edit self, edits: [Edit]) -> Int {
  for change in edits {
    for run in change.points.chunks_by(point => point.time / hour) {
      key = (change.series, run[0].time / hour * hour)
      older: List<Point> = @blocks.get(key)?.points else []
      @blocks.put(key, Block { points: overlay(older, run) })
    }
  }

  @version += 1
  @version
}
