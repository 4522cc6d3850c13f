// Lists what the open cursors of every connection need from the undo log.
import ./points { Time }
import ./series_set { SeriesSet }
import ./undo { Need }

pub shared port Pins = Board { add, narrow, remove, has, unexpired }

data Entry { need: Need, expires: MonotonicTime }

pub type Board { entries: Map<Int, Entry> = Map(), last_id: Int = 0 }

pub fn Board.new() -> Board { Board {} }

pub fn Board.add(edit self, need: Need, expires: MonotonicTime) -> Int {
  @last_id += 1
  @entries[@last_id] = Entry { need, expires }
  @last_id
}

pub fn Board.narrow(edit self, id: Int, series: Frozen<SeriesSet>, end: Time) {
  if edit @entries.get(id) is some(entry) { entry.need = Need { ..entry.need, end, series } }
}

pub fn Board.remove(edit self, id: Int) { @entries.swap_remove(id) }

pub fn Board.has(self, id: Int) -> Bool { @entries.has(id) }

// Removes the pins that have expired, and returns the others' ids and needs.
pub fn Board.unexpired(edit self, now: MonotonicTime) -> List<(Int, Need)> {
  @entries.retain((_, entry) => now < entry.expires)
  @entries.map((id, entry) => (id, entry.need))
}

// Keeps what a cursor needs, until it's dropped or expires, or a sweep finds that it needs too
// much.
pub unique type Pin { id: Int, pub readonly expires: MonotonicTime } cleanup Pins.remove(id)

pub fn Pin.new(need: Need, expires: MonotonicTime) -> Pin {
  Pin { id: Pins.add(need, expires), expires }
}

pub fn Pin.narrow(self, take series: SeriesSet, end: Time) {
  Pins.narrow(@id, Frozen.of(series), end)
}

// Once this is false, it stays so.
pub fn Pin.is_held(self) -> Bool { Pins.has(@id) }
