// The series that a cursor has selected. It takes a quarter of the memory that a Set would, so that
// they can all be charted on a server that they've filled.
import ./history { SeriesId }
import ./state { Group }

pub type SeriesSet { ids: List<SeriesId> }
  claim @ids.is_sorted()

pub fn SeriesSet.of(groups: [Group]) -> SeriesSet {
  claim every group in groups {
    every id in group.members { result.ids.has(id) }
  }

  var ids = List<SeriesId>()
  ids.reserve_exact(groups.sum(group => group.members.size))
  for group in groups { ids.extend(group.members) }
  ids.sort()
  SeriesSet { ids }
}

pub fn SeriesSet.size(self) -> Int { @ids.size }

pub fn SeriesSet.has(self, id: SeriesId) -> Bool {
  claim result == @ids.has(id)

  @ids.get(@ids.partition_point(other => other < id)) == id
}
