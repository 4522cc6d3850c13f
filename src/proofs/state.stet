// Why patching series by their ids does what the edits, which use their names, ask for.
part of state

spec fn is_patch_for(patch: Patch, change: Edit, catalog: Catalog) -> Bool {
  catalog.row(catalog_key(change.series))?.id == patch.series
    and patch.cleared == change.cleared
    and patch.points == change.points
}

proof fn patches_do_the_edits(edits: [Edit], patches: [Patch], before: State, after: State) {
  require before.is_valid(),
    after.history.is_valid(),
    are_applied(patches, before.history, after.history)
  require identical(after.catalog, before.catalog), after.next_id == before.next_id
  require patches.size == edits.size,
    every i in 0..edits.size { is_patch_for(patches[i], edits[i], before.catalog) }
  claim after.is_valid() and are_committed(edits, before, after)

  prove every name: FullName, point: Point {
    after.holds(name, point)
      == if edits.last_where(change => covers(change, name, point.time)) is some(last) {
        last.points.has(point)
      } else {
        before.holds(name, point)
      }
  } by {
    if before.catalog.row(name) is some(listing) {
      // An edit and its patch are at the same position, and cover the same times.
      prove edits.find_last_where(change => covers(change, name, point.time))
        == patches.find_last_where(patch => patch.covers(listing.id, point.time))
    }
  }
}
