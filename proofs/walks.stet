part of walks

// It's where a path to a pointer is found, or none if it isn't found.
spec fn is_landing_of(landing: Landing?, spots: Spots) -> Bool {
  match landing {
    some(found) => found.is_for(:pointer, spots)
    none => every site: Site { not spots.settle_on(:pointer, site) }
  }
}

proof fn common_record_is_pointed_to(
  walk: Walk,
  version: Version,
  first: Landing?,
  next: Landing?,
) {
  spec first_ends = walk.first.ends(version.running, version.owner)
  spec next_ends = walk.next.ends(version.running, version.item)

  require is_landing_of(first, first_ends), is_landing_of(next, next_ends)

  claim every record: Text {
    (common_record(first, next) == record) == walk.points_to(version, record)
  }

  // For each of the two, the code's list of records says what its spots point to.
  if (first, next) is (some(first_at), some(next_at)) {
    prove every record: Text {
      first_at.is_only(record) == point_only_to(first_ends, record)
    }

    prove every record: Text { next_at.is_only(record) == point_only_to(next_ends, record) }
  }
}
