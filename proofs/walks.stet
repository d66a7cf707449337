part of walks

proof fn misfit_is_disagreement(walk: Walk, version: Version, landings: Landings) {
  require landings.first.is_for(:pointer, walk.first.ends(version.running, version.owner))
  require landings.next.is_for(:pointer, walk.next.ends(version.running, version.item))
  require landings.link.is_for(:record, walk.link.ends(version.running, version.item))
  require match (walk.head, landings.head) {
    (some(route), some(head)) => head.is_for(:record, route.ends(version.running, version.owner))
    (route, head) => route is none and head is none
  }

  claim (landings.first_misfit(walk.head_record, version.owner) is none)
    == (walk.types_agree(version) and landings.link.site.pointers.is_empty())

  prove every record: Text {
    landings.first.is_only(record)
      == point_only_to(walk.first.ends(version.running, version.owner), record)
  }

  prove every record: Text {
    landings.next.is_only(record)
      == point_only_to(walk.next.ends(version.running, version.item), record)
  }
}
