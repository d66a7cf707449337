// What checking and binding a walk should give, in the words that their claims use. None of this is
// ever run.

part of walks

spec fn Walk.is_for(self, request: WalkRequest) -> Bool {
  @is_optional == request.is_optional
    and @first.path == request.first
    and @next.path == request.next
    and @link.path == (request.link else "")
    and @head?.path == request.head
}

// The running types, and their names for the owner and the item.
data Version { running: Layout, owner: Text, item: Text }

// First and next each lead to just one place, and point to one record. Link leads to just one of
// that record, and head to just one of the record that it has to be. The links have those places.
spec fn Walk.has_links(self, version: Version, links: Links) -> Bool {
  Version { running, owner, item } = version
  links.pointer_width == running.pointer_width
    and @first.ends(running, owner).settle_on(:pointer, links.first)
    and @next.ends(running, item).settle_on(:pointer, links.next)
    and any record: Text {
      @points_to(version, record)
        and (any site: Site {
          @link.ends(running, item).settle_on(:record(record), site)
            and site.pointers.is_empty()
            and site.bit_offset / 8 == links.link_offset
        })
        and match (@head, links.head) {
          (some(route), some(site)) => route.ends(running, owner)
            .settle_on(:record(@head_record.name_given(record, owner)), site)
          (route, site) => route is none and site is none
        }
    }
}

// First and next are found, and point to this record and no other.
spec fn Walk.points_to(self, version: Version, record: Text) -> Bool {
  Version { running, owner, item } = version
  is_found(@first, :pointer, running, owner)
    and is_found(@next, :pointer, running, item)
    and point_only_to(@first.ends(running, owner), record)
    and point_only_to(@next.ends(running, item), record)
}

spec fn point_only_to(spots: Spots, record: Text) -> Bool {
  spots.name(:pointer, record) and every other: Text {
    if spots.name(:pointer, other) { other == record }
  }
}

// It's optional, one of its paths is missing, and each of the others is missing or is found. It's
// enough for a link or a head to be found among the records of the right name.
spec fn Walk.may_be_absent(self, version: Version) -> Bool {
  Version { running, owner, item } = version
  @is_optional
    and (is_missing(@first, :pointer, running, owner)
      or is_missing(@next, :pointer, running, item)
      or is_missing(@link, :record(none), running, item)
      or (@head is some(head) and is_missing(head, :record(none), running, owner)))
    and not is_refused(@first, :pointer, running, owner)
    and not is_refused(@next, :pointer, running, item)
    and (not is_refused(@link, :record(none), running, item) or any record: Text {
      @points_to(version, record) and is_found(@link, :record(record), running, item)
    })
    and if @head is some(head) and is_refused(head, :record(none), running, owner) {
      any record: Text {
        @points_to(version, record)
          and is_found(head, :record(@head_record.name_given(record, owner)), running, owner)
      }
    }
}

spec fn is_found(route: Route, goal: Goal, running: Layout, root: Text) -> Bool {
  any site: Site { route.ends(running, root).settle_on(goal, site) }
}

spec fn is_missing(route: Route, goal: Goal, running: Layout, root: Text) -> Bool {
  spots = route.ends(running, root)
  not spots.would_follow_opaque and spots.never_meet(goal) and route.keeps_its_kinds(running, root)
}

spec fn is_refused(route: Route, goal: Goal, running: Layout, root: Text) -> Bool {
  not is_missing(route, goal, running, root) and not is_found(route, goal, running, root)
}

spec fn Landing.is_for(self, goal: Goal, spots: Spots) -> Bool {
  spots.settle_on(goal, @site)
    and (every other: Site {
      if spots.settle_on(goal, other) { other == @site }
    })
    and every record: Text { @records.has(record) == spots.name(goal, record) }
}
