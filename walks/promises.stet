// What checking and binding a walk should give, in the words that their claims use. None of this is
// ever run.

part of walks

spec fn Walk.is_for(self, request: WalkRequest) -> Bool {
  @is_optional == request.is_optional
    and @first.path == request.first
    and @next.path == request.next
    and @link?.path == request.link
    and @head?.route.path == request.head
}

// The running types, and their names for the owner and the item.
data Version { running: Layout, owner: Text, item: Text }

// First and next each lead to just one place, and point to one record. The link and the head are
// right for that record, and the links have all of those places.
spec fn Walk.has_links(self, version: Version, links: Links) -> Bool {
  Version { running, owner, item } = version
  links.pointer_width == running.pointer_width
    and @first.ends(running, owner).settle_on(:pointer, links.first)
    and @next.ends(running, item).settle_on(:pointer, links.next)
    and any record: Text {
      @points_to(version, record)
        and @has_link_at(version, record, links.link_offset)
        and @has_head_at(version, record, links.head)
    }
}

// Link leads to just one of the record, which isn't behind a pointer. With no link, it's the item.
spec fn Walk.has_link_at(self, version: Version, record: Text, offset: Int) -> Bool {
  link = @link else return record == version.item and offset == 0
  any site: Site {
    link.ends(version.running, version.item).settle_on(:record(record), site)
      and site.pointers.is_empty()
      and site.bit_offset / 8 == offset
  }
}

// Head leads to just one of the record that it has to be.
spec fn Walk.has_head_at(self, version: Version, pointed_to: Text, place: Site?) -> Bool {
  Version { running, owner, .. } = version
  (some(head), some(site)) = (@head, place) else return @head is none and place is none
  head.route.ends(running, owner).settle_on(:record(head.record_given(pointed_to, owner)), site)
}

// First and next are found, and point to this record and no other.
spec fn Walk.points_to(self, version: Version, record: Text) -> Bool {
  Version { running, owner, item } = version
  is_found(@first, :pointer, running, owner)
    and is_found(@next, :pointer, running, item)
    and point_only_to(@first.ends(running, owner), record)
    and point_only_to(@next.ends(running, item), record)
}

spec fn point_only_to(spots: Spots, record: Text) -> Bool {
  spots.name(:pointer, record) and every other: Text {
    if spots.name(:pointer, other) { other == record }
  }
}

// It's optional, one of its paths is missing, and each of the others is missing or is found. It's
// enough for a link or a head to be found among the records of the right name.
spec fn Walk.may_be_absent(self, version: Version) -> Bool {
  Version { running, owner, item } = version
  @is_optional
    and (is_missing(@first, :pointer, running, owner)
      or is_missing(@next, :pointer, running, item)
      or (@link is some(link) and is_missing(link, :record(none), running, item))
      or (@head is some(head) and is_missing(head.route, :record(none), running, owner)))
    and not is_refused(@first, :pointer, running, owner)
    and not is_refused(@next, :pointer, running, item)
    and (if @link is some(link) and is_refused(link, :record(none), running, item) {
      any record: Text {
        @points_to(version, record) and is_found(link, :record(record), running, item)
      }
    })
    and if @head is some(head) and is_refused(head.route, :record(none), running, owner) {
      any record: Text {
        @points_to(version, record)
          and is_found(head.route, :record(head.record_given(record, owner)), running, owner)
      }
    }
}

spec fn is_found(route: Route, goal: Goal, running: Layout, root: Text) -> Bool {
  any site: Site { route.ends(running, root).settle_on(goal, site) }
}

spec fn is_missing(route: Route, goal: Goal, running: Layout, root: Text) -> Bool {
  spots = route.ends(running, root)
  not spots.would_follow_opaque and spots.never_meet(goal) and route.keeps_its_kinds(running, root)
}

spec fn is_refused(route: Route, goal: Goal, running: Layout, root: Text) -> Bool {
  not is_missing(route, goal, running, root) and not is_found(route, goal, running, root)
}

spec fn Landing.is_for(self, goal: Goal, spots: Spots) -> Bool {
  spots.settle_on(goal, @site)
    and (every other: Site {
      if spots.settle_on(goal, other) { other == @site }
    })
    and every record: Text { @records.has(record) == spots.name(goal, record) }
}
