// Binds a walk to the running version's types.

part of walks

// Finds the walk's paths in the running version, and checks that their types agree.
pub fn Walk.bind(self, running: Layout) -> BoundWalk fails WalkRefusal {
  claim terminates
  claim if succeeds {
    @owner.name_in(running) returns owner
      and @item.name_in(running) returns item
      and match result.links {
        some(links) => @has_links(Version { running, owner, item }, links)
        none => @may_be_absent(Version { running, owner, item })
      }
  }

  // It only refuses if it has to.
  claim if fails and @owner.name_in(running) returns owner and @item.name_in(running) returns item {
    not @may_be_absent(Version { running, owner, item })
      and every links: Links { not @has_links(Version { running, owner, item }, links) }
  }

  (owner, item) = (@owner.name_in(running), @item.name_in(running)) catch roots {
    fail :ambiguous_root(roots.one, roots.other)
  }

  // A missing path doesn't end the search, since a later one may still be refused.
  first = @locate(@first, :pointer, running, owner)
  next = @locate(@next, :pointer, running, item)
  pointed_to = common_record(first, next)
  proof common_record_is_pointed_to(self, Version { running, owner, item }, first, next)
  link = if @link is some(route) {
    @locate(route, :record(pointed_to), running, item)
  } else {
    none
  }

  head = if @head is some(wanted) {
    record = pointed_to.map(name => wanted.record_given(name, owner))
    @locate(wanted.route, :record(record), running, owner)
  } else {
    none
  }

  (some(first_at), some(next_at)) = (first, next) else return BoundWalk(none)
  if @link is not none and link is none { return BoundWalk(none) }
  if @head is not none and head is none { return BoundWalk(none) }

  landings = Landings { first: first_at, next: next_at, link, head }
  if @first_misfit(landings, owner, item) is some((_, path)) { fail :wrong_kind(path) }
  BoundWalk(Links {
    pointer_width: running.pointer_width,
    first: first_at.site,
    next: next_at.site,
    link_offset: if link is some(landing) { landing.site.bit_offset / 8 } else { 0 },
    head: head?.site,
  })
}

// Returns none if the path is missing, and the walk is optional.
fn Walk.locate(self, route: Route, wanted: Goal, running: Layout, root: Str) -> Landing?
    fails WalkRefusal {
  spec spots = route.ends(running, root)
  spec due = spots.goal_given(wanted)
  claim fails
    == (is_refused(route, due, running, root)
      or (is_missing(route, due, running, root) and not @is_optional))
  claim if succeeds { (result is none) == is_missing(route, due, running, root) }
  claim if succeeds and result is some(landing) {
    landing.is_for(due, spots)
  } else {
    every site: Site { not spots.settle_on(due, site) }
  }

  candidates = route.search(running, root)
  goal = candidates.goal_given(wanted)
  match route.outcome(running, root, candidates, candidates.sites(goal), @is_optional) {
    :found(site) => Landing { path: route.path, site, records: candidates.records(goal) }
    :absent => none
    :ambiguous(one, other) => fail :ambiguous(route.path, one, other)
    :wrong_kind => fail :wrong_kind(route.path)
    :missing => fail :missing(route.path)
  }
}
