// Checks a walk against the types that it was written for, and binds it to another version's.

part proofs/walks

import ./chains { BoundWalk, Links }
import ./layouts { Layout }
import ./paths { Step }
import ./probes { BadProbe, Refusal }
import ./routes { Rewrite, RootNames, Route, only_type, parse }
import ./search { Candidates, Goal, Site }
import ./spots { Spots }

pub data WalkRequest {
  owner: Text,
  item: Text,
  first: Text,         // From the owner to the pointer that starts the list.
  next: Text,          // From an item to the pointer that continues it.
  link: Text? = none,  // From an item to the nested record that those pointers point at.
  head: Text? = none,  // From the owner to the record at which a ring ends. "" is the owner.
  is_optional: Bool = false,
}

// Like a probe's Alias, but a walk has two roots. Each needs its own, even if they're one record.
pub type WalkAlias = owner(Text) | item(Text) | field(Text, Text, Text)

// Which of a walk's paths is meant.
pub type Role = first | next | link | head

// A mistake in the walk itself, whichever version is running.
pub type BadWalk =
  | bad_path(BadProbe)
  | wrong_kind(Role, Text)
  | other_list(Role, Text)  // Next doesn't go through this link, or first through this head.

table need(role: Role) -> Str {
  :first or :next => "a pointer to the link's record, or to the item if there's no link"
  :link           => "a nested record that isn't behind a pointer"
  :head           => "a record of the type that the list's pointers point to, or has first as a field"
}

BadWalk is Shown {
  fn text(self) -> Text {
    match self {
      :bad_path(mistake) => "{mistake}"
      :wrong_kind(role, path) =>
        "{subject(path)} can't be the walk's {role.name}, which is {need(role)}"
      :other_list(role, path) => {
        pointer = if role is :link { "next" } else { "first" }
        "{path} can't be the walk's {role.name}, since {pointer}'s path doesn't begin with it"
      }
    }
  }
}

fn subject(path: Str) -> Str {
  if path.is_empty() { "the owner" } else { path }
}

// Like a probe's Refusal, but what's ambiguous may be a record, which has no Location.
pub type WalkRefusal =
  | missing(Text)
  | wrong_kind(Text)
  | ambiguous(Text, Site, Site)
  | ambiguous_root(Text, Text)

WalkRefusal is Shown {
  fn text(self) -> Text {
    match self {
      :missing(path) => "{Refusal.missing(path)}"
      :wrong_kind("") => "the owner isn't the record that the list's pointers point to"
      :wrong_kind(path) => "{Refusal.wrong_kind(path)}"
      :ambiguous(path, one, other) => "{path} is ambiguous: it could be {one}, or {other}"
      :ambiguous_root(one, other) => "{Refusal.ambiguous_root(one, other)}"
    }
  }
}

// A walk that has been checked against the types that it was written for.
pub type Walk {
  owner: RootNames,
  item: RootNames,
  first: Route,
  next: Route,
  link: Route,   // If there's no link, this has no steps, so it leads to the item itself.
  head: Route?,  // This has no steps if it's the owner.
  head_record: HeadRecord = :pointed_to,
  is_optional: Bool,
}

// Which record a head has to be in any version: the one that the list's pointers point to, the
// owner's, or the one of this name.
type HeadRecord = pointed_to | owner | named(Text)

fn HeadRecord.name_given(self, pointed_to: Str, owner: Str) -> Text {
  match self {
    :pointed_to => pointed_to
    :owner => owner
    :named(name) => name
  }
}

// Where a path leads in one version, and the records that are there or are pointed to from there.
data Landing { path: Text, site: Site, records: List<Text> }
data Landings { first: Landing, next: Landing, link: Landing, head: Landing? }

spec fn Walk.is_for(self, request: WalkRequest) -> Bool {
  @is_optional == request.is_optional
    and @first.path == request.first
    and @next.path == request.next
    and @link.path == (request.link else "")
    and @head?.path == request.head
}

pub fn Walk.new(expected: Layout, request: WalkRequest, aliases: [WalkAlias] = []) -> Walk
    fails BadWalk {
  claim terminates
  claim if succeeds { result.is_for(request) }

  checked_walk(expected, request, aliases) catch BadProbe(mistake) {
    fail BadWalk.bad_path(mistake)
  }
}

fn checked_walk(expected: Layout, request: WalkRequest, aliases: [WalkAlias]) -> Walk
    fails BadProbe | BadWalk {
  var owner = RootNames(expected, request.owner), item = RootNames(expected, request.item)
  var rewrites = List<Rewrite>()
  for alias in aliases {
    match alias {
      :owner(name) => owner.add(name)
      :item(name) => item.add(name)
      :field(record, path, other) => rewrites.push(Rewrite.new(expected, record, path, other))
    }
  }

  (first, first_at) = expected_route(expected, request.owner, :first, request.first, rewrites)
  (next, next_at) = expected_route(expected, request.item, :next, request.next, rewrites)
  (link, link_at) = expected_route(expected, request.item, :link, request.link, rewrites)
  var walk = Walk { owner, item, first, next, link, head: none, is_optional: request.is_optional }
  var landings = Landings { first: first_at, next: next_at, link: link_at, head: none }
  if request.head is some(path) {
    (head, head_at) = expected_route(expected, request.owner, :head, path, rewrites)
    walk.head = head
    landings.head = head_at

    // A head of another type can only be told by its having first as a field.
    if head_at.records is [record]
        and not first_at.is_only(record)
        and is_field_of(parse(request.first), steps_of(:head, path)) {
      walk.head_record = if path.is_empty() { :owner } else { :named(record) }
    }
  }

  if landings.first_misfit(walk.head_record, request.owner) is some((role, path)) {
    fail BadWalk.wrong_kind(role, path)
  }

  // Two lists can have the same types, so only the paths can tell them apart.
  if request.link is some(path) and not parse(request.next).starts_with(parse(path)) {
    fail BadWalk.other_list(:link, path)
  }

  if request.head is some(path) and not parse(request.first).starts_with(steps_of(:head, path)) {
    fail BadWalk.other_list(:head, path)
  }

  walk
}

// Only a head's path may be empty.
fn steps_of(role: Role, path: Str) -> List<Step> fails BadProbe {
  if role is :head and path.is_empty() { [] } else { parse(path) }
}

fn is_field_of(inner: [Step], outer: [Step]) -> Bool {
  inner.starts_with(outer) and inner[outer.size..] is [:field(_)]
}

// With no path, it leads to the root itself.
fn expected_route(
  expected: Layout,
  root: Str,
  role: Role,
  written: Text?,
  rewrites: [Rewrite],
) -> (Route, Landing) fails BadProbe | BadWalk {
  (path, steps) = if written is some(text) { (text, steps_of(role, text)) } else { ("", []) }
  _ = only_type(expected, root, steps, path)
  goal: Goal = if role is (:first | :next) { :pointer } else { :record(none) }
  candidates = Candidates.at_root(root).after(expected, steps)
  [site] = candidates.sites(goal) else fail BadWalk.wrong_kind(role, path)
  landing = Landing { path, site, records: candidates.records(goal) }
  (Route(expected, root, path, steps, rewrites), landing)
}

// Finds the walk's paths in the running version, and checks that their types agree.
pub fn Walk.bind(self, running: Layout) -> BoundWalk fails WalkRefusal {
  claim terminates
  claim if succeeds {
    @owner.name_in(running) returns owner
      and @item.name_in(running) returns item
      and match result.links {
        some(links) => @has_links(Version { running, owner, item }, links)
        none => @may_be_absent(Version { running, owner, item })
      }
  }

  // It only refuses if it has to.
  claim if fails and @owner.name_in(running) returns owner and @item.name_in(running) returns item {
    not @may_be_absent(Version { running, owner, item })
      and every links: Links { not @has_links(Version { running, owner, item }, links) }
  }

  (owner, item) = (@owner.name_in(running), @item.name_in(running)) catch roots {
    fail :ambiguous_root(roots.one, roots.other)
  }

  // A missing path doesn't end the search, since a later one may still be refused.
  first = @locate(@first, :pointer, running, owner)
  next = @locate(@next, :pointer, running, item)
  pointed_to = common_record(first, next)
  proof common_record_is_pointed_to(self, Version { running, owner, item }, first, next)
  link = @locate(@link, :record(pointed_to), running, item)
  head: Landing? = if @head is some(route) {
    wanted = pointed_to.map(record => @head_record.name_given(record, owner))
    @locate(route, :record(wanted), running, owner) else return BoundWalk(none)
  } else {
    none
  }

  (some(first_at), some(next_at), some(link_at)) = (first, next, link) else return BoundWalk(none)
  landings = Landings { first: first_at, next: next_at, link: link_at, head }
  if landings.first_misfit(@head_record, owner) is some((_, path)) { fail :wrong_kind(path) }
  BoundWalk(Links {
    pointer_width: running.pointer_width,
    first: first_at.site,
    next: next_at.site,
    link_offset: link_at.site.bit_offset / 8,
    head: head?.site,
  })
}

// The running types, and their names for the owner and the item.
data Version { running: Layout, owner: Text, item: Text }

// First and next each lead to just one place, and point to one record. Link leads to just one of
// that record, and head to just one of the record that it has to be. The links have those places.
spec fn Walk.has_links(self, version: Version, links: Links) -> Bool {
  Version { running, owner, item } = version
  links.pointer_width == running.pointer_width
    and @first.ends(running, owner).settle_on(:pointer, links.first)
    and @next.ends(running, item).settle_on(:pointer, links.next)
    and any record: Text {
      @points_to(version, record)
        and (any site: Site {
          @link.ends(running, item).settle_on(:record(record), site)
            and site.pointers.is_empty()
            and site.bit_offset / 8 == links.link_offset
        })
        and match (@head, links.head) {
          (some(route), some(site)) => route.ends(running, owner)
            .settle_on(:record(@head_record.name_given(record, owner)), site)
          (route, site) => route is none and site is none
        }
    }
}

// First and next are found, and point to this record and no other.
spec fn Walk.points_to(self, version: Version, record: Text) -> Bool {
  Version { running, owner, item } = version
  is_found(@first, :pointer, running, owner)
    and is_found(@next, :pointer, running, item)
    and point_only_to(@first.ends(running, owner), record)
    and point_only_to(@next.ends(running, item), record)
}

spec fn point_only_to(spots: Spots, record: Text) -> Bool {
  spots.name(:pointer, record) and every other: Text {
    if spots.name(:pointer, other) { other == record }
  }
}

// It's optional, one of its paths is missing, and each of the others is missing or is found. It's
// enough for a link or a head to be found among the records of the right name.
spec fn Walk.may_be_absent(self, version: Version) -> Bool {
  Version { running, owner, item } = version
  @is_optional
    and (is_missing(@first, :pointer, running, owner)
      or is_missing(@next, :pointer, running, item)
      or is_missing(@link, :record(none), running, item)
      or (@head is some(head) and is_missing(head, :record(none), running, owner)))
    and not is_refused(@first, :pointer, running, owner)
    and not is_refused(@next, :pointer, running, item)
    and (not is_refused(@link, :record(none), running, item) or any record: Text {
      @points_to(version, record) and is_found(@link, :record(record), running, item)
    })
    and if @head is some(head) and is_refused(head, :record(none), running, owner) {
      any record: Text {
        @points_to(version, record)
          and is_found(head, :record(@head_record.name_given(record, owner)), running, owner)
      }
    }
}

spec fn is_found(route: Route, goal: Goal, running: Layout, root: Text) -> Bool {
  any site: Site { route.ends(running, root).settle_on(goal, site) }
}

spec fn is_missing(route: Route, goal: Goal, running: Layout, root: Text) -> Bool {
  spots = route.ends(running, root)
  not spots.would_follow_opaque and spots.never_meet(goal) and route.keeps_its_kinds(running, root)
}

spec fn is_refused(route: Route, goal: Goal, running: Layout, root: Text) -> Bool {
  not is_missing(route, goal, running, root) and not is_found(route, goal, running, root)
}

spec fn Landing.is_for(self, goal: Goal, spots: Spots) -> Bool {
  spots.settle_on(goal, @site)
    and (every other: Site {
      if spots.settle_on(goal, other) { other == @site }
    })
    and every record: Text { @records.has(record) == spots.name(goal, record) }
}

// Returns none if the path is missing, and the walk is optional.
fn Walk.locate(self, route: Route, wanted: Goal, running: Layout, root: Str) -> Landing?
    fails WalkRefusal {
  spec spots = route.ends(running, root)
  spec due = spots.goal_given(wanted)
  claim fails
    == (is_refused(route, due, running, root)
      or (is_missing(route, due, running, root) and not @is_optional))
  claim if succeeds { (result is none) == is_missing(route, due, running, root) }
  claim if succeeds and result is some(landing) {
    landing.is_for(due, spots)
  } else {
    every site: Site { not spots.settle_on(due, site) }
  }

  candidates = route.search(running, root)
  goal = candidates.goal_given(wanted)
  match route.outcome(running, root, candidates, candidates.sites(goal), @is_optional) {
    :found(site) => Landing { path: route.path, site, records: candidates.records(goal) }
    :absent => none
    :ambiguous(one, other) => fail :ambiguous(route.path, one, other)
    :wrong_kind => fail :wrong_kind(route.path)
    :missing => fail :missing(route.path)
  }
}

// The one record that both pointers point to, if they were found.
fn common_record(first: Landing?, next: Landing?) -> Text? {
  (some(first_at), some(next_at)) = (first, next) else return none
  record = try first_at.records.first()
  if first_at.is_only(record) and next_at.is_only(record) { record } else { none }
}

// The first path whose type doesn't agree with the link's. A pointer that could be to either of two
// records doesn't, since there's no telling which it's used for.
fn Landings.first_misfit(self, head_record: HeadRecord, owner: Str) -> (Role, Text)? {
  record = @link.records.first_where(each => @first.is_only(each)) else return (:first, @first.path)
  if not @next.is_only(record) { return (:next, @next.path) }
  if not @link.site.pointers.is_empty() { return (:link, @link.path) }
  if @head is some(head) and not head.records.has(head_record.name_given(record, owner)) {
    return (:head, head.path)
  }

  none
}

fn Landing.is_only(self, record: Str) -> Bool {
  not @records.is_empty() and @records.all(each => each == record)
}
