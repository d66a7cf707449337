// Checks a walk against the types that it was written for, and binds it to another version's.

import ./chains { BoundWalk, Links }
import ./layouts { Layout }
import ./probes { BadProbe, Refusal }
import ./routes { Rewrite, RootNames, Route, only_type, parse }
import ./search { Candidates, Goal, Site }

pub data WalkRequest {
  owner: Text,
  item: Text,
  first: Text,         // From the owner to the pointer that starts the list.
  next: Text,          // From an item to the pointer that continues it.
  link: Text? = none,  // From an item to the nested record that those pointers point at.
  head: Text? = none,  // From the owner to the nested record at which a ring ends.
  is_optional: Bool = false,
}

// Like a probe's Alias, but a walk has two roots. Each needs its own, even if they're one record.
pub type WalkAlias = owner(Text) | item(Text) | field(Text, Text, Text)

// Which of a walk's paths is meant.
pub type Role = first | next | link | head

// A mistake in the walk itself, whichever version is running.
pub type BadWalk = bad_path(BadProbe) | wrong_kind(Role, Text)

table need(role: Role) -> Str {
  :first or :next => "a pointer to the link's record, or to the item if there's no link"
  :link           => "a nested record that isn't behind a pointer"
  :head           => "a nested record of the type that the list's pointers point to"
}

BadWalk is Shown {
  fn text(self) -> Text {
    match self {
      :bad_path(mistake) => "{mistake}"
      :wrong_kind(role, path) => "{path} can't be the walk's {role.name}, which is {need(role)}"
    }
  }
}

// Like a probe's Refusal, but what's ambiguous may be a record, which has no Location.
pub type WalkRefusal =
  | missing(Text)
  | wrong_kind(Text)
  | ambiguous(Text, Site, Site)
  | ambiguous_root(Text, Text)

WalkRefusal is Shown {
  fn text(self) -> Text {
    match self {
      :missing(path) => "{Refusal.missing(path)}"
      :wrong_kind(path) => "{Refusal.wrong_kind(path)}"
      :ambiguous(path, one, other) => "{path} is ambiguous: it could be {one}, or {other}"
      :ambiguous_root(one, other) => "{Refusal.ambiguous_root(one, other)}"
    }
  }
}

// A walk that has been checked against the types that it was written for.
pub type Walk {
  owner: RootNames,
  item: RootNames,
  first: Route,
  next: Route,
  link: Route,  // If there's no link, this has no steps, so it leads to the item itself.
  head: Route?,
  is_optional: Bool,
}

// Where a path leads in one version, and the records that are there or are pointed to from there.
data Landing { path: Text, site: Site, records: List<Text> }
data Landings { first: Landing, next: Landing, link: Landing, head: Landing? }

pub fn Walk.new(expected: Layout, request: WalkRequest, aliases: [WalkAlias] = []) -> Walk
    fails BadWalk {
  (walk, landings) = find_expected(expected, request, aliases) catch BadProbe(mistake) {
    fail BadWalk.bad_path(mistake)
  }

  if landings.first_misfit() is some((role, path)) { fail :wrong_kind(role, path) }
  walk
}

fn find_expected(expected: Layout, request: WalkRequest, aliases: [WalkAlias]) -> (Walk, Landings)
    fails BadProbe | BadWalk {
  var owner = RootNames(expected, request.owner), item = RootNames(expected, request.item)
  var rewrites = List<Rewrite>()
  for alias in aliases {
    match alias {
      :owner(name) => owner.add(name)
      :item(name) => item.add(name)
      :field(record, path, other) => rewrites.push(Rewrite.new(expected, record, path, other))
    }
  }

  (first, first_at) = expected_route(expected, request.owner, :first, request.first, rewrites)
  (next, next_at) = expected_route(expected, request.item, :next, request.next, rewrites)
  (link, link_at) = expected_route(expected, request.item, :link, request.link, rewrites)
  var walk = Walk { owner, item, first, next, link, head: none, is_optional: request.is_optional }
  var landings = Landings { first: first_at, next: next_at, link: link_at, head: none }
  if request.head is some(path) {
    (head, head_at) = expected_route(expected, request.owner, :head, path, rewrites)
    walk.head = head
    landings.head = head_at
  }

  (walk, landings)
}

// With no path, it leads to the root itself.
fn expected_route(
  expected: Layout,
  root: Str,
  role: Role,
  written: Text?,
  rewrites: [Rewrite],
) -> (Route, Landing) fails BadProbe | BadWalk {
  (path, steps) = if written is some(text) { (text, parse(text)) } else { ("", []) }
  _ = only_type(expected, root, steps, path)
  goal: Goal = if role is (:first | :next) { :pointer } else { :record }
  :found(site, records) = Candidates.at_root(root).after(expected, steps).walk_outcome(goal)
    else fail BadWalk.wrong_kind(role, path)
  (Route(expected, root, path, steps, rewrites), Landing { path, site, records })
}

// Finds the walk's paths in the running version, and checks that their types agree.
pub fn Walk.bind(self, running: Layout) -> BoundWalk fails WalkRefusal {
  (owner, item) = (@owner.name_in(running), @item.name_in(running)) catch roots {
    fail :ambiguous_root(roots.one, roots.other)
  }

  // A missing path doesn't end the search, since a later one may still be refused.
  first = @locate(@first, :pointer, running, owner)
  next = @locate(@next, :pointer, running, item)
  link = @locate(@link, :record, running, item)
  head: Landing? = if @head is some(route) {
    @locate(route, :record, running, owner) else return BoundWalk(none)
  } else {
    none
  }

  (some(first_at), some(next_at), some(link_at)) = (first, next, link) else return BoundWalk(none)
  landings = Landings { first: first_at, next: next_at, link: link_at, head }
  if landings.first_misfit() is some((_, path)) { fail :wrong_kind(path) }
  BoundWalk(Links {
    pointer_width: running.pointer_width,
    first: first_at.site,
    next: next_at.site,
    link_offset: link_at.site.bit_offset / 8,
    head: head?.site,
  })
}

// Returns none if the path is missing, and the walk is optional.
fn Walk.locate(self, route: Route, goal: Goal, running: Layout, root: Str) -> Landing?
    fails WalkRefusal {
  match route.search(running, root).walk_outcome(goal) {
    :found(site, records) => Landing { path: route.path, site, records }
    :ambiguous(one, other) => fail :ambiguous(route.path, one, other)
    :wrong_kind if not route.aliases_allow_kinds(running, root) => fail :wrong_kind(route.path)
    :wrong_kind | :missing => if @is_optional { none } else { fail :missing(route.path) }
  }
}

// The first path whose type doesn't agree with the link's. A pointer that could be to either of two
// records doesn't, since there's no telling which it's used for.
fn Landings.first_misfit(self) -> (Role, Text)? {
  record = @link.records.first_where(each => @first.is_only(each)) else return (:first, @first.path)
  if not @next.is_only(record) { return (:next, @next.path) }
  if not @link.site.pointers.is_empty() { return (:link, @link.path) }
  if @head is some(head) and not head.records.has(record) { return (:head, head.path) }
  none
}

fn Landing.is_only(self, record: Str) -> Bool {
  not @records.is_empty() and @records.all(each => each == record)
}
