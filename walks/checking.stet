// Checks a walk against the types that it was written for.

part of walks

pub fn Walk.new(expected: Layout, request: WalkRequest, aliases: [WalkAlias] = []) -> Walk
    fails BadWalk {
  claim terminates
  claim if succeeds { result.is_for(request) }

  checked_walk(expected, request, aliases) catch BadProbe(mistake) {
    fail BadWalk.bad_path(mistake)
  }
}

fn checked_walk(expected: Layout, request: WalkRequest, aliases: [WalkAlias]) -> Walk
    fails BadProbe | BadWalk {
  var owner = RootNames(expected, request.owner), item = RootNames(expected, request.item)
  var rewrites = List<Rewrite>()
  for alias in aliases {
    match alias {
      :owner(name) => owner.add(name)
      :item(name) => item.add(name)
      :field(record, path, other) => rewrites.push(Rewrite.new(expected, record, path, other))
    }
  }

  (first, first_at) = expected_route(expected, request.owner, :first, request.first, rewrites)
  (next, next_at) = expected_route(expected, request.item, :next, request.next, rewrites)
  (link, link_at) = expected_route(expected, request.item, :link, request.link, rewrites)
  var walk = Walk { owner, item, first, next, link, head: none, is_optional: request.is_optional }
  var landings = Landings { first: first_at, next: next_at, link: link_at, head: none }
  if request.head is some(path) {
    (head, head_at) = expected_route(expected, request.owner, :head, path, rewrites)
    walk.head = head
    landings.head = head_at

    // A head of another type can only be told by its having first as a field.
    if head_at.records is [record]
        and not first_at.is_only(record)
        and is_field_of(parse(request.first), steps_of(:head, path)) {
      walk.head_record = if path.is_empty() { :owner } else { :named(record) }
    }
  }

  if landings.first_misfit(walk.head_record, request.owner) is some((role, path)) {
    fail BadWalk.wrong_kind(role, path)
  }

  // Two lists can have the same types, so only the paths can tell them apart.
  if request.link is some(path) and not parse(request.next).starts_with(parse(path)) {
    fail BadWalk.other_list(:link, path)
  }

  if request.head is some(path) and not parse(request.first).starts_with(steps_of(:head, path)) {
    fail BadWalk.other_list(:head, path)
  }

  walk
}

// Only a head's path may be empty.
fn steps_of(role: Role, path: Str) -> List<Step> fails BadProbe {
  if role is :head and path.is_empty() { [] } else { parse(path) }
}

// With no path, it leads to the root itself.
fn expected_route(
  expected: Layout,
  root: Str,
  role: Role,
  written: Text?,
  rewrites: [Rewrite],
) -> (Route, Landing) fails BadProbe | BadWalk {
  (path, steps) = if written is some(text) { (text, steps_of(role, text)) } else { ("", []) }
  _ = only_type(expected, root, steps, path)
  goal: Goal = if role is (:first | :next) { :pointer } else { :record(none) }
  candidates = Candidates.at_root(root).after(expected, steps)
  [site] = candidates.sites(goal) else fail BadWalk.wrong_kind(role, path)
  landing = Landing { path, site, records: candidates.records(goal) }
  (Route(expected, root, path, steps, rewrites), landing)
}
