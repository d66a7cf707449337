// Checks a walk against the types that it was written for.

part of walks

pub fn Walk.new(expected: Layout, request: WalkRequest, aliases: [WalkAlias] = []) -> Walk
    fails BadWalk {
  claim terminates
  claim if succeeds { result.is_for(request) }

  checked_walk(expected, request, aliases) catch BadProbe(mistake) {
    fail BadWalk.bad_path(mistake)
  }
}

fn checked_walk(expected: Layout, request: WalkRequest, aliases: [WalkAlias]) -> Walk
    fails BadProbe | BadWalk {
  var owner = RootNames(expected, request.owner), item = RootNames(expected, request.item)
  var rewrites = List<Rewrite>()
  for alias in aliases {
    match alias {
      :owner(name) => owner.add(name)
      :item(name) => item.add(name)
      :field(record, path, other) => rewrites.push(Rewrite.new(expected, record, path, other))
    }
  }

  first = check_path(expected, :first, request.owner, request.first, rewrites)
  next = check_path(expected, :next, request.item, request.next, rewrites)
  link = request.link.map(path => check_path(expected, :link, request.item, path, rewrites))
  head = request.head.map(path => check_path(expected, :head, request.owner, path, rewrites))
  walk = Walk {
    owner,
    item,
    first: first.route,
    next: next.route,
    link: link?.route,
    head: head.map(path => Head { route: path.route, record: HeadRecord(path, first) }),
    is_optional: request.is_optional,
  }

  landings = Landings {
    first: first.landing,
    next: next.landing,
    link: link?.landing,
    head: head?.landing,
  }

  if walk.first_misfit(landings, request.owner, request.item) is some((role, path)) {
    fail BadWalk.wrong_kind(role, path)
  }

  // Two lists can have the same types, so only the paths can tell them apart.
  if link is some(outer) and not next.steps.starts_with(outer.steps) {
    fail BadWalk.other_list(:link, outer.landing.path)
  }

  if head is some(outer) and not first.steps.starts_with(outer.steps) {
    fail BadWalk.other_list(:head, outer.landing.path)
  }

  walk
}

// A path that has one meaning in the expected types, and ends at the kind that its role needs.
data CheckedPath { steps: List<Step>, route: Route, landing: Landing }

fn check_path(
  expected: Layout,
  role: Role,
  root: Str,
  path: Str,
  rewrites: [Rewrite],
) -> CheckedPath fails BadProbe | BadWalk {
  claim if succeeds { result.route.path == path }

  steps = if role is :head and path == owner_path { [] } else { parse(path) }
  _ = only_type(expected, root, steps, path)
  goal: Goal = if role is (:first | :next) { :pointer } else { :record(none) }
  candidates = Candidates.at_root(root).after(expected, steps)
  [site] = candidates.sites(goal) else fail BadWalk.wrong_kind(role, path)
  route = Route(expected, root, path, steps, rewrites)
  CheckedPath { steps, route, landing: Landing { path, site, records: candidates.records(goal) } }
}
