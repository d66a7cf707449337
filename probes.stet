// Binds field paths that were written for one version of a program to the offsets of another.

pub module

must only panic explicitly

import ./bindings
import ./chains
import ./layouts
import ./loads { Target }
import ./memories
import ./paths
import ./routes { Rewrite, RootNames, Route, only_type, parse }
import ./scalars { scalar_of }
import ./search
import ./walkers
import ./walks

pub type BitOffset = layouts.BitOffset

pub type Layout = layouts.Layout
pub type Record = layouts.Record
pub type Member = layouts.Member
pub type Type = layouts.Type
pub type Width = layouts.Width
pub type PointerWidth = layouts.PointerWidth
pub type BadLayout = layouts.BadLayout
pub type Flaw = layouts.Flaw

pub type Binding = bindings.Binding
pub type Memory = memories.Memory
pub type Reading = scalars.Reading
pub type Group = loads.Group
pub type Load = loads.Load
pub type Scalar = scalars.Scalar
pub type Location = search.Location
pub type BadSyntax = paths.BadSyntax

pub type Walk = walks.Walk
pub type WalkRequest = walks.WalkRequest
pub type WalkAlias = walks.WalkAlias
pub type Role = walks.Role
pub type BadWalk = walks.BadWalk
pub type WalkRefusal = walks.WalkRefusal
pub type Site = search.Site
pub type BoundWalk = chains.BoundWalk
pub type Walker = walkers.Walker
pub type Walked = chains.Walked
pub type Ending = chains.Ending

// Each holds a path from the root record to a number or a pointer, such as
// `parent->times[1].nanos`.
pub type Request = required(Text) | optional(Text)

pub fn Request.path(self) -> Str {
  match self {
    :required(path) | :optional(path) => path
  }
}

// Another name that the running version may use. It's a candidate alongside the original name, and
// neither is preferred.
pub type Alias =
  | root(Text)  // Another name for the root record. The names of other records are never compared.
  // An expected record, a path in it, and another path to try wherever a request has that one. So
  // `:field("task", "uid", "cred->uid")` covers both `uid` and `parent->uid`.
  | field(Text, Text, Text)

// A mistake in the probe itself, whichever version is running.
pub type BadProbe =
  | bad_syntax(BadSyntax)
  | unknown_record(Text)
  | unknown_path(Text)
  | ambiguous_path(Text)
  | not_a_value(Text)

BadProbe is Shown {
  fn text(self) -> Text {
    match self {
      :bad_syntax(problem) => "{problem}"
      :unknown_record(name) => "the expected types have no record {name}"
      :unknown_path(path) => "{path} isn't in the expected types"
      :ambiguous_path(path) => "{path} has more than one meaning in the expected types"
      :not_a_value(path) => "{path} is a record or an array, and not a number or a pointer"
    }
  }
}

// Why a probe can't be bound to a version. The first three cases start with the path.
pub type Refusal =
  | missing(Text)
  | wrong_kind(Text)
  | ambiguous(Text, Location, Location)
  | ambiguous_root(Text, Text)

Refusal is Shown {
  fn text(self) -> Text {
    match self {
      :missing(path) => "{path} is required, but the running version doesn't have it"
      :wrong_kind(path) => "{path} leads to or through a field of another kind"
      :ambiguous(path, one, other) => "{path} is ambiguous: it could be {one}, or {other}"
      :ambiguous_root(one, other) => "the root record is ambiguous: it could be {one}, or {other}"
    }
  }
}

// Paths that have been checked against the types that they were written for.
pub type Probe { root: RootNames, queries: List<Query> }

type Query { route: Route, is_optional: Bool, expected: Scalar }

spec fn Query.is_for(self, request: Request) -> Bool {
  match request {
    :required(path) => @route.path == path and not @is_optional
    :optional(path) => @route.path == path and @is_optional
  }
}

// The offsets in `expected` only matter for telling apart fields that share a name.
pub fn Probe.new(expected: Layout, root: Str, requests: [Request], aliases: [Alias] = []) -> Probe
    fails BadProbe {
  claim terminates
  claim if succeeds {
    result.queries.size == requests.size
      and every slot, request in requests { result.queries[slot].is_for(request) }
  }

  var names = RootNames(expected, root), rewrites = List<Rewrite>()
  for alias in aliases {
    match alias {
      :root(name) => names.add(name)
      :field(record, path, other) => rewrites.push(Rewrite.new(expected, record, path, other))
    }
  }

  queries = requests.map(request => Query.new(expected, root, request, rewrites))
  Probe { root: names, queries }
}

fn Query.new(expected: Layout, root: Str, request: Request, rewrites: [Rewrite]) -> Query
    fails BadProbe {
  claim if succeeds { result.is_for(request) }

  path = request.path()
  steps = parse(path)
  type = only_type(expected, root, steps, path)
  scalar = scalar_of(type, expected.pointer_width) else fail :not_a_value(path)
  route = Route(expected, root, path, steps, rewrites)
  Query { route, is_optional: request is :optional(_), expected: scalar }
}

// Finds each path in the running version. It fails at the first one that can't be bound.
pub fn Probe.bind(self, running: Layout) -> Binding fails Refusal {
  claim terminates
  claim if succeeds {
    @root.name_in(running) returns root
      and result.pointer_width == running.pointer_width
      and result.size == @queries.size
      and every slot, query in @queries { query.allows(running, root, result.targets[slot]) }
  }

  // It only refuses if it has to.
  claim if fails and @root.name_in(running) returns root {
    any query in @queries { not query.can_bind(running, root) }
  }

  root = @root.name_in(running) catch roots { fail :ambiguous_root(roots.one, roots.other) }
  var targets = List<Target?>()
  for slot, query in @queries {
    invariant targets.size == slot
      and every done in 0..slot { @queries[done].allows(running, root, targets[done]) }

    targets.push(query.locate(running, root))
  }

  bindings.flatten(targets, running.pointer_width)
}

// Every spot of the expected kind is at the target, and there is one. Or else the path is optional,
// and is missing. Either way, it couldn't mean something else behind an opaque pointer.
spec fn Query.allows(self, running: Layout, root: Text, target: Target?) -> Bool {
  spots = @route.ends(running, root)
  if spots.would_follow_opaque { return false }
  Target { location, expected } = target else return @is_optional and @is_missing(running, root)
  expected == @expected and spots.are_only_at(running, @expected.kind(), location)
}

// It leads nowhere at all, or only to fields of other kinds that its aliases allow for.
spec fn Query.is_missing(self, running: Layout, root: Text) -> Bool {
  @route.ends(running, root).never_have(running, @expected.kind())
    and @route.keeps_its_kinds(running, root)
}

spec fn Query.can_bind(self, running: Layout, root: Text) -> Bool {
  any target: Target? { @allows(running, root, target) }
}

// Returns none if the field should read as absent.
fn Query.locate(self, running: Layout, root: Str) -> Target? fails Refusal {
  claim if succeeds { @allows(running, root, result) } else { not @can_bind(running, root) }

  candidates = @route.search(running, root)
  locations = candidates.locations(running, @expected.kind())
  match @route.outcome(running, root, candidates, locations, @is_optional) {
    :found(location) => Target { location, expected: @expected }
    :absent => none
    :ambiguous(one, other) => fail :ambiguous(@route.path, one, other)
    :wrong_kind => fail :wrong_kind(@route.path)
    :missing => fail :missing(@route.path)
  }
}
