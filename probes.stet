// Binds field paths that were written for one version of a program to the offsets of another.

pub module

must only panic explicitly

import ./bindings
import ./layouts
import ./loads { Target }
import ./memories
import ./paths { Step }
import ./scalars { scalar_of }
import ./search { Candidates, Outcome }
import ./spellings { Leg }
import ./spots { Spots, root_spot }

pub type BitOffset = layouts.BitOffset

pub type Layout = layouts.Layout
pub type Record = layouts.Record
pub type Member = layouts.Member
pub type Type = layouts.Type
pub type Width = layouts.Width
pub type PointerWidth = layouts.PointerWidth
pub type BadLayout = layouts.BadLayout
pub type Flaw = layouts.Flaw

pub type Binding = bindings.Binding
pub type Memory = memories.Memory
pub type Reading = scalars.Reading
pub type Group = loads.Group
pub type Load = loads.Load
pub type Scalar = scalars.Scalar
pub type Location = search.Location
pub type BadSyntax = paths.BadSyntax

// Each holds a path from the root record to a number or a pointer, such as
// `parent->times[1].nanos`.
pub type Request = required(Text) | optional(Text)

pub fn Request.path(self) -> Str {
  match self {
    :required(path) | :optional(path) => path
  }
}

// Another name that the running version may use. It's a candidate alongside the original name, and
// neither is preferred.
pub type Alias =
  | root(Text)  // Another name for the root record. The names of other records are never compared.
  // An expected record, a path in it, and another path to try wherever a request has that one. So
  // `:field("task", "uid", "cred->uid")` covers both `uid` and `parent->uid`.
  | field(Text, Text, Text)

// A mistake in the probe itself, whichever version is running.
pub type BadProbe =
  | bad_syntax(BadSyntax)
  | unknown_record(Text)
  | unknown_path(Text)
  | ambiguous_path(Text)
  | not_a_value(Text)

BadProbe is Shown {
  fn text(self) -> Text {
    match self {
      :bad_syntax(problem) => "{problem}"
      :unknown_record(name) => "the expected types have no record {name}"
      :unknown_path(path) => "{path} isn't in the expected types"
      :ambiguous_path(path) => "{path} has more than one meaning in the expected types"
      :not_a_value(path) => "{path} is a record or an array, and not a number or a pointer"
    }
  }
}

// Why a probe can't be bound to a version. The first three cases start with the path.
pub type Refusal =
  | missing(Text)
  | wrong_kind(Text)
  | ambiguous(Text, Location, Location)
  | ambiguous_root(Text, Text)

Refusal is Shown {
  fn text(self) -> Text {
    match self {
      :missing(path) => "{path} is required, but the running version doesn't have it"
      :wrong_kind(path) => "{path} leads to or through a field of another kind"
      :ambiguous(path, one, other) => "{path} is ambiguous: it could be {one}, or {other}"
      :ambiguous_root(one, other) => "the root record is ambiguous: it could be {one}, or {other}"
    }
  }
}

// Paths that have been checked against the types that they were written for.
pub type Probe { root: Text, root_aliases: List<Text>, queries: List<Query> }
  claim not @root_aliases.has(@root)
  claim every later in 0..@root_aliases.size {
    every at in 0..later { @root_aliases[at] != @root_aliases[later] }
  }

// A path and its alternatives.
type Query { path: Text, is_optional: Bool, step_count: Size, legs: List<Leg>, expected: Scalar }
  where every leg in legs { leg.from < leg.to <= step_count }
  // The legs are in order of where they start.
  claim every later in 0..@legs.size {
    every at in 0..later { @legs[at].from <= @legs[later].from }
  }

spec fn Query.is_for(self, request: Request) -> Bool {
  match request {
    :required(path) => @path == path and not @is_optional
    :optional(path) => @path == path and @is_optional
  }
}

// A field's alias, once it has been parsed.
type Rewrite { record: Text, original: List<Step>, replacement: List<Step> }
  where not original.is_empty() and not replacement.is_empty()

// The offsets in `expected` only matter for telling apart fields that share a name.
pub fn Probe.new(expected: Layout, root: Str, requests: [Request], aliases: [Alias] = []) -> Probe
    fails BadProbe {
  claim terminates
  claim if succeeds {
    result.queries.size == requests.size
      and every slot, request in requests { result.queries[slot].is_for(request) }
  }

  if not expected.has_record(root) { fail :unknown_record(root) }

  var root_aliases = List<Text>(), rewrites = List<Rewrite>()
  for alias in aliases {
    match alias {
      :root(name) => if name != root { root_aliases.push_unique(name) }
      :field(record, path, other) => rewrites.push(Rewrite.new(expected, record, path, other))
    }
  }

  queries = requests.map(request => Query.new(expected, root, request, rewrites))
  Probe { root, root_aliases, queries }
}

fn Rewrite.new(expected: Layout, record: Str, path: Str, other: Str) -> Rewrite fails BadProbe {
  if not expected.has_record(record) { fail :unknown_record(record) }
  original = parse(path)
  _ = only_type(expected, record, original, path)
  Rewrite { record, original, replacement: parse(other) }
}

fn Query.new(expected: Layout, root: Str, request: Request, rewrites: [Rewrite]) -> Query
    fails BadProbe {
  claim if succeeds { result.is_for(request) }

  path = match request {
    :required(text) | :optional(text) => text
  }

  steps = parse(path)
  type = only_type(expected, root, steps, path)
  scalar = scalar_of(type, expected.pointer_width) else fail :not_a_value(path)

  along = search.types_along(expected, root, steps)
  var legs = List<Leg>()
  for from, step in steps {
    invariant every leg in legs { leg.from < from and leg.from < leg.to <= steps.size }

    legs.push(Leg { from, to: from + 1, steps: [step] })
    for rewrite in rewrites {
      is_in_record = along[from].any(each => each is :record(name) and name == rewrite.record)
      if is_in_record and steps[from..].first_items(rewrite.original.size) == rewrite.original {
        legs.push(Leg { from, to: from + rewrite.original.size, steps: rewrite.replacement })
      }
    }
  }

  Query {
    path,
    is_optional: request is :optional(_),
    step_count: steps.size,
    legs,
    expected: scalar,
  }
}

fn parse(path: Str) -> List<Step> fails BadProbe {
  paths.parse(path) catch problem { fail :bad_syntax(problem) }
}

fn only_type(expected: Layout, record: Str, steps: [Step], path: Str) -> Type fails BadProbe {
  candidates = Candidates.at_root(record).after(expected, steps)
  types = candidates.types()
  first = types.first() else fail :unknown_path(path)

  // Pointers in one place are read in the same way, whatever they point to.
  is_one_pointer = types.all(type => type is (:pointer(_) | :opaque_pointer))
    and candidates.outcome(expected, :pointer) is :found(_)
  if types.size > 1 and not is_one_pointer { fail :ambiguous_path(path) }
  first
}

// Finds each path in the running version. It fails at the first one that can't be bound.
pub fn Probe.bind(self, running: Layout) -> Binding fails Refusal {
  claim terminates
  claim if succeeds {
    @root_in(running) returns root
      and result.pointer_width == running.pointer_width
      and result.size == @queries.size
      and every slot, query in @queries { query.allows(running, root, result.targets[slot]) }
  }

  // It only refuses if it has to.
  claim if fails and @root_in(running) returns root {
    any query in @queries { not query.can_bind(running, root) }
  }

  root = @root_in(running)
  var targets = List<Target?>()
  for slot, query in @queries {
    invariant targets.size == slot
      and every done in 0..slot { @queries[done].allows(running, root, targets[done]) }

    targets.push(query.target(query.locate(running, root)))
  }

  bindings.flatten(targets, running.pointer_width)
}

// Every spot of the expected kind is at the target, and there is one. Or else the path is optional,
// and is missing.
spec fn Query.allows(self, running: Layout, root: Text, target: Target?) -> Bool {
  spots = @spots(running, root, @step_count, @legs.size).all
  Target { location, expected } = target else return @is_optional and @is_missing(running, root)
  expected == @expected and Outcome.found(location).is_right_for(running, @expected.kind(), spots)
}

// It leads nowhere at all, or only to fields of other kinds that its aliases allow for.
spec fn Query.is_missing(self, running: Layout, root: Text) -> Bool {
  spots = @spots(running, root, @step_count, @legs.size).all
  spots.is_empty()
    or (Outcome.wrong_kind.is_right_for(running, @expected.kind(), spots)
      and @legs.size > @step_count
      and spellings.all_come_to_nothing(@legs, running, root))
}

spec fn Query.can_bind(self, running: Layout, root: Text) -> Bool {
  any target: Target? { @allows(running, root, target) }
}

// Everywhere that the first n steps could lead, by any mix of names, if they end with one of the
// first `count` legs.
spec fn Query.spots(self, running: Layout, root: Text, n: Int, count: Int) -> Spots {
  require 0 <= n, 0 <= count <= @legs.size
  decreases (n, count)

  if n == 0 { return Spots { all: [root_spot(root)] } }
  if count == 0 { return Spots { all: [] } }
  leg = @legs[count - 1]
  earlier = @spots(running, root, n, count - 1)
  if leg.to != n { return earlier }
  Spots {
    all: earlier.all + @spots(running, root, leg.from, @legs.size).after(running, leg.steps).all,
  }
}

// The root is chosen once, or two paths could read the same bytes as two different records.
fn Probe.root_in(self, running: Layout) -> Text fails Refusal {
  claim if succeeds {
    (result == @root or @root_aliases.has(result)) and every name in [@root] + @root_aliases {
      if running.has_record(name) { name == result }
    }
  }

  claim if fails refusal {
    refusal is :ambiguous_root(one, other) and one != other and every name in [one, other] {
      running.has_record(name) and ([@root] + @root_aliases).has(name)
    }
  }

  match ([@root] + @root_aliases).filter(name => running.has_record(name)) {
    [] => @root  // Every path will be missing.
    [only] => only
    [one, other, ..] => fail :ambiguous_root(one, other)
  }
}

// A field that one spelling can't use hasn't changed kind if another spelling can.
fn Query.locate(self, running: Layout, root: Str) -> Outcome {
  outcome = @search(running, root)
  has_aliases = @legs.size > @step_count
  if outcome is :wrong_kind
      and has_aliases
      and spellings.all_come_to_nothing(@legs, running, root) {
    return :missing
  }

  outcome
}

fn Query.search(self, running: Layout, root: Str) -> Outcome {
  claim if result is :found(location) { location.scalar.kind() == @expected.kind() }
  claim result.is_right_for(
    running,
    @expected.kind(),
    @spots(running, root, @step_count, @legs.size).all,
  )

  // reached[n] has the places that the first n steps could mean, by any mix of names.
  var reached = List.filled(@step_count + 1, Candidates.empty())
  reached[0] = Candidates.at_root(root)
  for at, leg in @legs {
    invariant every n, candidates in reached { candidates.stands_for(@spots(running, root, n, at)) }

    // No later leg ends where this one starts.
    prove every count in at..@legs.size + 1 {
      @spots(running, root, leg.from, count) == @spots(running, root, leg.from, at)
    }

    arrivals = reached[leg.from].after(running, leg.steps)
    reached[leg.to].merge(arrivals)
  }

  reached[@step_count].outcome(running, @expected.kind())
}

// Returns none if the field should read as absent.
fn Query.target(self, outcome: Outcome) -> Target? fails Refusal {
  require if outcome is :found(location) { location.scalar.kind() == @expected.kind() }
  claim succeeds == (outcome is :found(_) or (outcome is :missing and @is_optional))
  claim if succeeds { (result is none) == (outcome is :missing) }

  match outcome {
    :found(location) => Target { location, expected: @expected }
    :missing => if @is_optional { none } else { fail :missing(@path) }
    :wrong_kind => fail :wrong_kind(@path)
    :ambiguous(one, other) => fail :ambiguous(@path, one, other)
  }
}
