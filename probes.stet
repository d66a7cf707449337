// Binds field paths that were written for one version of a program to the offsets of another.

pub module

import ./bindings { Target }
import ./layouts
import ./paths { Step }
import ./scalars { scalar_of }
import ./search { Candidates, Outcome }

pub type Layout = layouts.Layout
pub type Record = layouts.Record
pub type Member = layouts.Member
pub type Type = layouts.Type
pub type Width = layouts.Width
pub type PointerWidth = layouts.PointerWidth
pub type BadLayout = layouts.BadLayout
pub type Flaw = layouts.Flaw

pub type Binding = bindings.Binding
pub type Memory = bindings.Memory
pub type Reading = scalars.Reading
pub type Group = bindings.Group
pub type Load = bindings.Load
pub type Scalar = scalars.Scalar
pub type Location = search.Location
pub type BadSyntax = paths.BadSyntax

// Each holds a path from the root record to a number or a pointer, such as
// `parent->times[1].nanos`.
pub type Request = required(Text) | optional(Text)

// A mistake in the probe itself, whichever version is running.
pub type BadProbe =
  | bad_syntax(BadSyntax)
  | unknown_record(Text)
  | unknown_path(Text)
  | ambiguous_path(Text)
  | not_a_value(Text)

BadProbe is Shown {
  fn text(self) -> Text {
    match self {
      :bad_syntax(problem) => "{problem}"
      :unknown_record(name) => "the expected types have no record {name}"
      :unknown_path(path) => "{path} isn't in the expected types"
      :ambiguous_path(path) => "{path} has more than one meaning in the expected types"
      :not_a_value(path) => "{path} is a record or an array, and not a number or a pointer"
    }
  }
}

// Why a probe can't be bound to a version. Each case starts with the path.
pub type Refusal = missing(Text) | wrong_kind(Text) | ambiguous(Text, Location, Location)

Refusal is Shown {
  fn text(self) -> Text {
    match self {
      :missing(path) => "{path} is required, but the running version doesn't have it"
      :wrong_kind(path) => "{path} leads to or through a field of another kind"
      :ambiguous(path, one, other) => "{path} is ambiguous: it could be {one}, or {other}"
    }
  }
}

// Paths that have been checked against the types that they were written for.
pub type Probe { root: Text, queries: List<Query> }

data Query { path: Text, is_optional: Bool, steps: List<Step>, expected: Scalar }

// Only the names and types in `expected` matter, and not its offsets.
pub fn Probe.new(expected: Layout, root: Str, requests: [Request]) -> Probe fails BadProbe {
  if not expected.has_record(root) { fail :unknown_record(root) }
  Probe { root, queries: requests.map(request => Query.new(expected, root, request)) }
}

fn Query.new(expected: Layout, root: Str, request: Request) -> Query fails BadProbe {
  path = match request {
    :required(text) | :optional(text) => text
  }

  steps = paths.parse(path) catch problem { fail :bad_syntax(problem) }
  var candidates = Candidates.at_root(root)
  for step in steps { candidates = candidates.after(expected, step) }
  type = match candidates.types() {
    [only] => only
    [] => fail :unknown_path(path)
    else => fail :ambiguous_path(path)
  }

  scalar = scalar_of(type, expected.pointer_width) else fail :not_a_value(path)
  Query { path, is_optional: request is :optional(_), steps, expected: scalar }
}

// Finds each path in the running version. It fails at the first one that can't be bound.
pub fn Probe.bind(self, running: Layout) -> Binding fails Refusal {
  targets = @queries.map(query => query.target(query.search(running, @root)))
  bindings.flatten(targets, running.pointer_width)
}

fn Query.search(self, running: Layout, root: Str) -> Outcome {
  var candidates = Candidates.at_root(root)
  for step in @steps { candidates = candidates.after(running, step) }
  candidates.outcome(running, @expected.kind())
}

// Returns none if the field should read as absent.
fn Query.target(self, outcome: Outcome) -> Target? fails Refusal {
  claim succeeds == (outcome is :found(_) or (outcome is :missing and @is_optional))
  claim if succeeds { (result is none) == (outcome is :missing) }

  match outcome {
    :found(location) => Target { location, expected: @expected }
    :missing => if @is_optional { none } else { fail :missing(@path) }
    :wrong_kind => fail :wrong_kind(@path)
    :ambiguous(one, other) => fail :ambiguous(@path, one, other)
  }
}
