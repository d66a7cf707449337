// A root record and a path from it, each with the other names that the running version may use.

import ./changes { AliasedPath }
import ./layouts { Layout, Type }
import ./paths { Step }
import ./probes { BadProbe }
import ./search { Candidates }
import ./spellings { Leg }
import ./spots { Spots, root_spot }

pub type RootNames { name: Text, aliases: List<Text> = [] }
  claim not @aliases.has(@name)
  claim every later in 0..@aliases.size {
    every at in 0..later { @aliases[at] != @aliases[later] }
  }

pub fn RootNames.new(expected: Layout, name: Str) -> RootNames fails BadProbe {
  if not expected.has_record(name) { fail :unknown_record(name) }
  RootNames { name }
}

pub fn RootNames.add(edit self, alias: Str) {
  if alias != @name { @aliases.push_unique(alias) }
}

pub data TwoRoots { one: Text, other: Text }

// The root is chosen once, or two paths could read the same bytes as two different records.
pub fn RootNames.name_in(self, running: Layout) -> Text fails TwoRoots {
  claim if succeeds {
    (result == @name or @aliases.has(result)) and every name in [@name] + @aliases {
      if running.has_record(name) { name == result }
    }
  }

  claim if fails roots {
    roots.one != roots.other and every name in [roots.one, roots.other] {
      running.has_record(name) and ([@name] + @aliases).has(name)
    }
  }

  match ([@name] + @aliases).filter(name => running.has_record(name)) {
    [] => @name  // Every path will be missing.
    [only] => only
    [one, other, ..] => fail TwoRoots { one, other }
  }
}

// A field's alias, once it has been parsed.
pub type Rewrite { record: Text, original: List<Step>, replacement: List<Step> }
  where not original.is_empty() and not replacement.is_empty()

pub fn Rewrite.new(expected: Layout, record: Str, path: Str, other: Str) -> Rewrite fails BadProbe {
  if not expected.has_record(record) { fail :unknown_record(record) }
  original = parse(path)
  _ = only_type(expected, record, original, path)
  Rewrite { record, original, replacement: parse(other) }
}

pub fn parse(path: Str) -> List<Step> fails BadProbe {
  paths.parse(path) catch problem { fail :bad_syntax(problem) }
}

pub fn only_type(expected: Layout, record: Str, steps: [Step], path: Str) -> Type fails BadProbe {
  candidates = Candidates.at_root(record).after(expected, steps)
  types = candidates.types()
  first = types.first() else fail :unknown_path(path)

  // Pointers in one place are read in the same way, whatever they point to.
  is_one_pointer = types.all(type => type is (:pointer(_) | :opaque_pointer))
    and candidates.locations(expected, :pointer) is [_]
  if types.size > 1 and not is_one_pointer { fail :ambiguous_path(path) }
  first
}

// A path and its alternatives.
pub type Route { pub readonly path: Text, step_count: Size, legs: List<Leg> }
  where every leg in legs { leg.to <= step_count }
  // The legs are in order of where they start.
  claim every later in 0..@legs.size {
    every at in 0..later { @legs[at].from <= @legs[later].from }
  }

pub fn Route.new(
  expected: Layout,
  root: Str,
  path: Str,
  steps: [Step],
  rewrites: [Rewrite],
) -> Route {
  claim result.path == path

  along = search.types_along(expected, root, steps)
  var legs = List<Leg>()
  for from, step in steps {
    invariant every leg in legs { leg.from < from and leg.to <= steps.size }

    legs.push(Leg { from, to: from + 1, steps: [step] })
    for rewrite in rewrites {
      is_in_record = along[from].any(each => each is :record(name) and name == rewrite.record)
      if is_in_record and steps[from..].first_items(rewrite.original.size) == rewrite.original {
        legs.push(Leg { from, to: from + rewrite.original.size, steps: rewrite.replacement })
      }
    }
  }

  Route { path, step_count: steps.size, legs }
}

// Everywhere that the whole path could lead, by any mix of names.
pub spec fn Route.ends(self, running: Layout, root: Text) -> Spots {
  @spots(running, root, @step_count, @legs.size)
}

// Everywhere that the first n steps could lead, by any mix of names, if they end with one of the
// first `count` legs.
spec fn Route.spots(self, running: Layout, root: Text, n: Int, count: Int) -> Spots {
  require 0 <= n, 0 <= count <= @legs.size
  decreases (n, count)

  if n == 0 { return Spots { all: [root_spot(root)] } }
  if count == 0 { return Spots { all: [] } }
  leg = @legs[count - 1]
  earlier = @spots(running, root, n, count - 1)
  if leg.to != n { return earlier }
  by_leg = @spots(running, root, leg.from, @legs.size).after(running, leg.steps)
  Spots {
    all: earlier.all + by_leg.all,
    would_follow_opaque: earlier.would_follow_opaque or by_leg.would_follow_opaque,
  }
}

pub fn Route.search(self, running: Layout, root: Str) -> Candidates {
  claim result.stands_for(@ends(running, root))

  // reached[n] has the places that the first n steps could mean, by any mix of names.
  var reached = List.filled(@step_count + 1, Candidates.empty())
  reached[0] = Candidates.at_root(root)
  for at, leg in @legs {
    invariant every n, candidates in reached { candidates.stands_for(@spots(running, root, n, at)) }

    // No later leg ends where this one starts.
    prove every count in at..@legs.size + 1 {
      @spots(running, root, leg.from, count) == @spots(running, root, leg.from, at)
    }

    arrivals = reached[leg.from].after(running, leg.steps)
    reached[leg.to].merge(arrivals)
  }

  reached[@step_count]
}

// How the search for a path ends. A probe's match is a Location, and a walk's is a Site.
pub type Outcome<Match> = found(Match) | absent | ambiguous(Match, Match) | wrong_kind | missing

// The one rule for a probe's paths and a walk's. The candidates are from this route's search, and
// the matches are the different ones among them that have the right kind.
pub fn Route.outcome<Match: Equal + Copy>(
  self,
  running: Layout,
  root: Str,
  candidates: Candidates,
  matches: [Match],
  is_optional: Bool,
) -> Outcome<Match> {
  spec spots = @ends(running, root)
  spec is_missing =
    matches.is_empty() and not spots.would_follow_opaque and @keeps_its_kinds(running, root)
  claim if result is :found(only) { matches.size == 1 and only == matches[0] }
  claim if result is :ambiguous(one, other) { one == matches[0] and other == matches[1] }
  claim (result is :ambiguous(_, _)) == (matches.size > 1)
  claim if candidates.stands_for(spots) {
    (result is :found(_)) == (matches.size == 1 and not spots.would_follow_opaque)
      and (result is :absent) == (is_missing and is_optional)
      and (result is :missing) == (is_missing and not is_optional)
  }

  match matches {
    [one, other, ..] => :ambiguous(one, other)
    _ if candidates.would_follow_opaque => :wrong_kind
    [only] => :found(only)
    [] if not candidates.is_empty() and not @aliases_allow_kinds(running, root) => :wrong_kind
    [] => if is_optional { :absent } else { :missing }
  }
}

// It leads nowhere at all, or it has aliases and they allow for each field that it meets.
pub spec fn Route.keeps_its_kinds(self, running: Layout, root: Text) -> Bool {
  @ends(running, root).all.is_empty()
    or (@legs.size > @step_count
      and AliasedPath { legs: @legs, layout: running, root }.allows_every_kind())
}

// A field that one spelling can't use hasn't changed kind if another spelling can.
fn Route.aliases_allow_kinds(self, running: Layout, root: Str) -> Bool {
  claim if not @ends(running, root).all.is_empty() { result == @keeps_its_kinds(running, root) }

  has_aliases = @legs.size > @step_count
  has_aliases and spellings.every_kind_is_allowed(@legs, running, root)
}
