// The ways to spell a path, by its own steps or by any mix of its aliases.

part proofs/spellings

import ./changes { AliasedPath, Start }
import ./layouts { Layout, Type }
import ./paths { Step }
import ./search { types_after }
import ./spots { Spot, Spots, leads_to, next_spots, root_spot, suits }

// One way to cover the steps from..to of a path. A spelling is a chain of legs.
pub data Leg { from: Size, to: Size, steps: List<Step> } where from < to and not steps.is_empty()

// A leg's position in the list, and how many of its steps have been taken.
data Way { position: Size, done: Size }

// Spellings go together for as long as their steps are the same. This has the ways on for one such
// group, and the type of a field that it has reached.
data Front { ways: List<Way>, type: Type }

// Whether the aliases allow every kind that a path meets. They allow a field's kind if some
// spelling that reaches it in the same way can go on through it. So with both `cred.uid` and
// `cred->uid`, `cred` may be a record or a pointer, although one of the two always stops there.
pub fn every_kind_is_allowed(legs: [Leg], layout: Layout, root: Str) -> Bool {
  spec path = AliasedPath { legs, layout, root }
  claim result == path.allows_every_kind()

  var starting_at = Map<Size, List<Way>>()
  for position, leg in legs {
    invariant every from: Size, way: Way {
      (starting_at.get(from) is some(ways) and ways.has(way))
        == starts_at(legs[..position], from, way)
    }

    starting_at.get_or_insert(leg.from, []).push(Way { position, done: 0 })
  }

  first = Front { ways: starting_at.get(0) else [], type: :record(root) }
  proof first_is_right(path, first)
  var fronts: List<Front> = [first]
  longest = legs.sum(leg => i128(leg.steps.size))  // No spelling has more steps than this.
  for depth in 0..longest + 1 {
    invariant is_level(path, fronts, depth) and is_allowed_above(path, depth)

    if fronts.is_empty() {
      proof nothing_is_deeper(path, depth)
      return true
    }

    var next = Set<Front>()
    for at, front in fronts {
      invariant every done in fronts[..at] {
        is_usable(legs, done) and covers_onward(legs, layout, done, next.keys())
      }

      invariant every to: Front {
        if next.has(to) {
          any from in fronts[..at] { is_onward(legs, layout, from, to) }
        }
      }

      onward = front.onward(legs, starting_at, layout) else {
        proof dead_end_is_a_change(path, fronts, depth, front)
        return false
      }

      spec before = next.keys()
      next.extend(onward)
      prove every to: Front { next.keys().has(to) == (before.has(to) or onward.has(to)) }
      proof more_cover_it_too(legs, layout, front, onward, next.keys())
      prove every done in fronts[..at] { covers_onward(legs, layout, done, next.keys()) } by {
        more_cover_it_too(legs, layout, done, before, next.keys())
      }
    }

    proof next_level(path, fronts, next.keys(), depth)
    fronts = next.keys()
  }

  proof {
    if not fronts.is_empty() { level_has_room(path, fronts, longest + 1) }
    nothing_is_deeper(path, longest + 1)
  }

  true
}

// Returns none if no way on has a step for the field's kind.
fn Front.onward(
  self,
  legs: [Leg],
  starting_at: Map<Size, List<Way>>,
  layout: Layout,
) -> List<Front>? {
  proved require is_index(legs, starting_at), every way in @ways { is_way(legs, way) }
  claim (result is not none) == is_usable(legs, self)
  claim if result is some(fronts) {
    covers_onward(legs, layout, self, fronts)
      and every to in fronts { is_onward(legs, layout, self, to) }
  }

  var fronts = List<Front>(), can_go_on = false
  groups = by_step(@ways, legs)
  for at, (step, takers) in groups {
    invariant can_go_on == any done in groups[..at] { suits(done.0, @type) }
    invariant every to in fronts { is_onward(legs, layout, self, to) }
    invariant every done in groups[..at] { covers_step(legs, layout, self, done.0, fronts) }

    types = types_after(layout, @type, step) else continue
    can_go_on = true
    ways = after_step(takers, legs, starting_at)
    prove has_step(legs, @ways, step) and are_after(legs, @ways, step, ways)
    arrivals = types.map(type => Front { ways, type })
    prove covers_step(legs, layout, self, step, arrivals)

    // Each arrival comes from this front, by this step.
    prove every to in arrivals { is_onward(legs, layout, self, to) }
    fronts.extend(arrivals)
  }

  if can_go_on { fronts } else { none }
}

fn by_step(ways: [Way], legs: [Leg]) -> List<(Step, List<Way>)> {
  proved require every way in ways { is_way(legs, way) }
  claim every step: Step {
    has_step(legs, ways, step) == any group in result { group.0 == step }
  }

  claim every group in result {
    every way: Way {
      group.1.has(way) == (ways.has(way) and takes(legs, way, group.0))
    }
  }

  ways.group_by(way => legs[way.position].steps[way.done]).into_list()
}

// These are sorted, so that spellings that have the same ways left are only followed once.
fn after_step(ways: [Way], legs: [Leg], starting_at: Map<Size, List<Way>>) -> List<Way> {
  proved require is_index(legs, starting_at), every way in ways { is_way(legs, way) }
  claim every to: Way {
    result.has(to) == any from in ways { comes_after(legs, from, to) }
  }

  var onward = List<Way>()
  for at, way in ways {
    invariant every to: Way {
      onward.has(to) == any from in ways[..at] { comes_after(legs, from, to) }
    }

    leg = legs[way.position]
    if way.done + 1 < leg.steps.size {
      onward.push(Way { ..way, done: way.done + 1 })
    } else if starting_at.get(leg.to) is some(next) {
      onward.extend(next)
    }
  }

  onward.sort_by(way => (way.position, way.done))
  onward.dedup()
  onward
}
