// The ways to spell a path, by its own steps or by any mix of its aliases.

import ./layouts { Layout, Type }
import ./paths { Step }
import ./search { types_after }

// One way to cover the steps from..to of a path. A spelling is a chain of legs.
pub data Leg { from: Size, to: Size, steps: List<Step> } where not steps.is_empty()

// What's left of the leg at a position in the list.
data Way { position: Size, to: Size, steps: List<Step> } where not steps.is_empty()

// Whether each spelling stops at a missing field, or at one that another spelling goes on through.
// With both `cred.uid` and `cred->uid`, one always stops at `cred`, and that's no change of kind.
pub fn all_come_to_nothing(legs: [Leg], layout: Layout, root: Str) -> Bool {
  var starting_at = Map<Size, List<Way>>()
  for position, leg in legs {
    starting_at.get_or_insert(leg.from, []).push(Way { position, to: leg.to, steps: leg.steps })
  }

  // Spellings go together for as long as their steps are the same. This has the ways on for each
  // such group, and the types of the fields that it has reached.
  var reached = Map<List<Way>, Set<Type>>()
  reached[starting_at.get(0) else []] = Set.of([Type.record(root)])
  for _ in 0..legs.sum(leg => i128(leg.steps.size)) {
    var next = Map<List<Way>, Set<Type>>()
    for ways, types in reached {
      by_step = ways.group_by(way => way.steps[0])
      for type in types {
        var is_usable = false
        for step, takers in by_step {
          found = types_after(layout, type, step) else continue
          is_usable = true
          if not found.is_empty() {
            next.get_or_insert(after_first_step(takers, starting_at), Set()).extend(found)
          }
        }

        if not is_usable { return false }
      }
    }

    if next.is_empty() { return true }
    reached = next
  }

  false  // Something was found at the end of the longest spelling.
}

// These are sorted, so that spellings that have the same ways left are only followed once.
fn after_first_step(ways: [Way], starting_at: Map<Size, List<Way>>) -> List<Way> {
  var onward = List<Way>()
  for way in ways {
    if way.steps.size > 1 {
      onward.push(Way { ..way, steps: way.steps[1..] })
    } else if starting_at.get(way.to) is some(next) {
      onward.extend(next)
    }
  }

  onward.sort_by(way => (way.position, way.steps.size))
  onward.dedup()
  onward
}
