// When a field on a path has changed kind, given the kinds that its aliases allow. The claims about
// binding use these words. None of this is ever run, and it calls nothing that decides the rule.

import ./layouts { Layout, Type }
import ./paths { Step }
import ./spellings { Leg }
import ./spots { Spots, root_spot, suits }

// The legs of a path, and the root record that it's looked for in.
pub data AliasedPath { legs: List<Leg>, layout: Layout, root: Text }

// The first steps of a spelling. Unlike a list in code, this can be of any size.
pub spec data Start { steps: List<Step> }

// The rule: whatever field the start of a spelling meets, some spelling that starts in just the
// same way has a next step for a field of that kind.
pub spec fn AliasedPath.allows_every_kind(self) -> Bool {
  every start: Start, type: Type {
    if @meets(start.steps, type) { @goes_through(start.steps, type) }
  }
}

// Whether some spelling starts with these steps, and they lead to a field of this type.
pub spec fn AliasedPath.meets(self, start: [Step], type: Type) -> Bool {
  (start.is_empty() or @can_follow(start[..start.size - 1], start[start.size - 1]))
    and any each in Spots { all: [root_spot(@root)] }.after(@layout, start).all {
      each is some(spot) and spot.type == type
    }
}

pub spec fn AliasedPath.goes_through(self, start: [Step], type: Type) -> Bool {
  any step: Step { @can_follow(start, step) and suits(step, type) }
}

// Whether some spelling starts with these steps, and has this one next.
pub spec fn AliasedPath.can_follow(self, start: [Step], step: Step) -> Bool {
  any leg in @legs {
    any done, next in leg.steps { next == step and @stops_in(start, leg, done) }
  }
}

// Whether the steps spell the path up to a leg, and then take the first few of the leg's.
pub spec fn AliasedPath.stops_in(self, steps: [Step], leg: Leg, done: Int) -> Bool {
  0 <= done <= min(steps.size, leg.steps.size)
    and steps[steps.size - done..] == leg.steps[..done]
    and @spells(steps[..steps.size - done], leg.from)
}

// Whether the steps are those of a chain of legs, from the start of the path to its step `to`.
pub spec fn AliasedPath.spells(self, steps: [Step], to: Int) -> Bool {
  decreases steps.size

  (steps.is_empty() and to == 0) or any leg in @legs {
    leg.to == to
      and leg.steps.size <= steps.size
      and steps[steps.size - leg.steps.size..] == leg.steps
      and @spells(steps[..steps.size - leg.steps.size], leg.from)
  }
}
