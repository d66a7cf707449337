// Checks that a plan fills every slot from that slot's own field. A slot may be a cursor first, so
// the check runs the plan with no memory, and only tracks the stage that each slot has reached.
// The readers are proved right for any plan that passes, so the planner itself needs no proof.

import ./loads { Load, Target }
import ./plans { Plan }
import ./traces { Trace }

// A slot is `at(n)` if it's the cursor of the record that's n pointers along its own path.
pub type Stage = unknown | at(Int) | done

// An absent path is done before the first step.
pub fn first_stage(target: Target?, is_root_cursor: Bool) -> Stage {
  if target is none { :done } else if is_root_cursor { :at(0) } else { :unknown }
}

// A hop has to follow its slot's next pointer, from a cursor that came the same way.
pub fn stage_after_hop(
  source: Stage,
  from: Target?,
  to: Target?,
  depth: Size,
  offset: Size,
) -> Stage {
  (some(behind), some(ahead)) = (from, to) else return :unknown
  (way, route) = (behind.location.pointers[..], ahead.location.pointers[..])
  is_right = source == :at(depth)
    and depth <= way.size
    and depth < route.size
    and way[..depth] == route[..depth]
    and route[depth] == offset
  if is_right { :at(depth + 1) } else { :unknown }
}

// A load has to be of its slot's field, from a cursor at the end of that slot's pointers.
pub fn stage_after_load(
  source: Stage,
  from: Target?,
  to: Target?,
  depth: Size,
  load: Load,
) -> Stage {
  (some(behind), some(field)) = (from, to) else return :unknown
  way = behind.location.pointers[..]
  is_right = source == :at(depth) and depth <= way.size and load.is_for(field, way[..depth])
  if is_right { :done } else { :unknown }
}

// The readers only run a plan that passes this.
pub fn check(plan: Plan, targets: [Target?]) -> Bool {
  spec trace = Trace { plan, targets }
  claim result == trace.is_sound()

  if not plan.fits(targets.size) { return false }
  var stages =
    List.filled_by(targets.size, slot => first_stage(targets[slot], slot == plan.root_cursor))
  for depth in 0..plan.deeper.size + 1 {
    invariant stages == trace.before_level(depth)

    level = if depth == 0 { plan.root } else { plan.deeper[depth - 1] }
    for at, hop in level.hops {
      invariant stages == trace.before_hop(depth, at)

      (from, to) = (targets[hop.from], targets[hop.to])
      stages[hop.to] = stage_after_hop(stages[hop.from], from, to, depth, hop.offset)
    }

    for at, visit in level.visits {
      invariant stages == trace.before_visit(depth, at)

      spec before = stages
      (source, from) = (stages[visit.from], targets[visit.from])
      for done, load in visit.loads {
        invariant stages == trace.after_loads(before, depth, visit.from, visit.loads[..done])

        stages[load.slot] = stage_after_load(source, from, targets[load.slot], depth, load)
      }
    }
  }

  stages.all(stage => stage is :done)
}
