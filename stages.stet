// Checks that a plan fills every slot from that slot's own field. A slot may be a cursor first, so
// the check runs the plan with no memory, and only tracks the stage that each slot has reached.
// The readers are proved right for any plan that passes, so the planner itself needs no proof.

import ./loads { Load, Target }
import ./plans { Hop, Level, Plan, Visit }

// A slot is `at(n)` if it's the cursor of the record that's n pointers along its own path.
pub type Stage = unknown | at(Int) | done

// An absent path is done before the first step.
pub fn first_stage(target: Target?, is_root_cursor: Bool) -> Stage {
  if target is none { :done } else if is_root_cursor { :at(0) } else { :unknown }
}

// A hop has to follow its slot's next pointer, from a cursor that came the same way.
pub fn stage_after_hop(
  source: Stage,
  from: Target?,
  to: Target?,
  depth: Size,
  offset: Size,
) -> Stage {
  (some(behind), some(ahead)) = (from, to) else return :unknown
  (way, route) = (behind.location.pointers[..], ahead.location.pointers[..])
  is_right = source == :at(depth)
    and depth <= way.size
    and depth < route.size
    and way[..depth] == route[..depth]
    and route[depth] == offset
  if is_right { :at(depth + 1) } else { :unknown }
}

// A load has to be of its slot's field, from a cursor at the end of that slot's pointers.
pub fn stage_after_load(
  source: Stage,
  from: Target?,
  to: Target?,
  depth: Size,
  load: Load,
) -> Stage {
  (some(behind), some(field)) = (from, to) else return :unknown
  way = behind.location.pointers[..]
  is_right = source == :at(depth) and depth <= way.size and load.is_for(field, way[..depth])
  if is_right { :done } else { :unknown }
}

// The readers only run a plan that passes this.
pub fn check(plan: Plan, targets: [Target?]) -> Bool {
  claim result == is_sound(plan, targets)

  if not plan.fits(targets.size) { return false }
  var stages =
    List.filled_by(targets.size, slot => first_stage(targets[slot], slot == plan.root_cursor))
  prove stages == at_start(plan, targets)
  advance(edit stages, targets, 0, plan.root)
  for at, level in plan.deeper {
    invariant stages == after_levels(plan, targets, at)

    advance(edit stages, targets, at + 1, level)
  }

  stages.all(stage => stage is :done)
}

fn advance(edit stages: [Stage], targets: [Target?], depth: Size, level: Level) {
  require stages.size == targets.size
  proved require level.fits(targets.size)
  claim stages == after_level(old stages, targets, depth, level)

  for at, hop in level.hops {
    invariant stages == after_hops(old stages, targets, depth, level.hops[..at])

    stages[hop.to] =
      stage_after_hop(stages[hop.from], targets[hop.from], targets[hop.to], depth, hop.offset)
  }

  spec hopped = stages
  for at, visit in level.visits {
    invariant stages == after_visits(hopped, targets, depth, level.visits[..at])

    spec before = stages
    source = stages[visit.from]
    for count, load in visit.loads {
      invariant stages == after_loads(before, targets, depth, visit.from, visit.loads[..count])

      stages[load.slot] =
        stage_after_load(source, targets[visit.from], targets[load.slot], depth, load)
    }
  }
}

pub spec fn is_sound(plan: Plan, targets: [Target?]) -> Bool {
  targets.size <= 1 << 56
    and plan.fits(targets.size)
    and every stage in after_levels(plan, targets, plan.deeper.size) { stage is :done }
}

pub spec fn at_start(plan: Plan, targets: [Target?]) -> [Stage] {
  claim result.size == targets.size
  claim every slot in 0..targets.size {
    result[slot] == first_stage(targets[slot], slot == plan.root_cursor)
  }

  range_list(0, targets.size).map(slot => first_stage(targets[slot], slot == plan.root_cursor))
}

// The stages after the root's level, and this many of the deeper ones.
pub spec fn after_levels(plan: Plan, targets: [Target?], count: Int) -> [Stage] {
  require 0 <= count <= plan.deeper.size
  decreases count
  claim result.size == targets.size

  if count == 0 {
    return after_level(at_start(plan, targets), targets, 0, plan.root)
  }

  after_level(after_levels(plan, targets, count - 1), targets, count, plan.deeper[count - 1])
}

pub spec fn after_level(stages: [Stage], targets: [Target?], depth: Size, level: Level) -> [Stage] {
  require stages.size == targets.size
  claim result.size == stages.size

  after_visits(after_hops(stages, targets, depth, level.hops), targets, depth, level.visits)
}

pub spec fn after_hops(stages: [Stage], targets: [Target?], depth: Size, hops: [Hop]) -> [Stage] {
  require stages.size == targets.size
  claim result.size == stages.size

  hop = hops.last() else return stages
  before = after_hops(stages, targets, depth, hops[..hops.size - 1])
  if max(hop.from, hop.to) >= stages.size { return before }
  before.with_item_at(
    hop.to,
    stage_after_hop(before[hop.from], targets[hop.from], targets[hop.to], depth, hop.offset),
  )
}

pub spec fn after_visits(
  stages: [Stage],
  targets: [Target?],
  depth: Size,
  visits: [Visit],
) -> [Stage] {
  require stages.size == targets.size
  claim result.size == stages.size

  visit = visits.last() else return stages
  before = after_visits(stages, targets, depth, visits[..visits.size - 1])
  after_loads(before, targets, depth, visit.from, visit.loads)
}

// The cursor is only looked at before the first load, so any of them may overwrite it.
pub spec fn after_loads(
  stages: [Stage],
  targets: [Target?],
  depth: Size,
  from: Size,
  loads: [Load],
) -> [Stage] {
  require stages.size == targets.size
  claim result.size == stages.size

  load = loads.last() else return stages
  before = after_loads(stages, targets, depth, from, loads[..loads.size - 1])
  if max(from, load.slot) >= stages.size { return before }
  before.with_item_at(
    load.slot,
    stage_after_load(stages[from], targets[from], targets[load.slot], depth, load),
  )
}
