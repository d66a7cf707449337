// The stage of each slot at each point in a plan, and what a slot holds at a stage. It's only here
// for the proofs that tie the readers to the check in stages.stet.

import ./loads { Load, Target }
import ./meanings { Root, pointer_in }
import ./memories { Memory }
import ./plans { Hop, Level, Plan, Visit }
import ./scalars { Reading }
import ./stages { Stage, first_stage, stage_after_hop, stage_after_load }

// A plan, and what each of its slots is bound to.
pub spec data Trace { plan: Plan, targets: List<Target?> }

pub spec fn Trace.is_sound(self) -> Bool {
  @targets.size <= 1 << 56
    and @plan.fits(@targets.size)
    and every stage in @before_level(@plan.deeper.size + 1) { stage is :done }
}

pub spec fn Trace.level(self, depth: Int) -> Level { @plan.deeper.get(depth - 1) else @plan.root }

pub spec fn Trace.before_level(self, depth: Int) -> [Stage] {
  require 0 <= depth <= @plan.deeper.size + 1
  decreases depth
  claim result.size == @targets.size

  if depth == 0 {
    return range_list(0, @targets.size)
      .map(slot => first_stage(@targets[slot], slot == @plan.root_cursor))
  }

  level = @level(depth - 1)
  @after_visits(
    @after_hops(@before_level(depth - 1), depth - 1, level.hops),
    depth - 1,
    level.visits,
  )
}

pub spec fn Trace.before_hop(self, depth: Size, at: Int) -> [Stage] {
  require depth <= @plan.deeper.size, 0 <= at <= @level(depth).hops.size

  @after_hops(@before_level(depth), depth, @level(depth).hops[..at])
}

pub spec fn Trace.before_visit(self, depth: Size, at: Int) -> [Stage] {
  require depth <= @plan.deeper.size, 0 <= at <= @level(depth).visits.size

  @after_visits(
    @after_hops(@before_level(depth), depth, @level(depth).hops),
    depth,
    @level(depth).visits[..at],
  )
}

pub spec fn Trace.after_hops(self, stages: [Stage], depth: Size, hops: [Hop]) -> [Stage] {
  require stages.size == @targets.size
  claim result.size == stages.size

  hop = hops.last() else return stages
  before = @after_hops(stages, depth, hops[..hops.size - 1])
  if max(hop.from, hop.to) >= stages.size { return before }
  stage = stage_after_hop(before[hop.from], @targets[hop.from], @targets[hop.to], depth, hop.offset)
  before.with_item_at(hop.to, stage)
}

pub spec fn Trace.after_visits(self, stages: [Stage], depth: Size, visits: [Visit]) -> [Stage] {
  require stages.size == @targets.size
  claim result.size == stages.size

  visit = visits.last() else return stages
  @after_loads(
    @after_visits(stages, depth, visits[..visits.size - 1]),
    depth,
    visit.from,
    visit.loads,
  )
}

// The cursor is only looked at before the first load, so any of them may overwrite it.
pub spec fn Trace.after_loads(
  self,
  stages: [Stage],
  depth: Size,
  from: Size,
  loads: [Load],
) -> [Stage] {
  require stages.size == @targets.size
  claim result.size == stages.size

  load = loads.last() else return stages
  before = @after_loads(stages, depth, from, loads[..loads.size - 1])
  if max(from, load.slot) >= stages.size { return before }
  stage = stage_after_load(stages[from], @targets[from], @targets[load.slot], depth, load)
  before.with_item_at(load.slot, stage)
}

// What a slot should hold, unless its stage is unknown.
pub spec fn Trace.due(self, root: Root, slot: Int, stage: Stage) -> Reading {
  opaque

  require 0 <= slot < @targets.size
  claim if stage is :done { identical(result, root.reading_of(@targets[slot])) }
  claim if stage is :at(0) and @targets[slot] is not none { result == :pointer(root.address) }

  if stage is :at(depth)
      and @targets[slot] is some(field)
      and 0 <= depth <= field.location.pointers.size {
    root.record_behind(field.location.pointers[..depth])
  } else {
    root.reading_of(@targets[slot])
  }
}

// What a hop gives at a cursor. One that isn't a pointer says why its record can't be reached.
pub spec fn hopped(memory: Memory, width: Int, cursor: Reading, offset: Int) -> Reading {
  :pointer(record) = cursor else return cursor
  pointer_in(memory, record, offset, width)
}

pub spec fn loaded(memory: Memory, cursor: Reading, load: Load) -> Reading {
  :pointer(record) = cursor else return cursor
  load.reading_in(memory, record)
}

// If a hop leaves its slot at a known stage, it gave what's due there.
pub proof fn hop_is_right(trace: Trace, root: Root, source: Stage, depth: Size, hop: Hop) {
  require hop.from < trace.targets.size, hop.to < trace.targets.size

  spec stage =
    stage_after_hop(source, trace.targets[hop.from], trace.targets[hop.to], depth, hop.offset)
  spec cursor = trace.due(root, hop.from, source)
  claim if stage is not :unknown {
    identical(
      trace.due(root, hop.to, stage),
      hopped(root.memory, root.pointer_width, cursor, hop.offset),
    )
  }
}

// So did a load.
pub proof fn load_is_right(
  trace: Trace,
  root: Root,
  source: Stage,
  depth: Size,
  from: Size,
  load: Load,
) {
  require from < trace.targets.size, load.slot < trace.targets.size

  spec stage = stage_after_load(source, trace.targets[from], trace.targets[load.slot], depth, load)
  spec cursor = trace.due(root, from, source)
  claim if stage is not :unknown {
    identical(trace.due(root, load.slot, stage), loaded(root.memory, cursor, load))
  }
}
