part of bindings

// Each slot holds what's due at its stage. The root's address isn't kept in one.
spec fn holds(trace: Trace, root: Root, stages: [Stage], readings: [Reading]) -> Bool {
  stages.size == trace.targets.size
    and readings.size == stages.size
    and every slot, stage in stages {
      stage is (:unknown | :at(0)) or identical(readings[slot], trace.due(root, slot, stage))
    }
}

// The readings after some loads are made at a cursor.
spec fn with_loads(
  readings: [Reading],
  memory: Memory,
  cursor: Reading,
  loads: [Load],
) -> [Reading] {
  claim result.size == readings.size

  load = loads.last() else return readings
  before = with_loads(readings, memory, cursor, loads[..loads.size - 1])
  if load.slot >= readings.size { return before }
  before.with_item_at(load.slot, loaded(memory, cursor, load))
}

// A visit that's made at its cursor leaves each slot with what's due.
proof fn visit_is_right(trace: Trace, root: Root, depth: Size, at: Int, readings: [Reading]) {
  require depth <= trace.plan.deeper.size, 0 <= at < trace.level(depth).visits.size

  spec visit = trace.level(depth).visits[at]
  spec stages = trace.before_visit(depth, at)

  require visit.from < trace.targets.size, holds(trace, root, stages, readings)

  spec cursor = if depth == 0 { Reading.pointer(root.address) } else { readings[visit.from] }
  claim holds(
    trace,
    root,
    trace.before_visit(depth, at + 1),
    with_loads(readings, root.memory, cursor, visit.loads),
  )

  loads_are_right(trace, root, stages, depth, visit.from, visit.loads, readings)
}

proof fn loads_are_right(
  trace: Trace,
  root: Root,
  stages: [Stage],
  depth: Size,
  from: Size,
  loads: [Load],
  readings: [Reading],
) {
  require from < trace.targets.size, holds(trace, root, stages, readings)
  decreases loads.size

  spec cursor = if depth == 0 { Reading.pointer(root.address) } else { readings[from] }
  claim holds(
    trace,
    root,
    trace.after_loads(stages, depth, from, loads),
    with_loads(readings, root.memory, cursor, loads),
  )

  if loads.last() is some(load) {
    loads_are_right(trace, root, stages, depth, from, loads[..loads.size - 1], readings)
    if load.slot < readings.size {
      traces.load_is_right(trace, root, stages[from], depth, from, load)
    }
  }
}
