// Why following fronts decides the rule in changes.stet. After n rounds, there's a front for each
// field that the first n steps of a spelling meet, and its ways are those that can follow them.

part of spellings

spec fn is_way(legs: [Leg], way: Way) -> Bool {
  way.position < legs.size and way.done < legs[way.position].steps.size
}

spec fn takes(legs: [Leg], way: Way, step: Step) -> Bool {
  is_way(legs, way) and legs[way.position].steps[way.done] == step
}

spec fn starts_at(legs: [Leg], from: Int, way: Way) -> Bool {
  way.position < legs.size and way.done == 0 and legs[way.position].from == from
}

spec fn is_index(legs: [Leg], starting_at: Map<Size, List<Way>>) -> Bool {
  every from: Size, way: Way {
    (starting_at.get(from) is some(ways) and ways.has(way)) == starts_at(legs, from, way)
  }
}

spec fn comes_after(legs: [Leg], from: Way, to: Way) -> Bool {
  is_way(legs, from)
    and if from.done + 1 < legs[from.position].steps.size {
      to.position == from.position and to.done == from.done + 1
    } else {
      starts_at(legs, legs[from.position].to, to)
    }
}

// `after` has just the ways on from those in `before` that take a step.
spec fn are_after(legs: [Leg], before: [Way], step: Step, after: [Way]) -> Bool {
  opaque

  every to: Way {
    after.has(to) == any from in before { takes(legs, from, step) and comes_after(legs, from, to) }
  }
}

spec fn has_step(legs: [Leg], ways: [Way], step: Step) -> Bool {
  any way in ways { takes(legs, way, step) }
}

spec fn is_usable(legs: [Leg], front: Front) -> Bool {
  any step: Step { has_step(legs, front.ways, step) and suits(step, front.type) }
}

spec fn is_onward(legs: [Leg], layout: Layout, from: Front, to: Front) -> Bool {
  opaque

  any step: Step {
    has_step(legs, from.ways, step)
      and leads_to(layout, from.type, step, to.type)
      and are_after(legs, from.ways, step, to.ways)
  }
}

spec fn covers_step(legs: [Leg], layout: Layout, from: Front, step: Step, fronts: [Front]) -> Bool {
  every type: Type {
    if leads_to(layout, from.type, step, type) {
      any to in fronts {
        to.type == type and are_after(legs, from.ways, step, to.ways)
      }
    }
  }
}

spec fn covers_onward(legs: [Leg], layout: Layout, from: Front, fronts: [Front]) -> Bool {
  every step: Step {
    if has_step(legs, from.ways, step) { covers_step(legs, layout, from, step, fronts) }
  }
}

proof fn more_cover_it_too(
  legs: [Leg],
  layout: Layout,
  from: Front,
  some_fronts: [Front],
  more: [Front],
) {
  require covers_onward(legs, layout, from, some_fronts),
    every front in some_fronts { more.has(front) }
  claim covers_onward(legs, layout, from, more)
}

// The ways are just those that a spelling can be on after these steps.
spec fn are_ways_of(path: AliasedPath, ways: [Way], start: [Step]) -> Bool {
  every way: Way {
    ways.has(way)
      == (is_way(path.legs, way) and path.stops_in(start, path.legs[way.position], way.done))
  }
}

spec fn is_front_of(path: AliasedPath, front: Front, start: [Step]) -> Bool {
  path.meets(start, front.type) and are_ways_of(path, front.ways, start)
}

// The fronts stand for all that's met after this many steps, and for nothing else.
spec fn is_level(path: AliasedPath, fronts: [Front], depth: Int) -> Bool {
  (every front in fronts {
    any start: Start {
      start.steps.size == depth and is_front_of(path, front, start.steps)
    }
  })
    and every start: Start, type: Type {
      if start.steps.size == depth and path.meets(start.steps, type) {
        any front in fronts { front.type == type and is_front_of(path, front, start.steps) }
      }
    }
}

spec fn is_allowed_above(path: AliasedPath, depth: Int) -> Bool {
  every start: Start, type: Type {
    if start.steps.size < depth and path.meets(start.steps, type) {
      path.goes_through(start.steps, type)
    }
  }
}

proof fn one_more_in_leg(path: AliasedPath, start: [Step], step: Step, leg: Leg, done: Int) {
  require 0 <= done < leg.steps.size
  claim path.stops_in(start + [step], leg, done + 1)
    == (path.stops_in(start, leg, done) and leg.steps[done] == step)
}

proof fn spells_by_last_leg(path: AliasedPath, steps: [Step], to: Int) {
  claim path.spells(steps, to)
    == ((steps.is_empty() and to == 0)
      or any leg in path.legs { leg.to == to and path.stops_in(steps, leg, leg.steps.size) })
}

proof fn ways_have_the_steps(path: AliasedPath, ways: [Way], start: [Step], step: Step) {
  require are_ways_of(path, ways, start)
  claim has_step(path.legs, ways, step) == path.can_follow(start, step)

  prove every position, leg in path.legs {
    every done, next in leg.steps {
      if next == step and path.stops_in(start, leg, done) {
        ways.has(Way { position, done }) and takes(path.legs, Way { position, done }, step)
      }
    }
  }
}

proof fn way_after_step(path: AliasedPath, before: [Way], start: [Step], step: Step, to: Way) {
  require are_ways_of(path, before, start)

  spec legs = path.legs
  claim (any from in before { takes(legs, from, step) and comes_after(legs, from, to) })
    == (is_way(legs, to) and path.stops_in(start + [step], legs[to.position], to.done))

  if is_way(legs, to) {
    spec leg = legs[to.position]
    if to.done > 0 {
      one_more_in_leg(path, start, step, leg, to.done - 1)
      spec from = Way { position: to.position, done: to.done - 1 }
      prove comes_after(legs, from, to)
        and before.has(from) == path.stops_in(start, leg, to.done - 1)
    } else {
      spells_by_last_leg(path, start + [step], leg.from)
      prove path.stops_in(start + [step], leg, 0) == path.spells(start + [step], leg.from)
      prove every position, last in legs {
        path.stops_in(start + [step], last, last.steps.size)
          == (before.has(Way { position, done: last.steps.size - 1 })
            and takes(legs, Way { position, done: last.steps.size - 1 }, step))
      } by {
        one_more_in_leg(path, start, step, last, last.steps.size - 1)
      }
    }
  }
}

proof fn ways_after_step(
  path: AliasedPath,
  before: [Way],
  start: [Step],
  step: Step,
  after: [Way],
) {
  require are_ways_of(path, before, start)
  require are_after(path.legs, before, step, after)
  claim are_ways_of(path, after, start + [step])

  prove every to: Way {
    after.has(to)
      == (is_way(path.legs, to) and path.stops_in(start + [step], path.legs[to.position], to.done))
  } by {
    way_after_step(path, before, start, step, to)
  }
}

// Whatever a spelling goes on from is the start of a spelling too.
proof fn start_is_a_start(path: AliasedPath, start: [Step], last: Step, step: Step) {
  require path.can_follow(start + [last], step)
  claim path.can_follow(start, last)
}

spec fn has_type(spots: [Spot?], type: Type) -> Bool {
  any each in spots { each is some(spot) and spot.type == type }
}

proof fn types_after_step(layout: Layout, spots: [Spot?], step: Step, type: Type) {
  spec after = spots.flat_map(spot => next_spots(layout, spot, step))
  claim has_type(after, type) == any from in spots {
    from is some(spot) and leads_to(layout, spot.type, step, type)
  }
}

proof fn meets_after_step(path: AliasedPath, start: [Step], step: Step, type: Type) {
  claim path.meets(start + [step], type)
    == (path.can_follow(start, step) and any from: Type {
      path.meets(start, from) and leads_to(path.layout, from, step, type)
    })

  spec root = Spots { all: [root_spot(path.root)] }
  spec before = root.after(path.layout, start).all
  spec after = root.after(path.layout, start + [step]).all
  prove has_type(after, type) == any from in before {
    from is some(spot) and leads_to(path.layout, spot.type, step, type)
  } by {
    types_after_step(path.layout, before, step, type)
  }

  if path.can_follow(start, step) {
    if start.last() is some(last) { start_is_a_start(path, start[..start.size - 1], last, step) }
  }
}

proof fn first_is_right(path: AliasedPath, first: Front) {
  require first.type == :record(path.root)
  require every way: Way { first.ways.has(way) == starts_at(path.legs, 0, way) }
  claim is_level(path, [first], 0)

  prove is_front_of(path, first, Start { steps: [] }.steps)
}

proof fn dead_end_is_a_change(path: AliasedPath, fronts: [Front], depth: Int, front: Front) {
  require is_level(path, fronts, depth), fronts.has(front)
  require not is_usable(path.legs, front)
  claim not path.allows_every_kind()

  prove every start: Start {
    if is_front_of(path, front, start.steps) { not path.goes_through(start.steps, front.type) }
  } by {
    usable_goes_through(path, front, start.steps)
  }
}

proof fn usable_goes_through(path: AliasedPath, front: Front, start: [Step]) {
  require is_front_of(path, front, start)
  claim is_usable(path.legs, front) == path.goes_through(start, front.type)

  prove every step: Step {
    has_step(path.legs, front.ways, step) == path.can_follow(start, step)
  } by {
    ways_have_the_steps(path, front.ways, start, step)
  }
}

proof fn front_after_step(path: AliasedPath, from: Front, start: [Step], step: Step, to: Front) {
  require is_front_of(path, from, start)
  require has_step(path.legs, from.ways, step), leads_to(path.layout, from.type, step, to.type)
  require are_after(path.legs, from.ways, step, to.ways)
  claim is_front_of(path, to, start + [step])

  ways_after_step(path, from.ways, start, step, to.ways)
  meets_after_step(path, start, step, to.type)
}

proof fn onward_is_met(path: AliasedPath, from: Front, start: [Step], to: Front) {
  require is_front_of(path, from, start)
  require is_onward(path.legs, path.layout, from, to)
  claim any longer: Start {
    longer.steps.size == start.size + 1 and is_front_of(path, to, longer.steps)
  }

  prove every step: Step {
    if has_step(path.legs, from.ways, step)
        and leads_to(path.layout, from.type, step, to.type)
        and are_after(path.legs, from.ways, step, to.ways) {
      is_front_of(path, to, Start { steps: start + [step] }.steps)
    }
  } by {
    front_after_step(path, from, start, step, to)
  }
}

proof fn met_is_onward(
  path: AliasedPath,
  fronts: [Front],
  next: [Front],
  start: Start,
  step: Step,
  type: Type,
) {
  require is_level(path, fronts, start.steps.size)
  require every from in fronts { covers_onward(path.legs, path.layout, from, next) }
  require path.meets(start.steps + [step], type)
  claim any to in next {
    to.type == type and is_front_of(path, to, start.steps + [step])
  }

  meets_after_step(path, start.steps, step, type)
  prove every from in fronts {
    if is_front_of(path, from, start.steps) and leads_to(path.layout, from.type, step, type) {
      any to in next {
        to.type == type and is_front_of(path, to, start.steps + [step])
      }
    }
  } by {
    ways_have_the_steps(path, from.ways, start.steps, step)
    prove every to in next {
      if are_after(path.legs, from.ways, step, to.ways) {
        are_ways_of(path, to.ways, start.steps + [step])
      }
    } by {
      ways_after_step(path, from.ways, start.steps, step, to.ways)
    }
  }
}

proof fn next_level(path: AliasedPath, fronts: [Front], next: [Front], depth: Int) {
  require depth >= 0, is_level(path, fronts, depth), is_allowed_above(path, depth)
  require every from in fronts {
    is_usable(path.legs, from) and covers_onward(path.legs, path.layout, from, next)
  }

  require every to in next {
    any from in fronts { is_onward(path.legs, path.layout, from, to) }
  }

  claim is_level(path, next, depth + 1)
  claim is_allowed_above(path, depth + 1)

  prove every from: Front, start: Start, to: Front {
    if is_front_of(path, from, start.steps) and is_onward(path.legs, path.layout, from, to) {
      any longer: Start {
        longer.steps.size == start.steps.size + 1 and is_front_of(path, to, longer.steps)
      }
    }
  } by {
    onward_is_met(path, from, start.steps, to)
  }

  prove every start: Start, type: Type {
    if start.steps.size == depth + 1 and path.meets(start.steps, type) {
      any to in next { to.type == type and is_front_of(path, to, start.steps) }
    }
  } by {
    met_is_onward(
      path,
      fronts,
      next,
      Start { steps: start.steps[..depth] },
      start.steps[depth],
      type,
    )
  }
}

proof fn nothing_is_met(path: AliasedPath, depth: Int, start: Start, type: Type) {
  require 0 <= depth <= start.steps.size, is_level(path, [], depth)
  decreases start.steps.size
  claim not path.meets(start.steps, type)

  if start.steps.size > depth {
    spec shorter = Start { steps: start.steps[..start.steps.size - 1] }
    spec last = start.steps[start.steps.size - 1]
    meets_after_step(path, shorter.steps, last, type)
    prove every from: Type { not path.meets(shorter.steps, from) } by {
      nothing_is_met(path, depth, shorter, from)
    }
  }
}

proof fn nothing_is_deeper(path: AliasedPath, depth: Int) {
  require depth >= 0, is_level(path, [], depth), is_allowed_above(path, depth)
  claim path.allows_every_kind()

  prove every start: Start, type: Type {
    if start.steps.size >= depth { not path.meets(start.steps, type) }
  } by {
    nothing_is_met(path, depth, start, type)
  }
}

// No spelling of the path's first `to` steps is longer than this.
spec fn room(legs: [Leg], to: Int) -> Int {
  claim 0 <= result <= legs.sum(leg => i128(leg.steps.size))

  last = legs.last() else return 0
  room(legs[..legs.size - 1], to) + if last.to <= to { last.steps.size } else { 0 }
}

proof fn spelling_has_room(path: AliasedPath, steps: [Step], to: Int) {
  require path.spells(steps, to)
  decreases steps.size
  claim steps.size <= room(path.legs, to)

  prove every leg in path.legs {
    if leg.to == to and path.stops_in(steps, leg, leg.steps.size) {
      steps.size <= room(path.legs, to)
    }
  } by {
    spelling_has_room(path, steps[..steps.size - leg.steps.size], leg.from)
  }
}

proof fn level_has_room(path: AliasedPath, fronts: [Front], depth: Int) {
  require is_level(path, fronts, depth), not fronts.is_empty()
  claim depth <= room(path.legs, 1 << 56)

  prove every start: Start, leg: Leg, done: Size {
    if path.legs.has(leg) and done < leg.steps.size and path.stops_in(start.steps, leg, done) {
      start.steps.size < room(path.legs, 1 << 56)
    }
  } by {
    spelling_has_room(path, start.steps[..start.steps.size - done], leg.from)
  }
}
