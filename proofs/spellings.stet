// Why following fronts decides the rule in changes.stet. After n rounds, there's a front for each
// field that the first n steps of a spelling meet, and its ways are those that can follow them.

part of spellings

spec fn is_way(legs: [Leg], way: Way) -> Bool {
  way.position < legs.size and way.done < legs[way.position].steps.size
}

spec fn takes(legs: [Leg], way: Way, step: Step) -> Bool {
  is_way(legs, way) and legs[way.position].steps[way.done] == step
}

spec fn starts_at(legs: [Leg], from: Int, way: Way) -> Bool {
  way.position < legs.size and way.done == 0 and legs[way.position].from == from
}

spec fn is_index(legs: [Leg], starting_at: Map<Size, List<Way>>) -> Bool {
  every from: Size, way: Way {
    (starting_at.get(from) is some(ways) and ways.has(way)) == starts_at(legs, from, way)
  }
}

spec fn comes_after(legs: [Leg], from: Way, to: Way) -> Bool {
  is_way(legs, from)
    and if from.done + 1 < legs[from.position].steps.size {
      to.position == from.position and to.done == from.done + 1
    } else {
      starts_at(legs, legs[from.position].to, to)
    }
}

// `after` has just the ways on from those in `before` that take a step.
spec fn are_after(legs: [Leg], before: [Way], step: Step, after: [Way]) -> Bool {
  opaque

  every to: Way {
    after.has(to) == any from in before { takes(legs, from, step) and comes_after(legs, from, to) }
  }
}

spec fn has_step(legs: [Leg], ways: [Way], step: Step) -> Bool {
  any way in ways { takes(legs, way, step) }
}

spec fn is_usable(legs: [Leg], front: Front) -> Bool {
  any step: Step { has_step(legs, front.ways, step) and suits(step, front.type) }
}

spec fn is_onward(legs: [Leg], layout: Layout, from: Front, to: Front) -> Bool {
  opaque

  any step: Step {
    has_step(legs, from.ways, step)
      and leads_to(layout, from.type, step, to.type)
      and are_after(legs, from.ways, step, to.ways)
  }
}

spec fn covers_step(legs: [Leg], layout: Layout, from: Front, step: Step, fronts: [Front]) -> Bool {
  every type: Type {
    if leads_to(layout, from.type, step, type) {
      any to in fronts {
        to.type == type and are_after(legs, from.ways, step, to.ways)
      }
    }
  }
}

spec fn covers_onward(legs: [Leg], layout: Layout, from: Front, fronts: [Front]) -> Bool {
  every step: Step {
    if has_step(legs, from.ways, step) { covers_step(legs, layout, from, step, fronts) }
  }
}

proof fn more_cover_it_too(
  legs: [Leg],
  layout: Layout,
  from: Front,
  some_fronts: [Front],
  more: [Front],
) {
  require covers_onward(legs, layout, from, some_fronts),
    every front in some_fronts { more.has(front) }
  claim covers_onward(legs, layout, from, more)
}

// The ways are just those that a spelling can be on after these steps.
spec fn are_ways_of(search: Search, ways: [Way], start: [Step]) -> Bool {
  every way: Way {
    ways.has(way)
      == (is_way(search.legs, way) and search.stops_in(start, search.legs[way.position], way.done))
  }
}

spec fn is_front_of(search: Search, front: Front, start: [Step]) -> Bool {
  search.meets(start, front.type) and are_ways_of(search, front.ways, start)
}

// The fronts stand for all that's met after this many steps, and for nothing else.
spec fn is_level(search: Search, fronts: [Front], depth: Int) -> Bool {
  (every front in fronts {
    any start: Start {
      start.steps.size == depth and is_front_of(search, front, start.steps)
    }
  })
    and every start: Start, type: Type {
      if start.steps.size == depth and search.meets(start.steps, type) {
        any front in fronts {
          front.type == type and is_front_of(search, front, start.steps)
        }
      }
    }
}

spec fn is_allowed_above(search: Search, depth: Int) -> Bool {
  every start: Start, type: Type {
    if start.steps.size < depth and search.meets(start.steps, type) {
      search.goes_through(start.steps, type)
    }
  }
}

proof fn one_more_in_leg(search: Search, start: [Step], step: Step, leg: Leg, done: Int) {
  require 0 <= done < leg.steps.size
  claim search.stops_in(start + [step], leg, done + 1)
    == (search.stops_in(start, leg, done) and leg.steps[done] == step)
}

proof fn spells_by_last_leg(search: Search, steps: [Step], to: Int) {
  claim search.spells(steps, to)
    == ((steps.is_empty() and to == 0)
      or any leg in search.legs { leg.to == to and search.stops_in(steps, leg, leg.steps.size) })
}

proof fn ways_have_the_steps(search: Search, ways: [Way], start: [Step], step: Step) {
  require are_ways_of(search, ways, start)
  claim has_step(search.legs, ways, step) == search.can_follow(start, step)

  prove every position, leg in search.legs {
    every done, next in leg.steps {
      if next == step and search.stops_in(start, leg, done) {
        ways.has(Way { position, done }) and takes(search.legs, Way { position, done }, step)
      }
    }
  }
}

proof fn way_after_step(search: Search, before: [Way], start: [Step], step: Step, to: Way) {
  require are_ways_of(search, before, start)

  spec legs = search.legs
  claim (any from in before { takes(legs, from, step) and comes_after(legs, from, to) })
    == (is_way(legs, to) and search.stops_in(start + [step], legs[to.position], to.done))

  if is_way(legs, to) {
    spec leg = legs[to.position]
    if to.done > 0 {
      one_more_in_leg(search, start, step, leg, to.done - 1)
      spec from = Way { position: to.position, done: to.done - 1 }
      prove comes_after(legs, from, to)
        and before.has(from) == search.stops_in(start, leg, to.done - 1)
    } else {
      spells_by_last_leg(search, start + [step], leg.from)
      prove search.stops_in(start + [step], leg, 0) == search.spells(start + [step], leg.from)
      prove every position, last in legs {
        search.stops_in(start + [step], last, last.steps.size)
          == (before.has(Way { position, done: last.steps.size - 1 })
            and takes(legs, Way { position, done: last.steps.size - 1 }, step))
      } by {
        one_more_in_leg(search, start, step, last, last.steps.size - 1)
      }
    }
  }
}

proof fn ways_after_step(search: Search, before: [Way], start: [Step], step: Step, after: [Way]) {
  require are_ways_of(search, before, start)
  require are_after(search.legs, before, step, after)
  claim are_ways_of(search, after, start + [step])

  prove every to: Way {
    after.has(to)
      == (is_way(search.legs, to)
        and search.stops_in(start + [step], search.legs[to.position], to.done))
  } by {
    way_after_step(search, before, start, step, to)
  }
}

// Whatever a spelling goes on from is the start of a spelling too.
proof fn start_is_a_start(search: Search, start: [Step], last: Step, step: Step) {
  require search.can_follow(start + [last], step)
  claim search.can_follow(start, last)
}

spec fn has_type(spots: [Spot?], type: Type) -> Bool {
  any each in spots { each is some(spot) and spot.type == type }
}

proof fn types_after_step(layout: Layout, spots: [Spot?], step: Step, type: Type) {
  spec after = spots.flat_map(spot => next_spots(layout, spot, step))
  claim has_type(after, type) == any from in spots {
    from is some(spot) and leads_to(layout, spot.type, step, type)
  }
}

proof fn meets_after_step(search: Search, start: [Step], step: Step, type: Type) {
  claim search.meets(start + [step], type)
    == (search.can_follow(start, step) and any from: Type {
      search.meets(start, from) and leads_to(search.layout, from, step, type)
    })

  spec root = Spots { all: [root_spot(search.root)] }
  spec before = root.after(search.layout, start).all
  spec after = root.after(search.layout, start + [step]).all
  prove has_type(after, type) == any from in before {
    from is some(spot) and leads_to(search.layout, spot.type, step, type)
  } by {
    types_after_step(search.layout, before, step, type)
  }

  if search.can_follow(start, step) {
    if start.last() is some(last) {
      start_is_a_start(search, start[..start.size - 1], last, step)
    }
  }
}

proof fn first_is_right(search: Search, first: Front) {
  require first.type == :record(search.root)
  require every way: Way { first.ways.has(way) == starts_at(search.legs, 0, way) }
  claim is_level(search, [first], 0)

  prove is_front_of(search, first, Start { steps: [] }.steps)
}

proof fn dead_end_is_a_change(search: Search, fronts: [Front], depth: Int, front: Front) {
  require is_level(search, fronts, depth), fronts.has(front)
  require not is_usable(search.legs, front)
  claim not search.allows_every_kind()

  prove every start: Start {
    if is_front_of(search, front, start.steps) { not search.goes_through(start.steps, front.type) }
  } by {
    usable_goes_through(search, front, start.steps)
  }
}

proof fn usable_goes_through(search: Search, front: Front, start: [Step]) {
  require is_front_of(search, front, start)
  claim is_usable(search.legs, front) == search.goes_through(start, front.type)

  prove every step: Step {
    has_step(search.legs, front.ways, step) == search.can_follow(start, step)
  } by {
    ways_have_the_steps(search, front.ways, start, step)
  }
}

proof fn front_after_step(search: Search, from: Front, start: [Step], step: Step, to: Front) {
  require is_front_of(search, from, start)
  require has_step(search.legs, from.ways, step), leads_to(search.layout, from.type, step, to.type)
  require are_after(search.legs, from.ways, step, to.ways)
  claim is_front_of(search, to, start + [step])

  ways_after_step(search, from.ways, start, step, to.ways)
  meets_after_step(search, start, step, to.type)
}

proof fn onward_is_met(search: Search, from: Front, start: [Step], to: Front) {
  require is_front_of(search, from, start)
  require is_onward(search.legs, search.layout, from, to)
  claim any longer: Start {
    longer.steps.size == start.size + 1 and is_front_of(search, to, longer.steps)
  }

  prove every step: Step {
    if has_step(search.legs, from.ways, step)
        and leads_to(search.layout, from.type, step, to.type)
        and are_after(search.legs, from.ways, step, to.ways) {
      is_front_of(search, to, Start { steps: start + [step] }.steps)
    }
  } by {
    front_after_step(search, from, start, step, to)
  }
}

proof fn met_is_onward(
  search: Search,
  fronts: [Front],
  next: [Front],
  start: Start,
  step: Step,
  type: Type,
) {
  require is_level(search, fronts, start.steps.size)
  require every from in fronts { covers_onward(search.legs, search.layout, from, next) }
  require search.meets(start.steps + [step], type)
  claim any to in next {
    to.type == type and is_front_of(search, to, start.steps + [step])
  }

  meets_after_step(search, start.steps, step, type)
  prove every from in fronts {
    if is_front_of(search, from, start.steps) and leads_to(search.layout, from.type, step, type) {
      any to in next {
        to.type == type and is_front_of(search, to, start.steps + [step])
      }
    }
  } by {
    ways_have_the_steps(search, from.ways, start.steps, step)
    prove every to in next {
      if are_after(search.legs, from.ways, step, to.ways) {
        are_ways_of(search, to.ways, start.steps + [step])
      }
    } by {
      ways_after_step(search, from.ways, start.steps, step, to.ways)
    }
  }
}

proof fn next_level(search: Search, fronts: [Front], next: [Front], depth: Int) {
  require depth >= 0, is_level(search, fronts, depth), is_allowed_above(search, depth)
  require every from in fronts {
    is_usable(search.legs, from) and covers_onward(search.legs, search.layout, from, next)
  }

  require every to in next {
    any from in fronts { is_onward(search.legs, search.layout, from, to) }
  }

  claim is_level(search, next, depth + 1)
  claim is_allowed_above(search, depth + 1)

  prove every from: Front, start: Start, to: Front {
    if is_front_of(search, from, start.steps) and is_onward(search.legs, search.layout, from, to) {
      any longer: Start {
        longer.steps.size == start.steps.size + 1 and is_front_of(search, to, longer.steps)
      }
    }
  } by {
    onward_is_met(search, from, start.steps, to)
  }

  prove every start: Start, type: Type {
    if start.steps.size == depth + 1 and search.meets(start.steps, type) {
      any to in next { to.type == type and is_front_of(search, to, start.steps) }
    }
  } by {
    met_is_onward(
      search,
      fronts,
      next,
      Start { steps: start.steps[..depth] },
      start.steps[depth],
      type,
    )
  }
}

proof fn nothing_is_met(search: Search, depth: Int, start: Start, type: Type) {
  require 0 <= depth <= start.steps.size, is_level(search, [], depth)
  decreases start.steps.size
  claim not search.meets(start.steps, type)

  if start.steps.size > depth {
    spec shorter = Start { steps: start.steps[..start.steps.size - 1] }
    spec last = start.steps[start.steps.size - 1]
    meets_after_step(search, shorter.steps, last, type)
    prove every from: Type { not search.meets(shorter.steps, from) } by {
      nothing_is_met(search, depth, shorter, from)
    }
  }
}

proof fn nothing_is_deeper(search: Search, depth: Int) {
  require depth >= 0, is_level(search, [], depth), is_allowed_above(search, depth)
  claim search.allows_every_kind()

  prove every start: Start, type: Type {
    if start.steps.size >= depth { not search.meets(start.steps, type) }
  } by {
    nothing_is_met(search, depth, start, type)
  }
}

// No spelling of the path's first `to` steps is longer than this.
spec fn room(legs: [Leg], to: Int) -> Int {
  claim 0 <= result <= legs.sum(leg => i128(leg.steps.size))

  last = legs.last() else return 0
  room(legs[..legs.size - 1], to) + if last.to <= to { last.steps.size } else { 0 }
}

proof fn spelling_has_room(search: Search, steps: [Step], to: Int) {
  require search.spells(steps, to)
  decreases steps.size
  claim steps.size <= room(search.legs, to)

  prove every leg in search.legs {
    if leg.to == to and search.stops_in(steps, leg, leg.steps.size) {
      steps.size <= room(search.legs, to)
    }
  } by {
    spelling_has_room(search, steps[..steps.size - leg.steps.size], leg.from)
  }
}

proof fn level_has_room(search: Search, fronts: [Front], depth: Int) {
  require is_level(search, fronts, depth), not fronts.is_empty()
  claim depth <= room(search.legs, 1 << 56)

  prove every start: Start, leg: Leg, done: Size {
    if search.legs.has(leg) and done < leg.steps.size and search.stops_in(start.steps, leg, done) {
      start.steps.size < room(search.legs, 1 << 56)
    }
  } by {
    spelling_has_room(search, start.steps[..start.steps.size - done], leg.from)
  }
}
