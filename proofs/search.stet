part of search

spec fn Candidates.covers_step(self, layout: Layout, from: Spot, step: Step) -> Bool {
  (suits(step, from.type) or @saw_wrong_kind)
    and (if step is :follow and from.type is :pointer(_) { from.bit_offset % 8 == 0 })
    and every part in parts(layout, from.type, step) { @covers(arrival(from, step, part)) }
}

// A step that a dropped place could take, the two that were kept can take too, and they stay apart.
proof fn two_are_enough(
  now: Candidates,
  next: Candidates,
  layout: Layout,
  from: Spot?,
  step: Step,
  to: Spot?,
) {
  require now.covers(from),
    next_spots(layout, from, step).has(to),
    if now.saw_wrong_kind { next.saw_wrong_kind }
  require every _, places in now.places {
    every place in places { next.covers_step(layout, place.spot(), step) }
  }

  claim next.covers(to)

  if from is some(start) and now.places.get(start.type) is some(places) and places.size == 2 {
    spec one = places[0].spot()
    spec other = places[1].spot()
    prove next.covers_step(layout, one, step) and next.covers_step(layout, other, step)

    // They arrive at two different spots of the type that the dropped one would have reached.
    prove every part in parts(layout, start.type, step) {
      next.covers(arrival(start, step, part))
    } by {
      // This is where a pointer has to start on a byte.
      prove arrival(one, step, part) != arrival(other, step, part)
      prove next.covers(arrival(one, step, part)) and next.covers(arrival(other, step, part))
    }
  }
}
