// Why one mark is enough to find a loop. Each item decides the next, so a repeat anywhere shows
// again at each later item, including the marked one.

part of scouts

// The list doesn't come back to the marked item, as far as it has been passed.
spec fn stays_away(listing: Listing, marked: Int, passed: Int) -> Bool {
  every at in marked + 1..passed + 1 { listing.reached(at) != listing.reached(marked) }
}

proof fn repeat_goes_on(listing: Listing, at: Int, later: Int, steps: Int) {
  require 0 <= at, 0 <= later, 0 <= steps, listing.reached(at) == listing.reached(later)
  decreases steps
  claim listing.reached(at + steps) == listing.reached(later + steps)

  if steps > 0 { repeat_goes_on(listing, at, later, steps - 1) }
}

// A repeat that's early enough and short enough would have brought the scout back to its mark.
proof fn no_return_means_no_repeat(listing: Listing, marked: Int, passed: Int) {
  spec count = min(marked, passed - marked)
  claim if stays_away(listing, marked, passed) { listing.has_at_least(count) }

  prove every later in 0..count + 1 {
    every at in 0..later {
      if listing.reached(at) == listing.reached(later) { not stays_away(listing, marked, passed) }
    }
  } by {
    repeat_goes_on(listing, at, later, marked - at)
  }
}

// A list that repeats an item never ends.
proof fn end_means_no_repeat(listing: Listing, count: Int) {
  spec ends = listing.reached(count + 1) is none
    and every at in 1..count + 1 { listing.reached(at) is not none }
  claim if ends { listing.has_at_least(count) }

  prove every later in 0..count + 1 {
    every at in 0..later {
      if listing.reached(at) == listing.reached(later) { not ends }
    }
  } by {
    repeat_goes_on(listing, at, later, count + 1 - later)
  }
}

// Any item that comes twice is on the mark's loop, so it comes again after that loop's period.
proof fn repeat_is_on_the_loop(listing: Listing, marked: Int, period: Int, at: Int, later: Int) {
  require 0 <= marked, 0 < period, listing.reached(marked) == listing.reached(marked + period)
  require 0 <= at < later, listing.reached(at) == listing.reached(later)
  decreases max(marked - at, 0)
  claim listing.reached(at) == listing.reached(at + period)

  if at >= marked {
    repeat_goes_on(listing, marked, marked + period, at - marked)
  } else {
    repeat_goes_on(listing, at, later, later - at)
    repeat_is_on_the_loop(listing, marked, period, later, later + (later - at))
    repeat_goes_on(listing, at, later, period)
  }
}

// So to find the first repeat, it's enough to compare each item with the one a period before it.
proof fn first_repeat_has_the_period(listing: Listing, marked: Int, period: Int, later: Int) {
  require 0 <= marked, 0 < period, listing.reached(marked) == listing.reached(marked + period)
  require stays_away(listing, marked, marked + period - 1)
  require 0 < later < marked + period, listing.has_at_least(later - 1)
  claim every at in 0..later {
    if listing.reached(at) == listing.reached(later) { later - at == period }
  } by {
    repeat_is_on_the_loop(listing, marked, period, at, later)
    repeat_goes_on(listing, at, later, marked + period - later)
  }
}
