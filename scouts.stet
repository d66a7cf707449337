// Finds where a list first repeats, for a walk in batches, which keeps none of its items. This is
// Brent's method, in a form that can stop and go on. It reads about three times as far as the walk
// has come, so a walk in one call looks among the items that it has kept instead.

part proofs/scouts

import ./chains { Chain }
import ./listings { Listing }

// A scout goes ahead of a walk. It marks the item that it's at whenever it has gone twice as far,
// and has found a loop if it comes to the mark again. Until then, the first third of the items that
// it has passed are all different.
internal type Scout {
  last: u64? = none,
  passed: Int = 0,
  mark: u64? = none,
  marked: Int = 0,      // How many items it had passed when it made the mark.
  length: Int? = none,  // How many different items there are, once it has found an end or a loop.
}
  claim 0 <= @marked <= @passed and @passed < max(2 * @marked, 1)

// All that it has found is true of this list.
internal spec fn Scout.is_right_about(self, listing: Listing) -> Bool {
  if @length is some(length) {
    listing.has_at_least(length) and not listing.has_at_least(length + 1)
  } else {
    @last == listing.reached(@passed)
      and @mark == listing.reached(@marked)
      and (every at in 1..@passed + 1 { listing.reached(at) is not none })
      and stays_away(listing, @marked, @passed)
      and listing.has_at_least(@marked / 2)
  }
}

internal fn Scout.new() -> Scout {
  claim every listing: Listing { result.is_right_about(listing) }

  Scout {}
}

// Says whether the item that follows the first `count` is a new one.
internal fn Scout.finds_more_than(edit self, chain: Chain, count: Size) -> Bool {
  spec listing = chain.listing()
  claim if (old self).is_right_about(listing) {
    @is_right_about(listing) and result == listing.has_at_least(count + 1)
  }

  while @length is none and @passed < 3 * (count + 1) {
    decreases if @length is none { 3 * (count + 1) - @passed } else { 0 }

    @advance(chain)
  }

  proof no_return_means_no_repeat(listing, @marked, @passed)
  @length is not some(length) or count < length
}

fn Scout.advance(edit self, chain: Chain) {
  spec listing = chain.listing()
  require @length is none, @passed < 3 * (Size.largest() + 1)
  claim @length is not none or @passed == old @passed + 1
  claim if (old self).is_right_about(listing) { @is_right_about(listing) }

  item = step(chain, @last)
  proof no_return_means_no_repeat(listing, @marked, @passed + 1)
  if item is none {
    proof end_means_no_repeat(listing, @passed)
    @length = @passed
  } else if item == @mark {
    @length = count_distinct_by_rereading(chain, @passed, @passed + 1 - @marked)
  } else {
    @last = item
    @passed += 1
    if @passed >= 2 * @marked {
      @mark = item
      @marked = @passed
    }
  }
}

// How many items come before the first repeat, found by following the list again from its start. It
// goes around a loop of `period` items, and the one after the first `most` is a repeat.
fn count_distinct_by_rereading(chain: Chain, most: Int, period: Int) -> Int {
  spec listing = chain.listing()
  spec marked = most + 1 - period
  spec is_loop = marked > 0
    and listing.reached(marked) == listing.reached(most + 1)
    and stays_away(listing, marked, most)
    and every at in 1..most + 1 { listing.reached(at) is not none }
  proved require 0 < period <= most + 1
  claim if is_loop {
    listing.has_at_least(result) and not listing.has_at_least(result + 1)
  }

  var ahead: u64? = none, behind: u64? = none
  for count in 0..most {
    invariant ahead == listing.reached(count) and behind == listing.reached(max(count - period, 0))
    invariant if is_loop { listing.has_at_least(count) }

    proof if is_loop {
      first_repeat_has_the_period(listing, marked, period, count + 1)
    }

    ahead = step(chain, ahead)
    if count >= period {
      behind = step(chain, behind)
      if behind == ahead { return count }
    }
  }

  most
}

// A scout needn't know why a list ends, since the walk finds that out when it gets there.
fn step(chain: Chain, previous: u64?) -> u64? {
  claim result == chain.listing().step(previous)

  chain.after(previous) catch _ { return none }
}
