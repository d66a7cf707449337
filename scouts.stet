// Finds where a list first repeats, without keeping its items. This is Brent's method, in a form
// that can stop and go on.

import ./chains { Chain }

// A scout goes ahead of a walk. It marks the item that it's at whenever it has gone twice as far,
// and has found a loop if it comes to the mark again. Until then, the first third of the items that
// it has passed, and one more, are all different.
internal type Scout {
  last: u64? = none,
  passed: Int = 0,
  mark: u64? = none,
  marked: Int = 0,      // How many items it had passed when it made the mark.
  length: Int? = none,  // How many different items there are, once it has found an end or a loop.
}

internal fn Scout.new() -> Scout { Scout {} }

// Says whether the item that follows the first `count` is a new one.
internal fn Scout.finds_more_than(edit self, chain: Chain, count: Size) -> Bool {
  while @length is none and @passed < 3 * count { @advance(chain) }
  @length is not some(length) or count < length
}

fn Scout.advance(edit self, chain: Chain) {
  item = step(chain, @last)
  if item is none {
    @length = @passed
  } else if item == @mark {
    @length = count_before_repeat(chain, @passed, @passed + 1 - @marked)
  } else {
    @last = item
    @passed += 1
    if @passed >= 2 * @marked {
      @mark = item
      @marked = @passed
    }
  }
}

// The list goes around a loop of `period` items, and the one after the first `most` is a repeat.
fn count_before_repeat(chain: Chain, most: Int, period: Int) -> Int {
  var ahead: u64? = none, behind: u64? = none
  for count in 0..most {
    ahead = step(chain, ahead)
    if count >= period {
      behind = step(chain, behind)
      if behind == ahead { return count }
    }
  }

  most
}

// A scout needn't know why a list ends, since the walk finds that out when it gets there.
fn step(chain: Chain, previous: u64?) -> u64? {
  chain.after(previous) catch _ { return none }
}
