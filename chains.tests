import random
import sim

import ./tests/lists { batch, walked, words_at }

fn site(offset: Size, take pointers: List<Size> = []) -> Site {
  Site { pointers, bit_offset: 8 * offset }
}

// Each record is just its pointer.
fn plain() -> Links {
  Links { pointer_width: 64, first: site(0), next: site(0), link_offset: 0, head: none }
}

fn plain_list() -> BoundWalk { BoundWalk(plain()) }

// The addresses of some items that come one after another, after an owner at 0.
fn in_a_row(count: Size) -> List<u64> { List.filled_by(count, at => u64(8 * (at + 1))) }

test "a loop of any size is cut where it first repeats, wherever it starts and whatever the limit" {
  items = in_a_row(each(1..=36))
  for back in items {
    for limit in 0..2 * items.size + 2 {
      ending: Ending = if limit < items.size { :limited } else { :looped }
      expect walked(plain_list(), words_at(0, items + [back]), limit)
        == (items.first_items(limit), ending)
    }

    expect walked(plain_list(), words_at(0, items + [back]), Size.largest()) == (items, :looped)
  }
}

test "a loop is cut at the same place in batches of any size" {
  items = in_a_row(each(1..=70))
  for back in items {
    image = words_at(0, items + [back])
    for limit in [1, 2, 3, 7, items.size, Size.largest()] {
      var walker = plain_list().start(0), given = 0
      for expected in items.chunks(limit) {
        given += expected.size
        ending: Ending = if given < items.size { :limited } else { :looped }
        expect batch(edit walker, image, limit) == (expected, ending)
      }

      expect batch(edit walker, image, limit) == ([], :looped)
    }
  }
}

test "a list that ends isn't limited, even at its limit" {
  items = in_a_row(each(0..=9))
  expect walked(plain_list(), words_at(0, items + [0]), items.size) == (items, :complete)
  expect walked(plain_list(), words_at(0, items + [999]), items.size) == (items, :unreadable)
}

test "an item doesn't count if there's a null on the way to its next pointer" {
  bound = BoundWalk(Links { ..plain(), next: site(0, [0]) })
  expect walked(bound, words_at(0, [8, 16, 24, 0])) == ([8], :null)
  expect walked(bound, words_at(0, [8, 16, 24, 32, 0])) == ([8, 24], :complete)
}

test "first is reached before head, and both before any item" {
  bound = BoundWalk(Links { ..plain(), first: site(0, [0]), head: site(0, [8, 0]) })
  expect walked(bound, words_at(0, [999, 0])) == ([], :unreadable)
  expect walked(bound, words_at(0, [0, 999])) == ([], :null)
  expect walked(bound, words_at(0, [16, 999, 0])) == ([], :unreadable)
  expect walked(bound, words_at(0, [16, 0, 16])) == ([], :null)
}

test "a stored 0 is null, even if the head is at address 0" {
  expect walked(BoundWalk(Links { ..plain(), head: site(0) }), words_at(0, [8, 0])) == ([8], :null)
}

test "an item may start at address 0 or outside the memory, but not below 0" {
  bound = BoundWalk(Links { ..plain(), next: site(16), link_offset: 16 })
  expect walked(bound, words_at(8, [16, 0])) == ([0], :complete)
  expect walked(bound, words_at(8, [15, 0])) == ([], :unreadable)
}

test "a head past the last address doesn't wrap around" {
  bound = BoundWalk(Links { ..plain(), head: site(24) })
  expect walked(bound, words_at(u64.max_value() - 7, [16])) == ([], :unreadable)
}

test "a walk allocates no more than a list that its addresses are pushed on" {
  items = in_a_row(each(0, 1, 5, 63, 64, 65, 1000))
  image = words_at(0, items + [each(u64(0), 8, u64(8 * items.size))])
  (bound, memory) = (plain_list(), image.memory())
  var pushed = List<u64>(), count = 0
  for_pushing = sim.bytes_allocated(() => for item in items { pushed.push_unique(item) })
  for_walking =
    sim.bytes_allocated(() => { count = bound.walk(memory, 0, Size.largest()).addresses.size })

  expect count == pushed.size
  expect for_walking <= for_pushing
}

// The head is never reached. It's behind a pointer so that a copy of the links would allocate.
test "a walk in batches allocates only each batch's addresses" {
  items = in_a_row(1000)
  image = words_at(0, items + [each(u64(0), 8, 4000)])
  (bound, memory) = (BoundWalk(Links { ..plain(), head: site(1, [0]) }), image.memory())
  var pushed = List<u64>(), count = 0
  for_pushing = sim.bytes_allocated(() => for item in items[..10] { pushed.push_unique(item) })
  for_walking = sim.bytes_allocated(() => {
    var walker = bound.start(0)
    for _ in 0..200 { count += walker.next_batch(memory, 10).addresses.size }
  })

  expect count == items.size
  expect for_walking <= 100 * for_pushing
}

test "an ending stays, even if the memory is mended" {
  (damage, ending) =
    each((u64(0), Ending.complete), (u64(999), Ending.unreadable), (u64(8), Ending.looped))
  var walker = plain_list().start(0)
  expect batch(edit walker, words_at(0, [8, damage, 0]), 5) == ([8], ending)
  expect batch(edit walker, words_at(0, [8, 16, 0]), 5) == ([], ending)
}

test "going on in a memory that has gone is unreadable" {
  var walker = plain_list().start(0)
  expect batch(edit walker, words_at(0, [8, 16, 0]), 1) == ([8], :limited)
  expect batch(edit walker, words_at(0, []), 1) == ([], :unreadable)
}

// The scout may be anywhere past the new loop, or may have found the list's end already.
test "a loop that appears behind the scout doesn't make an endless batch" {
  items = in_a_row(100)
  given = each(1..items.size)
  var words = items + [0] + List.filled(10_000, u64(0)), walker = plain_list().start(0)
  expect batch(edit walker, words_at(0, words), given) == (items[..given], :limited)

  words[given] = items[given - 1]
  (addresses, ending) = batch(edit walker, words_at(0, words), Size.largest())
  expect addresses.size == items.size - given and ending is :looped
}

test "each batch goes on from the last item, and the walk ends, however the memory changes" (
  seed: u64,
) {
  var rng = random.new(seed), walker = plain_list().start(0)
  var last: u64 = 0, count = 0, ending = Ending.limited
  while ending is :limited {
    words = List.filled_by(12, _ => u64(8 * (1 + rng.below(11))))
    limit = [0, 1, 1, 1, 2, 3, Size.largest()][rng.below(7)]
    given = batch(edit walker, words_at(0, words), limit)
    for item in given.0 {
      expect item == words[Int(last / 8)]
      last = item
    }

    count += given.0.size
    ending = given.1
    expect count <= 8 * words.size
  }

  expect ending is :looped
}
