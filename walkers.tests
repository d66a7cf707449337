// Walks in batches. chains.tests has the rules that they share with a walk in one call.
import random
import sim

import ./chains { BoundWalk, in_a_row, plain, plain_list, site }
import ./probes { Probe, Walk }
import ./tests/lists {
  all_three, batch, bound_ring, expected_kernel, list_head, moved_children, optional_family,
  rebuilt_kernel, rebuilt_with, ring_of_three, words_at,
}

test "a walk goes on from its limit, and the ring's owner is still no item" {
  var walker = bound_ring().start(0x1000)
  expect batch(edit walker, ring_of_three(), 2) == ([0x1080, 0x1040], :limited)
  expect batch(edit walker, ring_of_three(), 2) == ([0x10c0], :complete)
  expect batch(edit walker, ring_of_three(), 2) == ([], :complete)
}

test "a batch's limit counts only its own items, and may be 0 or the largest" {
  var walker = bound_ring().start(0x1000)
  expect batch(edit walker, ring_of_three(), 1) == ([0x1080], :limited)
  expect batch(edit walker, ring_of_three(), 1) == ([0x1040], :limited)
  expect batch(edit walker, ring_of_three(), 1) == ([0x10c0], :complete)

  walker = bound_ring().start(0x1000)
  expect batch(edit walker, ring_of_three(), 0) == ([], :limited)
  expect batch(edit walker, ring_of_three(), 1) == ([0x1080], :limited)
  expect batch(edit walker, ring_of_three(), 0) == ([], :limited)
  expect batch(edit walker, ring_of_three(), Size.largest()) == ([0x1040, 0x10c0], :complete)
}

test "damage ends the batch that reaches it, and each one after that" {
  (pointer, ending) = each((u64(0xdead_0000_0000_0100), Ending.unreadable), (u64(0), Ending.null))
  var walker = bound_ring().start(0x1000)
  expect batch(edit walker, ring_of_three([(0x1058, pointer)]), 1) == ([0x1080], :limited)
  expect batch(edit walker, ring_of_three([(0x1058, pointer)]), 5) == ([0x1040], ending)
  expect batch(edit walker, ring_of_three([(0x1058, pointer)]), 5) == ([], ending)
}

test "an empty ring or an absent walk has nothing to go on with" {
  var walker = bound_ring().start(0x1000)
  for limit in [0, 5] {
    expect batch(edit walker, ring_of_three([(0x1028, 0x1020)]), limit) == ([], :complete)
  }

  renamed = rebuilt_with([:anonymous(8, [:field("peers", 8, list_head)]), moved_children])
  walker = Walk(expected_kernel(), optional_family).bind(renamed).start(0x1000)
  for limit in [5, 5] {
    expect batch(edit walker, ring_of_three(), limit) == ([], :absent)
  }
}

test "a loop is cut at the same place in batches of any size" {
  items = in_a_row(each(1..=70))
  for back in items {
    image = words_at(0, items + [back])
    for limit in [1, 2, 3, 7, items.size, Size.largest()] {
      var walker = plain_list().start(0), given = 0
      for expected in items.chunks(limit) {
        given += expected.size
        ending: Ending = if given < items.size { :limited } else { :looped }
        expect batch(edit walker, image, limit) == (expected, ending)
      }

      expect batch(edit walker, image, limit) == ([], :looped)
    }
  }
}

test "two walks from one bound walk don't disturb each other" {
  bound = bound_ring()
  var one = bound.start(0x1000), other = bound.start(0x1000)
  expect batch(edit one, ring_of_three(), 1) == ([0x1080], :limited)
  expect batch(edit other, ring_of_three(), 2) == ([0x1080, 0x1040], :limited)
  expect batch(edit one, ring_of_three(), 1) == ([0x1040], :limited)
  expect batch(edit other, ring_of_three(), 1) == ([0x10c0], :complete)
  expect batch(edit one, ring_of_three(), 1) == ([0x10c0], :complete)
}

test "walks can be started from one bound walk on several cores at once" {
  (bound, image, running) = (bound_ring(), ring_of_three(), rebuilt_kernel())
  memory = image.memory()
  owners = List.filled(2000, u64(0x1000))
  right = Probe(expected_kernel(), "task", [:required("pid")])
    .bind(running)
    .fold(
      memory,
      owners,
      0,
      (edit count, at, _) => {
        var walker = bound.start(owners[at])
        first = walker.next_batch(memory, at % 4).addresses
        if first + walker.next_batch(memory, 3).addresses == all_three { count += 1 }
      },
      (edit count, take later) => { count += later },
    )

  expect right == owners.size
}

// The head is never reached. It's behind a pointer so that a copy of the links would allocate.
test "a walk in batches allocates only each batch's addresses" {
  items = in_a_row(1000)
  image = words_at(0, items + [each(u64(0), 8, 4000)])
  (bound, memory) = (BoundWalk(Links { ..plain(), head: site(1, [0]) }), image.memory())
  var pushed = List<u64>(), count = 0
  for_pushing = sim.bytes_allocated(() => for item in items[..10] { pushed.push_unique(item) })
  for_walking = sim.bytes_allocated(() => {
    var walker = bound.start(0)
    for _ in 0..200 { count += walker.next_batch(memory, 10).addresses.size }
  })

  expect count == items.size
  expect for_walking <= 100 * for_pushing
}

test "an ending stays, even if the memory is mended" {
  (damage, ending) =
    each((u64(0), Ending.complete), (u64(999), Ending.unreadable), (u64(8), Ending.looped))
  var walker = plain_list().start(0)
  expect batch(edit walker, words_at(0, [8, damage, 0]), 5) == ([8], ending)
  expect batch(edit walker, words_at(0, [8, 16, 0]), 5) == ([], ending)
}

test "going on in a memory that has gone is unreadable" {
  var walker = plain_list().start(0)
  expect batch(edit walker, words_at(0, [8, 16, 0]), 1) == ([8], :limited)
  expect batch(edit walker, words_at(0, []), 1) == ([], :unreadable)
}

// The scout may be anywhere past the new loop, or may have found the list's end already.
test "a loop that appears behind the scout doesn't make an endless batch" {
  items = in_a_row(100)
  given = each(1..items.size)
  var words = items + [0] + List.filled(10_000, u64(0)), walker = plain_list().start(0)
  expect batch(edit walker, words_at(0, words), given) == (items[..given], :limited)

  words[given] = items[given - 1]
  (addresses, ending) = batch(edit walker, words_at(0, words), Size.largest())
  expect addresses.size == items.size - given and ending is :looped
}

test "each batch goes on from the last item, and the walk ends, however the memory changes" (
  seed: u64,
) {
  var rng = random.new(seed), walker = plain_list().start(0)
  var last: u64 = 0, count = 0, ending = Ending.limited
  while ending is :limited {
    words = List.filled_by(12, _ => u64(8 * (1 + rng.below(11))))
    limit = [0, 1, 1, 1, 2, 3, Size.largest()][rng.below(7)]
    given = batch(edit walker, words_at(0, words), limit)
    for item in given.0 {
      expect item == words[Int(last / 8)]
      last = item
    }

    count += given.0.size
    ending = given.1
    expect count <= 8 * words.size
  }

  expect ending is :looped
}
