// Walks in one call.
import sim

import ./probes { Probe, Walk, WalkRequest }
import ./scalars { Reading }
import ./tests/lists {
  all_three, bound_ring, children, expected_kernel, family, holding, rebuilt_kernel, ring_of_three,
  sibling, task_types, walked, words_at,
}

pub fn site(offset: Size, take pointers: List<Size> = []) -> Site {
  Site { pointers, bit_offset: 8 * offset }
}

// Each record is just its pointer.
pub fn plain() -> Links {
  Links { pointer_width: 64, first: site(0), next: site(0), link_offset: 0, head: none }
}

pub fn plain_list() -> BoundWalk { BoundWalk(plain()) }

// The addresses of some items that come one after another, after an owner at 0.
pub fn in_a_row(count: Size) -> List<u64> { List.filled_by(count, at => u64(8 * (at + 1))) }

test "a ring gives its items, ready for a probe" {
  bound = bound_ring()
  expect walked(bound, ring_of_three(), limit: each(3, 100)) == (all_three, :complete)
  expect walked(bound, ring_of_three(), limit: 2) == (all_three[..2], :limited)
  expect walked(bound, ring_of_three(), limit: 0) == ([], :limited)
  expect walked(bound, ring_of_three([(0x1028, 0x1020)]), each(0, 100)) == ([], :complete)

  probe = Probe(expected_kernel(), "task", [:required("pid")])
  var pids = List<Reading>()
  image = ring_of_three()
  probe.bind(rebuilt_kernel())
    .read_each(image.memory(), walked(bound, image).0, (_, row) => pids.extend(row))
  expect pids == [:signed(7), :signed(8), :signed(9)]
}

test "a ring can be walked backwards" {
  types = task_types([children, sibling])
  walk = Walk(types, WalkRequest { ..family, first: "children.prev", next: "sibling.prev" })
  image = holding([(0x1010, 0x1098), (0x10a0, 0x1058), (0x1060, 0x1008)])
  expect walked(walk.bind(types), image) == ([0x1080, 0x1040], :complete)
}

test "a damaged ring gives the items before the damage" {
  bound = bound_ring()
  wild = each(u64(0xdead_0000_0000_0100), 8)
  expect walked(bound, ring_of_three([(0x1058, wild)]), each(2, 100))
    == (all_three[..2], :unreadable)
  expect walked(bound, ring_of_three([(0x1058, 0)])) == (all_three[..2], :null)
  expect walked(bound, ring_of_three([(0x10d8, 0x1050)]), each(3, 100)) == (all_three, :looped)
  expect walked(bound, ring_of_three(), owner: 0x2000) == ([], :unreadable)
}

test "a loop of any size is cut where it first repeats, wherever it starts and whatever the limit" {
  items = in_a_row(each(1..=36))
  for back in items {
    for limit in 0..2 * items.size + 2 {
      ending: Ending = if limit < items.size { :limited } else { :looped }
      expect walked(plain_list(), words_at(0, items + [back]), limit)
        == (items.first_items(limit), ending)
    }

    expect walked(plain_list(), words_at(0, items + [back]), Size.largest()) == (items, :looped)
  }
}

test "a list that ends isn't limited, even at its limit" {
  items = in_a_row(each(0..=9))
  expect walked(plain_list(), words_at(0, items + [0]), items.size) == (items, :complete)
  expect walked(plain_list(), words_at(0, items + [999]), items.size) == (items, :unreadable)
}

test "an item doesn't count if there's a null on the way to its next pointer" {
  bound = BoundWalk(Links { ..plain(), next: site(0, [0]) })
  expect walked(bound, words_at(0, [8, 16, 24, 0])) == ([8], :null)
  expect walked(bound, words_at(0, [8, 16, 24, 32, 0])) == ([8, 24], :complete)
}

test "first is reached before head, and both before any item" {
  bound = BoundWalk(Links { ..plain(), first: site(0, [0]), head: site(0, [8, 0]) })
  expect walked(bound, words_at(0, [999, 0])) == ([], :unreadable)
  expect walked(bound, words_at(0, [0, 999])) == ([], :null)
  expect walked(bound, words_at(0, [16, 999, 0])) == ([], :unreadable)
  expect walked(bound, words_at(0, [16, 0, 16])) == ([], :null)
}

test "a stored 0 is null, even if the head is at address 0" {
  expect walked(BoundWalk(Links { ..plain(), head: site(0) }), words_at(0, [8, 0])) == ([8], :null)
}

test "an item may start at address 0 or outside the memory, but not below 0" {
  bound = BoundWalk(Links { ..plain(), next: site(16), link_offset: 16 })
  expect walked(bound, words_at(8, [16, 0])) == ([0], :complete)
  expect walked(bound, words_at(8, [15, 0])) == ([], :unreadable)
}

test "a head past the last address doesn't wrap around" {
  bound = BoundWalk(Links { ..plain(), head: site(24) })
  expect walked(bound, words_at(u64.max_value() - 7, [16])) == ([], :unreadable)
}

test "a walk allocates no more than a list that its addresses are pushed on" {
  items = in_a_row(each(0, 1, 5, 63, 64, 65, 1000))
  image = words_at(0, items + [each(u64(0), 8, u64(8 * items.size))])
  (bound, memory) = (plain_list(), image.memory())
  var pushed = List<u64>(), count = 0
  for_pushing = sim.bytes_allocated(() => for item in items { pushed.push_unique(item) })
  for_walking =
    sim.bytes_allocated(() => { count = bound.walk(memory, 0, Size.largest()).addresses.size })

  expect count == pushed.size
  expect for_walking <= for_pushing
}
