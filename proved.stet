// Laws about the whole package, and code that a caller might write, with the claims it can prove.

import ./listings { Listing }
import ./meanings { Root }
import ./probes {
  Alias, Binding, BoundWalk, Ending, Layout, Memory, Probe, Reading, Request, Walk, WalkAlias,
  WalkRequest, Walked, Walker,
}
import ./traces { loaded }

// Following a group's pointers, and then making one of its loads, gives what read does.
pub proof fn groups_give_the_readings(binding: Binding, memory: Memory, address: u64) {
  spec root = Root { memory, pointer_width: binding.pointer_width, address }
  spec readings = binding.read(memory, address)
  claim every group in binding.groups {
    every load in group.loads {
      identical(readings[load.slot], loaded(memory, root.record_behind(group.pointers), load))
    }
  }
}

// Whatever is in the memory, a field that's there never reads as absent, and nothing but a pointer
// reads as an address, although its slot may have been a cursor.
pub proof fn no_reading_misleads(binding: Binding, memory: Memory, address: u64, slot: Size) {
  require slot < binding.size

  spec reading = binding.read(memory, address)[slot]
  claim (reading is :absent) == binding.absent_slots.has(slot)
  claim if binding.targets[slot] is some(target) {
    match reading {
      :signed(_) => target.expected is :signed(_)
      :unsigned(_) => target.expected is :unsigned(_)
      :float(_) => target.expected is (:float32 | :float64)
      :pointer(_) => target.expected is :pointer(_)
      else => true
    }
  }
}

// From start to finish, each request gets one reading, and a required path never reads as absent.
pub fn inspect(
  expected: Layout,
  root: Str,
  requests: [Request],
  aliases: [Alias],
  running: Layout,
  memory: Memory,
  address: u64,
) -> List<Reading> {
  claim if succeeds {
    result.size == requests.size and every slot, request in requests {
      if request is :required(_) { result[slot] is not :absent }
    }
  }

  binding = Probe(expected, root, requests, aliases).bind(running)
  prove every slot in 0..binding.size {
    (binding.read(memory, address)[slot] is :absent) == binding.absent_slots.has(slot)
  } by {
    no_reading_misleads(binding, memory, address, slot)
  }

  binding.read(memory, address)
}

// A caller can index by any slot in a binding's public lists.
pub fn mark_slots(binding: Binding, edit is_present: [Bool]) {
  require is_present.size == binding.size
  claim never panics

  for slot in binding.absent_slots { is_present[slot] = false }
  for group in binding.groups {
    for load in group.loads { is_present[load.slot] = true }
  }
}

// The next two say that no memory and no address can make read_each or fold panic or hang. Those
// calls can't claim that themselves, since it would have to hold of every caller's closure too.
// These closures rely on getting a position in the list, and a reading for each path.
pub fn keep_each(
  binding: Binding,
  memory: Memory,
  addresses: [u64],
  slot: Size,
  edit kept: [Reading],
) {
  require slot < binding.size, kept.size == addresses.size
  claim never panics
  claim terminates

  binding.read_each(memory, addresses, (at, readings) => { kept[at] = readings[slot] })
}

pub fn last_unreadable(binding: Binding, memory: Memory, addresses: [u64], slot: Size) -> u64 {
  require slot < binding.size
  claim never panics
  claim terminates

  binding.fold(
    memory,
    addresses,
    u64(0),
    (edit last, at, readings) => {
      // This is a law too: whatever fold passes on is the readings of the record at that position.
      prove binding.is_read(memory, addresses[at], readings)
      if readings[slot] is :unreadable { last = addresses[at] }
    },
    (edit last, take later) => if later != 0 { last = later },
  )
}

// read_each gives each record its own readings, once and in order.
pub fn count_each(binding: Binding, memory: Memory, addresses: [u64]) -> Int {
  claim result == addresses.size

  var count = 0
  binding.read_each(memory, addresses, (at, readings) => {
    // This is the law, and not just a step towards the claim.
    prove at == count and binding.is_read(memory, addresses[at], readings)
    count += 1
  })

  count
}

// However far the links are followed, they lead to nothing that a complete walk left out.
pub proof fn complete_is_the_whole_list(
  walk: BoundWalk,
  memory: Memory,
  owner: u64,
  limit: Size,
  linked: [u64],
) {
  spec walked = walk.walk(memory, owner, limit)

  require walk.links is some(links) and Listing { links, memory, owner }.starts_with(linked)

  claim if walked.ending is :complete { linked.is_prefix_of(walked.addresses) }

  prove every at in 0..min(linked.size, walked.addresses.size) {
    linked[at] == walked.addresses[at]
  }
}

// Whatever is in the memory, a ring's head is never taken for an item's link, or for an item if
// there's no link.
pub proof fn head_is_no_item(walk: BoundWalk, memory: Memory, owner: u64, limit: Size) {
  spec items = walk.walk(memory, owner, limit).addresses
  claim if walk.links is some(links)
      and links.head is some(head)
      and Listing { links, memory, owner }.record_with(owner, head) is :pointer(record) {
    every item in items { item + links.link_offset != record + head.bit_offset / 8 }
  }
}

// From start to finish, a required walk is never absent.
pub fn list_items(
  expected: Layout,
  request: WalkRequest,
  aliases: [WalkAlias],
  running: Layout,
  memory: Memory,
  owner: u64,
  limit: Size,
) -> Walked {
  claim if succeeds and not request.is_optional { result.ending is not :absent }

  Walk(expected, request, aliases).bind(running).walk(memory, owner, limit)
}

// While the memory is unchanged, the batches together are just what one call gives.
pub fn join_batches(walk: BoundWalk, memory: Memory, owner: u64, limits: [Size]) -> Walked {
  require not limits.is_empty()
  claim if limits.sum() <= Size.largest() { result == walk.walk(memory, owner, limits.sum()) }

  var walker = walk.start(owner), all = Walked { addresses: [], ending: :limited }
  for at, limit in limits {
    invariant walker.given == all.addresses
    invariant if at == 0 {
      all.addresses.is_empty()
    } else if walk.links is some(links) {
      Listing { links, memory, owner }.walks_as(limits[..at].sum(), all.addresses, all.ending)
        and walker.ending == all.ending
    } else {
      all.addresses.is_empty() and all.ending is :absent
    }

    batch = walker.next_batch(memory, limit)
    all.addresses.extend(batch.addresses)
    all.ending = batch.ending
  }

  proof if walk.links is some(links) and limits.sum() <= Size.largest() {
    one_answer(
      Listing { links, memory, owner },
      limits.sum(),
      all,
      walk.walk(memory, owner, limits.sum()),
    )
  }

  all
}

proof fn one_answer(listing: Listing, limit: Int, one: Walked, other: Walked) {
  require listing.walks_as(limit, one.addresses, one.ending)
  require listing.walks_as(limit, other.addresses, other.ending)
  claim one == other

  prove every at in 0..min(one.addresses.size, other.addresses.size) {
    one.addresses[at] == other.addresses[at]
  }
}

// Going on for as long as it's limited comes to an end and can't crash, even if the memory keeps
// changing.
pub fn last_ending(edit walker: Walker, memories: [Memory], limit: Size) -> Ending {
  require not memories.is_empty(), limit > 0
  claim never panics
  claim terminates

  loop {
    decreases Size.largest() - walker.given.size

    for memory in memories {
      ending = walker.next_batch(memory, limit).ending
      if ending is not :limited { return ending }
    }
  }
}
