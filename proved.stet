// Code that a caller might write, with the claims that the package lets it prove.

import ./probes { Binding, Memory, Reading }

// A caller can index by any slot in a binding's public lists.
pub fn mark_slots(binding: Binding, edit is_present: [Bool]) {
  require is_present.size == binding.size
  claim never panics

  for slot in binding.absent_slots { is_present[slot] = false }
  for group in binding.groups {
    for load in group.loads { is_present[load.slot] = true }
  }
}

// The next two say that no memory and no address can make read_each or fold panic or hang. Those
// calls can't claim that themselves, since it would have to hold of every caller's closure too.
// These closures rely on getting a position in the list, and a reading for each path.
pub fn keep_each(
  binding: Binding,
  memory: Memory,
  addresses: [u64],
  slot: Size,
  edit kept: [Reading],
) {
  require slot < binding.size, kept.size == addresses.size
  claim never panics
  claim terminates

  binding.read_each(memory, addresses, (at, readings) => { kept[at] = readings[slot] })
}

pub fn last_unreadable(binding: Binding, memory: Memory, addresses: [u64], slot: Size) -> u64 {
  require slot < binding.size
  claim never panics
  claim terminates

  binding.fold(
    memory,
    addresses,
    u64(0),
    (edit last, at, readings) => if readings[slot] is :unreadable { last = addresses[at] },
    (edit last, take later) => if later != 0 { last = later },
  )
}
