// Code that a caller might write, with the claims that the package lets it prove.

import ./probes { Binding }

// A caller can index by any slot in a binding's public lists.
pub fn mark_slots(binding: Binding, edit is_present: [Bool]) {
  require is_present.size == binding.size
  claim never panics

  for slot in binding.absent_slots { is_present[slot] = false }
  for group in binding.groups {
    for load in group.loads { is_present[load.slot] = true }
  }
}
