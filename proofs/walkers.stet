// Ties the items that a walker has given to the positions that its scout counts in.

part of walkers

proof fn what_follows(listing: Listing, items: [u64]) {
  require listing.starts_with(items), listing.has_at_least(items.size)
  claim items.all_distinct(item => item)
  claim if listing.after(items.last()) is :item(item) {
    listing.has_at_least(items.size + 1) == not items.has(item)
      and (items.has(item) or items.size < listing.memory.bytes.size)
  }

  items_are_reached(listing, items)
  if listing.after(items.last()) is :item(item) {
    items_are_reached(listing, items + [item])
    if not items.has(item) { items_fit_in_memory(listing, items + [item]) }
  }
}

proof fn items_are_reached(listing: Listing, items: [u64]) {
  require listing.starts_with(items)
  decreases items.size
  claim every at, item in items { listing.reached(at + 1) == item }
  claim every steps in 1..items.size + 1 { listing.reached(steps) == items[steps - 1] }

  if not items.is_empty() { items_are_reached(listing, items[..items.size - 1]) }
}

// The way to an item's next pointer starts at one offset in each, and that byte is in the memory.
proof fn items_fit_in_memory(listing: Listing, items: [u64]) {
  require listing.starts_with(items), items.all_distinct(item => item)
  claim items.size <= listing.memory.bytes.size

  spec lowest = listing.memory.base - first_offset(listing.links)
  prove every at, item in items { lowest <= item < lowest + listing.memory.bytes.size } by {
    item_is_in_memory(listing, items[..at].last(), item)
  }

  pigeonhole_in_range(items, item => item, lowest, lowest + listing.memory.bytes.size)
}

spec fn first_offset(links: Links) -> Int {
  links.next.pointers.first() else (links.next.bit_offset / 8)
}

proof fn item_is_in_memory(listing: Listing, previous: u64?, item: u64) {
  require listing.after(previous) == :item(item)
  claim 0 <= item + first_offset(listing.links) - listing.memory.base < listing.memory.bytes.size

  first_pointer_is_in_memory(listing, item, listing.links.next.pointers)
}

proof fn first_pointer_is_in_memory(listing: Listing, item: u64, pointers: [Size]) {
  spec root = Root {
    memory: listing.memory,
    pointer_width: listing.links.pointer_width,
    address: item,
  }

  decreases pointers.size

  claim if root.record_behind(pointers) is :pointer(_) and pointers.first() is some(offset) {
    0 <= item + offset - listing.memory.base < listing.memory.bytes.size
  }

  if pointers.size > 1 {
    first_pointer_is_in_memory(listing, item, pointers[..pointers.size - 1])
  }
}
