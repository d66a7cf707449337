// What a walk should give, in the words that the claims use. None of this is ever run.

import ./chains { Ending, Links }
import ./meanings { Root, bits_in }
import ./memories { Memory }
import ./scalars { Reading }
import ./search { Site }

// The list of the owner record at an address.
pub spec data Listing { links: Links, memory: Memory, owner: u64 }

pub type Following = item(u64) | end(Ending)

// The items are the list's first, each once, and the ending says why there are no more.
pub spec fn Listing.walks_as(self, limit: Int, items: [u64], ending: Ending) -> Bool {
  @starts_with(items)
    and items.all_distinct(item => item)
    and items.size <= limit
    and match @after(items.last()) {
      :end(reason) => ending == reason
      :item(item) => if items.has(item) {
        ending is :looped
      } else {
        ending is :limited and items.size == limit
      }
    }
}

// The owner links to the first of these, and each of them links to the next.
pub spec fn Listing.starts_with(self, items: [u64]) -> Bool { @goes_on(none, items) }

// The same, but starting after an item.
pub spec fn Listing.goes_on(self, previous: u64?, items: [u64]) -> Bool {
  (items.is_empty() or @after(previous) == :item(items[0]))
    and every at in 1..items.size { @after(items[at - 1]) == :item(items[at]) }
}

// Where that many steps from the owner lead. None is the owner, and a list that ends goes back to
// it, so every list repeats in the end.
pub spec fn Listing.reached(self, steps: Int) -> u64? {
  decreases steps

  if steps <= 0 { none } else { @step(@reached(steps - 1)) }
}

pub spec fn Listing.step(self, previous: u64?) -> u64? {
  if @after(previous) is :item(item) { item } else { none }
}

// The list has at least that many different items.
pub spec fn Listing.has_at_least(self, count: Int) -> Bool {
  every later in 0..count + 1 {
    every at in 0..later { @reached(at) != @reached(later) }
  }
}

// What follows an item, or else what comes first.
pub spec fn Listing.after(self, previous: u64?) -> Following {
  opaque

  claim result is not :end(:absent | :looped | :limited)

  stored = if previous is some(item) {
    @stored(item, @links.next)
  } else {
    @stored(@owner, @links.first)
  }

  :pointer(pointer) = stored else return :end(damage(stored))
  if @links.head is some(head) {
    way = @record_with(@owner, head)
    :pointer(record) = way else return :end(damage(way))
    if pointer == 0 { return :end(:null) }
    if pointer == record + head.bit_offset / 8 { return :end(:complete) }
  } else if pointer == 0 {
    return :end(:complete)
  }

  if pointer < @links.link_offset { return :end(:unreadable) }
  following = u64.wrap(pointer - @links.link_offset)
  its_next = @stored(following, @links.next)
  if its_next is :pointer(_) { :item(following) } else { :end(damage(its_next)) }
}

// The pointer at a site, even if it's 0, or else why it can't be read.
pub spec fn Listing.stored(self, root: u64, site: Site) -> Reading {
  way = @record_with(root, site)
  :pointer(record) = way else return way
  bits = bits_in(@memory, record, site.bit_offset, @links.pointer_width) else return :unreadable
  :pointer(bits)
}

pub spec fn Listing.record_with(self, root: u64, site: Site) -> Reading {
  Root { memory: @memory, pointer_width: @links.pointer_width, address: root }.record_behind(
    site.pointers
  )
}

pub spec fn damage(reading: Reading) -> Ending {
  if reading is :null_pointer { :null } else { :unreadable }
}
