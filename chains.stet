// Follows a linked list through memory, once the places of its links are known.
//
// A list is followed in two ways, which both take each step by Links.follow. They differ for speed.
// A walk in one call, Links.gather, keeps all of its items. So it finds a loop among those, and
// reads each pointer once. A walk in batches keeps none, so it goes by Chain.after, and scouts.stet
// has to read ahead for it to find a loop. That reads each pointer several times.

part proofs/chains

import ./layouts { PointerWidth }
import ./listings { Listing, damage }
import ./meanings { Root }
import ./memories { Memory }
import ./search { Site }
import ./walkers { Walker }

// Where a version keeps a list's links. First and head are in the owner, and next is in an item.
// The pointers point `link_offset` bytes into an item.
pub data Links {
  pointer_width: PointerWidth,
  first: Site,
  next: Site,
  link_offset: Size,
  head: Site?,
}

pub type Ending =
  | absent      // The walk is optional, and the running version doesn't have one of its paths.
  | complete    // It reached the head, or a null if there's no head.
  | null        // It met a null on the way to first, head or next, or where a ring should go on.
  | unreadable  // A pointer that it needs is outside the memory, or an item would start below 0.
  | looped      // The following item has already been given.
  | limited     // The following item counts and is new, but the limit has been reached.

// The addresses of the items that were found, in list order, and why there are no more.
pub data Walked { addresses: List<u64>, ending: Ending }

// It has no links if it's absent. They're frozen so that each Walker can share them.
pub type BoundWalk { internal readonly links: Frozen<Links>? }

internal fn BoundWalk.new(take links: Links?) -> BoundWalk {
  BoundWalk { links: links.map(each => Frozen.of(each)) }
}

// Starts a walk in batches, of the list of the owner record at an address.
pub fn BoundWalk.start(self, owner: u64) -> Walker {
  claim result.links == @links and result.owner == owner
  claim result.given.is_empty() and result.ending is :limited
  claim every memory: Memory { result.agrees_with(memory) }
  claim never panics

  Walker(@links, owner)
}

// Finds up to `limit` items, in the list of the owner record at an address.
pub fn BoundWalk.walk(self, memory: Memory, owner: u64, limit: Size) -> Walked {
  claim if @links is some(links) {
    Listing { links, memory, owner }.walks_as(limit, result.addresses, result.ending)
  } else {
    result.addresses.is_empty() and result.ending is :absent
  }

  claim never panics
  claim terminates

  links = @links else return Walked { addresses: [], ending: :absent }
  var addresses = List<u64>()
  ending = links.gather(memory, owner, limit, edit addresses) catch reason { reason }
  Walked { addresses, ending }
}

fn Links.gather(self, memory: Memory, owner: u64, limit: Size, edit addresses: List<u64>) -> Ending
    fails Ending {
  spec listing = Listing { links: self, memory, owner }
  proved require addresses.is_empty()
  claim if succeeds { listing.walks_as(limit, addresses, result) }
  claim if fails ending { listing.walks_as(limit, addresses, ending) }

  var pointer = @pointer_at(memory, owner, @first)
  head = @head_address(memory, owner)

  // After one repeat, every item is a repeat. So it's enough to look for one each time that the
  // addresses have doubled, which takes linear time in all, and needs no set of those that were
  // seen.
  var next_look = 1
  while addresses.size <= limit {
    decreases limit - addresses.size
    invariant listing.starts_with(addresses) and addresses.size <= min(next_look, limit)
    invariant 1 <= next_look <= 2 * addresses.size + 1
    invariant :pointer(pointer)
      == if addresses.last() is some(last) {
        listing.stored(last, @next)
      } else {
        listing.stored(owner, @first)
      }

    invariant next_look == 1
      or next_look % 2 == 0
        and next_look / 2 <= addresses.size
        and addresses[..next_look / 2].all_distinct(item => item)

    proof new_item_means_no_repeat(listing, addresses)
    (item, onward) = @follow(memory, pointer, head)
    pointer = onward
    prove listing.after(addresses.last()) == :item(item)

    if addresses.size == min(next_look, limit) {
      if addresses.find(item) is some(at) {
        count = count_distinct_kept(addresses, at, proof_only(listing))

        // This is a law: whatever the limit, at least half of what was followed is given.
        prove addresses.size <= 2 * count
        addresses.truncate(count)
        return :looped
      }

      if addresses.size == limit { break }
      next_look *= 2
    }

    addresses.push(item)
  }

  :limited
}

// How many of the addresses that a walk has kept come before its first repeat. The item that
// follows them is also the one at `at`, so they may have gone around a loop more than once.
fn count_distinct_kept(addresses: [u64], at: Size, listing: ProofOnly<Listing>) -> Size {
  require at < addresses.size
  proved require listing.starts_with(addresses)
    and listing.after(addresses.last()) == :item(addresses[at])
  proved require every before in 0..at { addresses[before] != addresses[at] }
  claim 0 < result <= addresses.size and addresses[..result].all_distinct(item => item)
  claim listing.after(addresses[result - 1]) is :item(item) and addresses[..result].has(item)

  period = 1 + (addresses[at + 1..].find(addresses[at]) else addresses.size - at - 1)
  var count = at + period
  proof repeats_have_one_period(listing, addresses[..count], at)
  while count > period and addresses[count - 1] == addresses[count - 1 - period] { count -= 1 }

  proof last_is_new_means_no_repeat(listing, addresses[..count], period)
  count
}

// The list of the owner record at an address. It serves only walks in batches and their scouts.
// Those keep an item and not its next pointer, so each step reads all that it needs again.
internal data Chain { links: read Links, memory: Memory, owner: u64 }

internal spec fn Chain.listing(self) -> Listing {
  Listing { links: @links, memory: @memory, owner: @owner }
}

// The item that follows one, or else the first. It fails if the list ends there.
internal fn Chain.after(self, previous: u64?) -> u64 fails Ending {
  claim if succeeds { @listing().after(previous) == :item(result) }
  claim if fails ending { @listing().after(previous) == :end(ending) }

  pointer = if previous is some(item) {
    @links.pointer_at(@memory, item, @links.next)
  } else {
    @links.pointer_at(@memory, @owner, @links.first)
  }

  (following, _) = @links.follow(@memory, pointer, @links.head_address(@memory, @owner))
  following
}

// An address never wraps around, so no pointer reaches a head that's past the last one.
inline fn Links.head_address(self, memory: Memory, owner: u64) -> i128? fails Ending {
  site = try @head
  i128(@record_with(memory, owner, site)) + site.bit_offset / 8
}

// The item that one of the list's pointers points into, and that item's next pointer. It fails if
// the list ends there, and an item counts only if its next pointer can be read.
inline fn Links.follow(self, memory: Memory, pointer: u64, head: i128?) -> (u64, u64) fails Ending {
  if pointer == 0 {
    fail if head is none { :complete } else { :null }
  }

  if head == i128(pointer) { fail :complete }
  if pointer < u64(@link_offset) { fail :unreadable }
  item = pointer - u64(@link_offset)
  (item, @pointer_at(memory, item, @next))
}

// Returns the number that's stored there, even if it's 0.
fn Links.pointer_at(self, memory: Memory, root: u64, site: Site) -> u64 fails Ending {
  spec stored = Listing { links: self, memory, owner: root }.stored(root, site)
  claim if succeeds { stored == :pointer(result) }
  claim if fails ending { stored is not :pointer(_) and ending == damage(stored) }
  claim never allocates

  record = @record_with(memory, root, site)
  memory.bits_at(record, site.bit_offset / 8, site.bit_offset % 8, @pointer_width)
    else fail :unreadable
}

// Follows the pointers on the way to a site.
fn Links.record_with(self, memory: Memory, root: u64, site: Site) -> u64 fails Ending {
  spec start = Root { memory, pointer_width: @pointer_width, address: root }
  spec way = start.record_behind(site.pointers)
  claim if succeeds { way == :pointer(result) }
  claim if fails ending { way is not :pointer(_) and ending == damage(way) }

  var record = root
  for at, offset in site.pointers {
    invariant start.record_behind(site.pointers[..at]) == :pointer(record)

    proof {
      if start.record_behind(site.pointers[..at + 1]) is not :pointer(_) {
        damage_stays(start, site.pointers, at + 1)
      }
    }

    record = memory.bits_at(record, offset, 0, @pointer_width) else fail :unreadable
    if record == 0 { fail :null }
  }

  record
}
