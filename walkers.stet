// Walks a list a batch at a time.

part proofs/walkers

import ./chains { Chain, Ending, Links, Walked }
import ./listings { Listing }
import ./meanings { Root }
import ./memories { Memory }
import ./scouts { Scout }

// A walk that's under way. It stays the same size, however many items it has given.
pub type Walker {
  internal readonly links: Frozen<Links>?,  // It has none if it's absent.
  internal readonly owner: u64,
  internal readonly given: ProofOnly<List<u64>> = proof_only([]),
  internal readonly ending: Ending = :limited,
  last: u64? = none,
  count: Size = 0,
  scout: Scout = Scout(),
}
  claim @last == @given.last() and @count == @given.size

// All that it has given and found so far is true of this memory.
internal spec fn Walker.agrees_with(self, memory: Memory) -> Bool {
  links = @links else return true
  listing = Listing { links, memory, owner: @owner }
  listing.starts_with(@given)
    and listing.has_at_least(@count)
    and @scout.is_right_about(listing)
    and (@ending is :limited or listing.walks_as(@count, @given, @ending))
}

internal fn Walker.new(take links: Frozen<Links>?, owner: u64) -> Walker {
  claim every memory: Memory { result.agrees_with(memory) }

  Walker { links, owner }
}

// Finds up to `limit` items after the last one that was given. The memory has to be as it was for
// the earlier batches, or the answer may be wrong.
pub fn Walker.next_batch(edit self, memory: Memory, limit: Size) -> Walked {
  claim @links == old @links and @owner == old @owner and @given == old @given + result.addresses

  // While the memory is unchanged, the batches so far are what one walk would give.
  claim if (old self).agrees_with(memory) { @agrees_with(memory) }
  claim if (old self).agrees_with(memory) and @links is some(links) {
    Listing { links, memory, owner: @owner }.walks_as(old @count + limit, @given, result.ending)
  }

  // The rest holds in any memory.
  claim if @links is some(links) {
    Listing { links, memory, owner: @owner }.goes_on(old @last, result.addresses)
      and result.ending == @ending
  } else {
    result.addresses.is_empty() and result.ending is :absent
  }

  claim if old @ending is not :limited { result.addresses.is_empty() and @ending == old @ending }
  claim result.addresses.size <= limit
  claim if result.ending is :limited { result.addresses.size == limit }
  claim @given.size <= max(old @given.size, memory.bytes.size)
  claim never panics
  claim terminates

  links = @links else return Walked { addresses: [], ending: :absent }
  if @ending is not :limited { return Walked { addresses: [], ending: @ending } }

  chain = Chain { links: links.value, memory, owner: @owner }
  var addresses = List<u64>()
  while addresses.size <= limit {
    decreases limit - addresses.size
    invariant if (old self).agrees_with(memory) { @agrees_with(memory) }

    proof if (old self).agrees_with(memory) { what_follows(chain.listing(), @given) }
    item = chain.after(@last) catch reason {
      @ending = reason
      break
    }

    // No list has more items than its memory has bytes. So the first test only matters if the
    // memory keeps changing, and it makes even that walk end.
    if @count >= memory.bytes.size or not @scout.finds_more_than(chain, @count) {
      @ending = :looped
      break
    }

    if addresses.size == limit { break }
    addresses.push(item)
    @given = proof_only(@given + [item])
    @last = item
    @count += 1
  }

  Walked { addresses, ending: @ending }
}
