// Walks a list a batch at a time.

import ./chains { Chain, Ending, Links, Walked }
import ./memories { Memory }
import ./scouts { Scout }

// A walk that's under way. It stays the same size, however many items it has given.
pub type Walker {
  links: Frozen<Links>?,  // It has none if it's absent.
  owner: u64,
  last: u64? = none,
  count: Size = 0,
  ending: Ending = :limited,
  scout: Scout = Scout(),
}

internal fn Walker.new(take links: Frozen<Links>?, owner: u64) -> Walker { Walker { links, owner } }

// Finds up to `limit` items after the last one that was given. The memory has to be as it was for
// the earlier batches, or the answer may be wrong.
pub fn Walker.next_batch(edit self, memory: Memory, limit: Size) -> Walked {
  links = @links else return Walked { addresses: [], ending: :absent }
  chain = Chain { links: links.value, memory, owner: @owner }
  var addresses = List<u64>()
  while @ending is :limited and addresses.size <= limit {
    item = chain.after(@last) catch reason {
      @ending = reason
      break
    }

    // No list has more items than its memory has bytes. So the first test only matters if the
    // memory keeps changing, and it makes even that walk end.
    if @count >= memory.bytes.size or not @scout.finds_more_than(chain, @count) {
      @ending = :looped
      break
    }

    if addresses.size == limit { break }
    addresses.push(item)
    @last = item
    @count += 1
  }

  Walked { addresses, ending: @ending }
}
