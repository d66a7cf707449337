// Why it's enough to look for a repeat now and then. Each item decides the next, so once an item
// has come twice, what follows the second is what followed the first.

part of chains

// A repeat anywhere shows at the end too, at the same distance.
proof fn repeat_reaches_end(listing: Listing, items: [u64], at: Int, later: Int) {
  require listing.starts_with(items), 0 <= at < later < items.size, items[at] == items[later]
  decreases items.size - later
  claim items[items.size - 1] == items[items.size - 1 - (later - at)]
  claim listing.after(items.last()) == :item(items[items.size - (later - at)])

  if later + 1 < items.size {
    prove listing.after(items[at]) == :item(items[at + 1])
    prove listing.after(items[later]) == :item(items[later + 1])
    repeat_reaches_end(listing, items, at + 1, later + 1)
  } else {
    prove listing.after(items[at]) == :item(items[at + 1])
  }
}

// So if the list ends here, or goes on to a new item, nothing has been repeated.
proof fn new_item_means_no_repeat(listing: Listing, items: [u64]) {
  require listing.starts_with(items)
  claim items.all_distinct(item => item)
    or (listing.after(items.last()) is :item(item) and items.has(item))

  prove every later in 0..items.size {
    every at in 0..later {
      if items[at] == items[later] {
        listing.after(items.last()) is :item(item) and items.has(item)
      }
    }
  } by {
    repeat_reaches_end(listing, items, at, later)
  }
}

// If the following item is there just once, every repeat is as far apart as that is from the end.
proof fn repeats_have_one_period(listing: Listing, items: [u64], first: Int) {
  require listing.starts_with(items), 0 <= first < items.size
  require listing.after(items.last()) == :item(items[first])
  require every at in 0..items.size {
    if items[at] == items[first] { at == first }
  }

  claim every later in 0..items.size {
    every at in 0..later {
      if items[at] == items[later] { later - at == items.size - first }
    }
  } by {
    repeat_reaches_end(listing, items, at, later)
  }
}

// And then there are none once the last item isn't a repeat.
proof fn last_is_new_means_no_repeat(listing: Listing, items: [u64], period: Int) {
  require listing.starts_with(items), 0 < period <= items.size
  require items.size == period or items[items.size - 1] != items[items.size - 1 - period]
  require every later in 0..items.size {
    every at in 0..later {
      if items[at] == items[later] { later - at == period }
    }
  }

  claim items.all_distinct(item => item)

  prove every later in 0..items.size {
    every at in 0..later {
      if items[at] == items[later] { false }
    }
  } by {
    repeat_reaches_end(listing, items, at, later)
  }
}

// A null or an unreadable pointer stops everything that's behind it.
proof fn damage_stays(root: Root, pointers: [Size], count: Int) {
  require 0 <= count <= pointers.size, root.record_behind(pointers[..count]) is not :pointer(_)
  decreases pointers.size
  claim root.record_behind(pointers) == root.record_behind(pointers[..count])

  if count < pointers.size { damage_stays(root, pointers[..pointers.size - 1], count) }
}
