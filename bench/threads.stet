// A process with a long list of threads, in shuffled order.
import random

import ../probes { Layout, Record, WalkRequest }

// The process is at this address, and the threads come after it.
pub const base: u64 = 0x1_0000_0000

pub const request = WalkRequest { owner: "process", item: "thread", first: "threads", next: "next" }

pub fn layout(item: Text, size: Size, next_at: Size, pointer_width: probes.PointerWidth) -> Layout {
  records: List<Record> = [
    Record {
      name: "process",
      size: pointer_width / 8,
      members: [:field("threads", 0, :pointer(item))],
    },
    Record { name: item, size, members: [:field("next", next_at, :pointer(item))] },
  ]

  Layout(records, pointer_width)
}

pub fn shuffled(count: Size) -> List<u64> {
  var rng = random.new(1), items = List.filled_by(count, at => base + 16 * u64(at + 1))
  rng.shuffle(edit items)
  items
}

// Each thread has 16 bytes, with its next pointer at 8.
pub fn linked(items: [u64], last_pointer: u64) -> List<u8> {
  var bytes = List.filled(16 * (items.size + 1), u8(0))
  bytes.store_le64(0, items[0])
  for at, item in items {
    bytes.store_le64(Int(item - base) + 8, items.get(at + 1) else last_pointer)
  }

  bytes
}
