// Times a walk of a long list in shuffled order, whose last item points back at the middle one. The
// argument is the number of items.
import random

import ../probes { Layout, Memory, Record, Walk, WalkRequest }

const base: u64 = 0x1_0000_0000

fn layout(item: Text, size: Size, next_at: Size, pointer_width: probes.PointerWidth) -> Layout {
  records: List<Record> = [
    Record {
      name: "process",
      size: pointer_width / 8,
      members: [:field("threads", 0, :pointer(item))],
    },
    Record { name: item, size, members: [:field("next", next_at, :pointer(item))] },
  ]

  Layout(records, pointer_width)
}

fn main() {
  count = Env.args().first()?.to_int() else 1_000_000
  var rng = random.new(1), items = List.filled_by(count, at => base + 16 * u64(at + 1))
  rng.shuffle(edit items)

  var bytes = List.filled(16 * (count + 1), u8(0))
  bytes.store_le64(0, items[0])
  for at, item in items {
    bytes.store_le64(Int(item - base) + 8, items.get(at + 1) else items[count / 2 - 1])
  }

  request = WalkRequest { owner: "process", item: "thread", first: "threads", next: "next" }
  bound = Walk(layout("thread", 4, 0, 32), request, [:item("lwp")]).bind(layout("lwp", 16, 8, 64))
  start = Clock.monotonic()
  walked = bound.walk(Memory { base, bytes }, base, Size.largest())
  elapsed = Clock.monotonic() - start

  order = if walked.addresses == items { "in list order" } else { "not the list's" }
  Console.print("{walked.addresses.size} items, {order}, {walked.ending}")
  Console.print("{elapsed.ms()} ms")
}
