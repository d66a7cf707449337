// One probe, written for version 1 of a scheduler, inspects four versions of it.
import probes { Layout, Member, Memory, Probe, Record, Request }

const base: u64 = 0x1000

fn task_layout(size: Size, take members: List<Member>) -> Layout {
  Layout([
    Record { name: "task", size, members },
    Record { name: "cred", size: 4, members: [:field("uid", 0, :unsigned(32))] },
  ])
}

fn version_1() -> Layout {
  task_layout(24, [
    :field("pid", 0, :signed(32)),
    :field("state", 4, :unsigned(8)),
    :field("nice", 5, :signed(8)),
    :field("uid", 6, :unsigned(16)),
    :field("ticks", 8, :unsigned(32)),
    :field("parent", 16, :pointer("task")),
  ])
}

// pid is wider and nested, state is a renamed bit field, uid is behind a pointer, ticks is wider
// and nice is gone.
fn version_2() -> Layout {
  task_layout(40, [
    :field("parent", 0, :pointer("task")),
    :field("cred", 8, :pointer("cred")),
    :anonymous(16, [:field("ticks", 0, :unsigned(64)), :field("pid", 8, :signed(64))]),
    :anonymous(32, [:bit_field("run_state", 2, :unsigned(3))]),
  ])
}

// There are two pids.
fn version_3() -> Layout {
  task_layout(8, [:field("pid", 0, :signed(32)), :anonymous(4, [:field("pid", 0, :signed(32))])])
}

// state is gone.
fn version_4() -> Layout { task_layout(4, [:field("pid", 0, :signed(32))]) }

const requests: List<Request> = [
  :required("pid"),
  :required("state"),
  :optional("nice"),
  :required("uid"),
  :required("ticks"),
  :required("parent->pid"),
  :required("parent->parent->pid"),
]

// Each memory has a task at the base address, and then its parent, which has no parent of its own.
fn memory_1() -> List<u8> {
  var bytes = List.filled(48, u8(0))
  bytes.store_le32(0, 4242)
  bytes[4] = 2
  bytes[5] = u8.wrap(-5)
  bytes.store_le16(6, 1000)
  bytes.store_le32(8, 86_400)
  bytes.store_le64(16, base + 24)
  bytes.store_le32(24, 1)
  bytes
}

fn memory_2() -> List<u8> {
  var bytes = List.filled(84, u8(0))
  bytes.store_le64(0, base + 40)
  bytes.store_le64(8, base + 80)
  bytes.store_le64(16, 5_000_000_000)
  bytes.store_le64(24, 4242)
  bytes[32] = 0b010_11
  bytes.store_le64(40 + 24, 1)
  bytes.store_le32(80, 1000)
  bytes
}

fn inspect(probe: Probe, title: Str, running: Layout, bytes: [u8]) {
  Console.print(title)
  binding = probe.bind(running) catch refusal { return Console.print("  refused: {refusal}") }
  for slot, reading in binding.read(Memory { base, bytes }, base) {
    Console.print("  {requests[slot].path().pad_end(20)} {reading}")
  }
}

fn main() {
  probe = Probe(version_1(), "task", requests, [
    :field("task", "state", "run_state"),
    :field("task", "uid", "cred->uid"),
  ])

  inspect(probe, "version 1", version_1(), memory_1())
  inspect(probe, "version 2", version_2(), memory_2())
  inspect(probe, "version 3", version_3(), [])
  inspect(probe, "version 4", version_4(), [])
}
