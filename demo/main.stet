// One probe, written for version 1 of a scheduler, inspects four versions of it. Then a walk finds
// a task's children, so that a probe can read them too.
import probes { Layout, Member, Memory, Probe, Record, Request, Walk, WalkRequest }

const base: u64 = 0x1000

fn task_layout(size: Size, take members: List<Member>) -> Layout {
  Layout([
    Record { name: "task", size, members },
    Record { name: "cred", size: 4, members: [:field("uid", 0, :unsigned(32))] },
    Record { name: "node", size: 8, members: [:field("next", 0, :pointer("node"))] },
  ])
}

fn version_1() -> Layout {
  task_layout(40, [
    :field("pid", 0, :signed(32)),
    :field("state", 4, :unsigned(8)),
    :field("nice", 5, :signed(8)),
    :field("uid", 6, :unsigned(16)),
    :field("ticks", 8, :unsigned(32)),
    :field("parent", 16, :pointer("task")),
    :field("children", 24, :record("node")),
    :field("sibling", 32, :record("node")),
  ])
}

// pid is wider and nested, state is a renamed bit field, uid is behind a pointer, ticks is wider,
// nice is gone, and the links have moved, one of them under a new name.
fn version_2() -> Layout {
  task_layout(56, [
    :field("parent", 0, :pointer("task")),
    :field("cred", 8, :pointer("cred")),
    :anonymous(16, [:field("ticks", 0, :unsigned(64)), :field("pid", 8, :signed(64))]),
    :anonymous(32, [:bit_field("run_state", 2, :unsigned(3))]),
    :field("peers", 40, :record("node")),
    :field("children", 48, :record("node")),
  ])
}

// There are two pids.
fn version_3() -> Layout {
  task_layout(8, [:field("pid", 0, :signed(32)), :anonymous(4, [:field("pid", 0, :signed(32))])])
}

// state is gone.
fn version_4() -> Layout { task_layout(4, [:field("pid", 0, :signed(32))]) }

const requests: List<Request> = [
  :required("pid"),
  :required("state"),
  :optional("nice"),
  :required("uid"),
  :required("ticks"),
  :required("parent->pid"),
  :required("parent->parent->pid"),
]

// Each memory has a task at the base address, and then its parent, which has no parent of its own.
// Its two children come last, in a ring whose pointers point into the middle of each task.
fn memory_1() -> List<u8> {
  var bytes = List.filled(160, u8(0))
  bytes.store_le32(0, 4242)
  bytes[4] = 2
  bytes[5] = u8.wrap(-5)
  bytes.store_le16(6, 1000)
  bytes.store_le32(8, 86_400)
  bytes.store_le64(16, base + 40)
  bytes.store_le32(40, 1)
  bytes.store_le32(80, 4300)
  bytes.store_le32(120, 4301)
  link_ring(edit bytes, [24, 80 + 32, 120 + 32])
  bytes
}

fn memory_2() -> List<u8> {
  var bytes = List.filled(232, u8(0))
  bytes.store_le64(0, base + 56)
  bytes.store_le64(8, base + 112)
  bytes.store_le64(16, 5_000_000_000)
  bytes.store_le64(24, 4242)
  bytes[32] = 0b010_11
  bytes.store_le64(56 + 24, 1)
  bytes.store_le32(112, 1000)
  bytes.store_le64(120 + 24, 4300)
  bytes.store_le64(176 + 24, 4301)
  link_ring(edit bytes, [48, 120 + 40, 176 + 40])
  bytes
}

fn link_ring(edit bytes: [u8], nodes: [Size]) {
  for at, node in nodes {
    bytes.store_le64(node, base + u64(nodes[(at + 1) % nodes.size]))
  }
}

fn inspect(probe: Probe, title: Str, running: Layout, bytes: [u8]) {
  Console.print(title)
  binding = probe.bind(running) catch refusal { return Console.print("  refused: {refusal}") }
  for slot, reading in binding.read(Memory { base, bytes }, base) {
    Console.print("  {requests[slot].path().pad_end(20)} {reading}")
  }
}

const children = WalkRequest {
  owner: "task",
  item: "task",
  first: "children.next",
  next: "sibling.next",
  link: "sibling",
  head: "children",
}

fn list_children(walk: Walk, pid: Probe, title: Str, running: Layout, bytes: [u8]) {
  Console.print("children in {title}")
  bound = walk.bind(running) catch refusal { return Console.print("  refused: {refusal}") }
  memory = Memory { base, bytes }
  walked = bound.walk(memory, base, 100)
  pid.bind(running).read_each(memory, walked.addresses, (at, readings) => {
    Console.print("  pid {readings[0]} at 0x{walked.addresses[at].hex(1)}")
  })

  Console.print("  {walked.ending}")
}

fn main() {
  probe = Probe(version_1(), "task", requests, [
    :field("task", "state", "run_state"),
    :field("task", "uid", "cred->uid"),
  ])

  inspect(probe, "version 1", version_1(), memory_1())
  inspect(probe, "version 2", version_2(), memory_2())
  inspect(probe, "version 3", version_3(), [])
  inspect(probe, "version 4", version_4(), [])

  walk = Walk(version_1(), children, [:field("task", "sibling", "peers")])
  pid = Probe(version_1(), "task", [:required("pid")])
  list_children(walk, pid, "version 1", version_1(), memory_1())
  list_children(walk, pid, "version 2", version_2(), memory_2())
  list_children(walk, pid, "version 4", version_4(), [])
}
