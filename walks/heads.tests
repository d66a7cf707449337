// Rings of several styles, and which record each one's head has to be.
import ../layouts { Member, Type }
import ../tests/lists {
  batch, both, family_walk, holding, kernel, list_head, record, task_types, walked,
}

const modules = WalkRequest {
  owner: "list_head",
  item: "module",
  first: "next",
  next: "list.next",
  link: "list",
  head: "",
}

const module_ring: List<(Int, u64)> = [(0x1020, 0x1048), (0x1048, 0x1088), (0x1088, 0x1020)]

fn module_types() -> Layout {
  kernel([record("module", 64, [:field("list", 8, list_head)])])
}

test "a global list is its own head" {
  types = module_types()
  walk = Walk(types, modules)
  expect walked(walk.bind(types), holding(module_ring), owner: 0x1020) == (both, :complete)
  expect walked(walk.bind(types), holding(module_ring + [(0x1020, 0x1020)]), owner: 0x1020)
    == ([], :complete)
  expect walked(walk.bind(types), holding(module_ring + [(0x1088, 0)]), owner: 0x1020)
    == (both, :null)

  var walker = walk.bind(types).start(0x1020)
  expect batch(edit walker, holding(module_ring), 1) == ([0x1040], :limited)
  expect batch(edit walker, holding(module_ring), 1) == ([0x1080], :complete)
}

test "a dummy item is its own head" {
  types = task_types([:field("after", 16, :pointer("task"))])
  request = WalkRequest { owner: "task", item: "task", first: "after", next: "after", head: "" }
  bound = Walk(types, request).bind(types)
  image = holding([(0x1010, 0x1040), (0x1050, 0x1080), (0x1090, 0x1000)])
  expect walked(bound, image) == (both, :complete)
  expect walked(bound, holding([(0x1010, 0x1000)])) == ([], :complete)
}

const entries = WalkRequest {
  owner: "device",
  item: "entry",
  first: "q.first",
  next: "next",
  head: "q",
}

const own_entries = WalkRequest { ..entries, owner: "queue", first: "first", head: "" }
const entry_ring: List<(Int, u64)> = [(0x1020, 0x1040), (0x1050, 0x1080), (0x1090, 0x1020)]

fn queue_types(queue: Str = "queue", q: Member = :field("q", 32, :record("queue"))) -> Layout {
  entry = Type.pointer("entry")
  Layout([
    record("entry", 64, [:field("next", 16, entry)]),
    record(queue, 16, [:field("first", 0, entry), :field("last", 8, entry)]),
    record("locked", 24, [:field("inner", 8, :record(queue))]),
    record("device", 64, [q]),
  ])
}

test "a circular queue ends at the queue, whether that's in the owner or is the owner" {
  types = queue_types()
  expect walked(Walk(types, entries).bind(types), holding(entry_ring)) == (both, :complete)
  expect walked(Walk(types, own_entries).bind(types), holding(entry_ring), owner: 0x1020)
    == (both, :complete)
}

test "a ring whose head isn't named is walked through it" {
  (types, queues) = (module_types(), queue_types())
  through_global = Walk(types, WalkRequest { ..modules, head: none }).bind(types)
  through_queue = Walk(queues, WalkRequest { ..entries, head: none }).bind(queues)
  expect walked(through_global, holding(module_ring), owner: 0x1020) == (both + [0x1018], :looped)
  expect walked(through_queue, holding(entry_ring)) == (both + [0x1020], :complete)
}

test "a head that the pointers don't point to has to have first as a field" {
  expect Walk(queue_types(), WalkRequest { ..entries, head: "" }) fails :wrong_kind(:head, "")

  locked = queue_types(q: :field("q", 24, :record("locked")))
  expect Walk(locked, WalkRequest { ..entries, first: "q.inner.first" }) fails :wrong_kind(
    :head,
    "q",
  )
  expect Walk(locked, WalkRequest { ..entries, first: "q.inner.first", head: "q.inner" }) succeeds
}

test "a head that the pointers don't point to has to keep its record's name" {
  walk = Walk(queue_types(), entries, [:field("device", "q.first", "q.inner.first")])
  expect walk.bind(queue_types(q: :field("q", 24, :record("locked")))) fails :wrong_kind("q")
  expect walk.bind(queue_types("fifo", :field("q", 32, :record("fifo")))) fails :wrong_kind("q")
}

test "a head that's the owner may have any of the owner's names" {
  walk = Walk(queue_types(), own_entries, [:owner("fifo")])
  renamed = queue_types("fifo", :field("q", 32, :record("fifo")))
  expect walked(walk.bind(renamed), holding(entry_ring), owner: 0x1020) == (both, :complete)
}

test "a head that the pointers point to has to stay their record, even if it's the owner" {
  node = Type.pointer("node")
  running = Layout([
    record("list_head", 8, [:field("next", 0, node)]),
    record("node", 8, [:field("next", 0, node)]),
    record("module", 64, [:field("list", 8, :record("node"))]),
  ])

  expect Walk(module_types(), modules).bind(running) fails :wrong_kind("")
  expect "{WalkRefusal.wrong_kind("")}"
    == "the owner isn't the record that the list's pointers point to"
}

test "a head can move into a record of its own name" {
  walk = family_walk([:field("task", "children", "children.node")])
  running = task_types([:field("children", 8, :record("wrap")), :field("sibling", 40, list_head)])
  pointers: List<(Int, u64)> = [(0x1010, 0x1068), (0x1068, 0x10a8), (0x10a8, 0x1010)]
  expect walked(walk.bind(running), holding(pointers)) == (both, :complete)
}

test "a queue can move into a record of its own name" {
  walk = Walk(queue_types(), entries, [:field("device", "q", "q.inner")])
  running = queue_types(q: :field("q", 24, :record("locked")))
  expect walked(walk.bind(running), holding(entry_ring)) == (both, :complete)
}
