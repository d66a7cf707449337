import ./chains { Ending }
import ./layouts { Member, Record, Type }
import ./memories { Memory }
import ./probes { Probe }
import ./scalars { Reading }
import ./walkers { Walker }

const list_head = Type.record("list_head")

fn kernel(next_at: Size, size: Size, take members: List<Member>, others: [Record] = []) -> Layout {
  pointer = Type.pointer("list_head")
  links: List<Member> = [:field("next", next_at, pointer), :field("prev", 8 - next_at, pointer)]
  records: List<Record> = [
    Record { name: "list_head", size: 16, members: links },
    Record { name: "task", size, members },
  ]

  Layout(records + others)
}

fn expected_kernel() -> Layout {
  kernel(0, 40, [
    :field("pid", 0, :signed(32)),
    :field("children", 8, list_head),
    :field("sibling", 24, list_head),
  ])
}

fn running_with(members: [Member], others: [Record] = []) -> Layout {
  kernel(8, 64, members + [:field("pid", 48, :signed(32))], others)
}

const sibling = Member.anonymous(8, [:field("sibling", 8, list_head)])
const children = Member.field("children", 32, list_head)

const ring = WalkRequest {
  owner: "task",
  item: "task",
  first: "children.next",
  next: "sibling.next",
  link: "sibling",
  head: "children",
}

const optional_ring = WalkRequest { ..ring, is_optional: true }
const all_three: List<u64> = [0x1080, 0x1040, 0x10c0]

// Each change is an address, and the pointer to store there.
fn ring_bytes(changes: [(Int, u64)] = []) -> List<u8> {
  pointers: List<(Int, u64)> = [
    (0x1028, 0x1090),
    (0x1098, 0x1050),
    (0x1058, 0x10d0),
    (0x10d8, 0x1020),
  ]
  var bytes = List.filled(256, u8(0))
  for (address, pointer) in pointers + changes { bytes.store_le64(address - 0x1000, pointer) }
  for at, address in [0x10b0, 0x1070, 0x10f0] { bytes.store_le32(address - 0x1000, u32(7 + at)) }
  bytes
}

fn walked(
  bound: BoundWalk,
  changes: [(Int, u64)] = [],
  limit: Size = 100,
  owner: u64 = 0x1000,
) -> (List<u64>, Ending) {
  bytes = ring_bytes(changes)
  found = bound.walk(Memory { base: 0x1000, bytes }, owner, limit)
  (found.addresses, found.ending)
}

fn bound_ring() -> BoundWalk {
  Walk(expected_kernel(), ring).bind(running_with([sibling, children]))
}

test "a ring gives its items, ready for a probe" {
  bound = bound_ring()
  expect walked(bound, limit: each(3, 100)) == (all_three, :complete)
  expect walked(bound, limit: 2) == (all_three[..2], :limited)
  expect walked(bound, limit: 0) == ([], :limited)
  expect walked(bound, [(0x1028, 0x1020)], each(0, 100)) == ([], :complete)

  probe = Probe(expected_kernel(), "task", [:required("pid")])
  var pids = List<Reading>()
  bytes = ring_bytes()
  probe.bind(running_with([sibling, children]))
    .read_each(Memory { base: 0x1000, bytes }, walked(bound).0, (_, row) => pids.extend(row))
  expect pids == [:signed(7), :signed(8), :signed(9)]
}

test "a damaged ring gives the items before the damage" {
  bound = bound_ring()
  wild = each(u64(0xdead_0000_0000_0100), 8)
  expect walked(bound, [(0x1058, wild)], each(2, 100)) == (all_three[..2], :unreadable)
  expect walked(bound, [(0x1058, 0)]) == (all_three[..2], :null)
  expect walked(bound, [(0x10d8, 0x1050)], each(3, 100)) == (all_three, :looped)
  expect walked(bound, owner: 0x2000) == ([], :unreadable)
}

fn batch(edit walker: Walker, limit: Size, changes: [(Int, u64)] = []) -> (List<u64>, Ending) {
  bytes = ring_bytes(changes)
  found = walker.next_batch(Memory { base: 0x1000, bytes }, limit)
  (found.addresses, found.ending)
}

test "a walk goes on from its limit, and the ring's owner is still no item" {
  var walker = bound_ring().start(0x1000)
  expect batch(edit walker, 2) == ([0x1080, 0x1040], :limited)
  expect batch(edit walker, 2) == ([0x10c0], :complete)
  expect batch(edit walker, 2) == ([], :complete)
}

test "a batch's limit counts only its own items, and may be 0 or the largest" {
  var walker = bound_ring().start(0x1000)
  expect batch(edit walker, 1) == ([0x1080], :limited)
  expect batch(edit walker, 1) == ([0x1040], :limited)
  expect batch(edit walker, 1) == ([0x10c0], :complete)

  walker = bound_ring().start(0x1000)
  expect batch(edit walker, 0) == ([], :limited)
  expect batch(edit walker, 1) == ([0x1080], :limited)
  expect batch(edit walker, 0) == ([], :limited)
  expect batch(edit walker, Size.largest()) == ([0x1040, 0x10c0], :complete)
}

test "damage ends the batch that reaches it, and each one after that" {
  (pointer, ending) = each((u64(0xdead_0000_0000_0100), Ending.unreadable), (u64(0), Ending.null))
  var walker = bound_ring().start(0x1000)
  expect batch(edit walker, 1, [(0x1058, pointer)]) == ([0x1080], :limited)
  expect batch(edit walker, 5, [(0x1058, pointer)]) == ([0x1040], ending)
  expect batch(edit walker, 5, [(0x1058, pointer)]) == ([], ending)
}

test "an empty ring or an absent walk has nothing to go on with" {
  var walker = bound_ring().start(0x1000)
  for limit in [0, 5] {
    expect batch(edit walker, limit, [(0x1028, 0x1020)]) == ([], :complete)
  }

  renamed = running_with([:anonymous(8, [:field("peers", 8, list_head)]), children])
  walker = Walk(expected_kernel(), optional_ring).bind(renamed).start(0x1000)
  for limit in [5, 5] { expect batch(edit walker, limit) == ([], :absent) }
}

test "two walks from one bound walk don't disturb each other" {
  bound = bound_ring()
  var one = bound.start(0x1000), other = bound.start(0x1000)
  expect batch(edit one, 1) == ([0x1080], :limited)
  expect batch(edit other, 2) == ([0x1080, 0x1040], :limited)
  expect batch(edit one, 1) == ([0x1040], :limited)
  expect batch(edit other, 1) == ([0x10c0], :complete)
  expect batch(edit one, 1) == ([0x10c0], :complete)
}

test "walks can be started from one bound walk on several cores at once" {
  (bound, bytes, running) = (bound_ring(), ring_bytes(), running_with([sibling, children]))
  memory = Memory { base: 0x1000, bytes }
  owners = List.filled(2000, u64(0x1000))
  right = Probe(expected_kernel(), "task", [:required("pid")])
    .bind(running)
    .fold(
      memory,
      owners,
      0,
      (edit count, at, _) => {
        var walker = bound.start(owners[at])
        first = walker.next_batch(memory, at % 4).addresses
        if first + walker.next_batch(memory, 3).addresses == all_three { count += 1 }
      },
      (edit count, take later) => { count += later },
    )

  expect right == owners.size
}

fn refusal(walk: Walk, running: Layout) -> Text {
  _ = walk.bind(running) catch e { return "{e}" }
  "bound"
}

test "a renamed link is missing, unless it has an alias" {
  renamed = running_with([:anonymous(8, [:field("peers", 8, list_head)]), children])
  expect Walk(expected_kernel(), ring).bind(renamed) fails :missing("sibling.next")
  expect walked(Walk(expected_kernel(), optional_ring).bind(renamed)) == ([], :absent)

  walk = Walk(expected_kernel(), each(ring, optional_ring), [:field("task", "sibling", "peers")])
  expect walked(walk.bind(renamed)) == (all_three, :complete)
  both = running_with([:field("sibling", 16, list_head), :field("peers", 0, list_head), children])
  expect walk.bind(both) fails :ambiguous("sibling.next", _, _)
  expect refusal(walk, both) == "sibling.next is ambiguous: it could be byte 24, or byte 8"
}

// The running task has a pointer to a family, which has the moved field.
fn with_family(stays: Member, moved: Str) -> Layout {
  family = Record { name: "family", size: 32, members: [:field(moved, 16, list_head)] }
  running_with([:field("family", 0, :pointer("family")), stays], [family])
}

test "a head can move behind a pointer, but a link can't" {
  walk = Walk(expected_kernel(), ring, [:field("task", "children", "family->children")])
  bound = walk.bind(with_family(sibling, "children"))
  expect walked(bound, [(0x1000, 0x1010)]) == (all_three, :complete)
  expect walked(bound, [(0x1000, 0)]) == ([], :null)

  moved = Walk(expected_kernel(), ring, [:field("task", "sibling", "family->sibling")])
  expect moved.bind(with_family(children, "sibling")) fails :wrong_kind("sibling")
}

test "a walk's path that could go through an opaque pointer is refused, even if it's optional" {
  (field, path) = each(("children", "children.next"), ("sibling", "sibling.next"))
  aliases: List<WalkAlias> = [:field("task", field, "family->{field}")]
  running = running_with([sibling, children, :field("family", 0, :opaque_pointer)])
  walk = Walk(expected_kernel(), each(ring, optional_ring), aliases)
  expect refusal(walk, running) == "{path} leads to or through a field of another kind"
}

test "a walk whose expected types don't agree is a mistake" {
  types = expected_kernel()
  expect Walk(types, WalkRequest { ..ring, link: none }) fails :wrong_kind(:first, "children.next")
  expect Walk(types, WalkRequest { ..ring, next: "pid" }) fails :wrong_kind(:next, "pid")
  expect Walk(types, WalkRequest { ..ring, link: "pid" }) fails :wrong_kind(:link, "pid")
  expect Walk(types, WalkRequest { ..ring, head: "children.next" }) fails :wrong_kind(
    :head,
    "children.next",
  )
  expect "{BadWalk.wrong_kind(:link, "pid")}"
    == "pid can't be the walk's link, which is a nested record that isn't behind a pointer"
}

test "a misspelled record, path or alias is a mistake, even in an optional walk" {
  types = expected_kernel()
  expect Walk(types, WalkRequest { ..optional_ring, item: "tsak" }) fails :bad_path(
    :unknown_record("tsak")
  )
  expect Walk(types, WalkRequest { ..optional_ring, head: "kids" }) fails :bad_path(
    :unknown_path("kids")
  )
  expect Walk(types, WalkRequest { ..optional_ring, link: "" }) fails :bad_path(:bad_syntax(_))
  expect Walk(types, optional_ring, [:field("task", "sibing", "peers")]) fails :bad_path(
    :unknown_path("sibing")
  )
}

test "a missing path doesn't hide a later one's refusal from an optional walk" {
  changed = running_with([:field("sibling", 8, :pointer("list_head"))])
  expect Walk(expected_kernel(), ring).bind(changed) fails :missing("children.next")
  expect Walk(expected_kernel(), optional_ring).bind(changed) fails :wrong_kind("sibling.next")
}

test "a link of another record is ignored, wherever it is" {
  empty = Record { name: "empty", size: 0, members: [] }
  running =
    running_with([:field("sibling", each(0, 16), :record("empty")), sibling, children], [empty])
  expect walked(Walk(expected_kernel(), ring).bind(running)) == (all_three, :complete)
}

test "a link is ambiguous if it's in two places, even if next is only in one" {
  bare = Type.record("bare")
  running = running_with(
    [
      :field("sibling", 0, :record("empty")),
      :field("sibling", 8, bare),
      :field("sibling", 16, bare),
      :field("children", 24, bare),
      :field("after", 32, :pointer("bare")),
    ],
    [Record { name: "empty", size: 0, members: [] }, Record { name: "bare", size: 8, members: [] }],
  )

  walk = Walk(expected_kernel(), ring, [
    :field("task", "children.next", "after"),
    :field("task", "sibling.next", "after"),
  ])
  expect refusal(walk, running) == "sibling is ambiguous: it could be byte 8, or byte 16"
}

fn thread_walk(is_optional: Bool = false, aliases: [WalkAlias] = []) -> Walk {
  records: List<Record> = [
    Record { name: "process", size: 4, members: [:field("threads", 0, :pointer("thread"))] },
    Record { name: "thread", size: 4, members: [:field("next", 0, :pointer("thread"))] },
  ]

  request = WalkRequest {
    owner: "process",
    item: "thread",
    first: "threads",
    next: "next",
    is_optional,
  }

  Walk(Layout(records, 32), request, aliases + [:item("lwp")])
}

fn lwp_with(take members: List<Member>, others: [Record] = []) -> Layout {
  records: List<Record> = [
    Record { name: "process", size: 8, members: [:field("threads", 0, :pointer("lwp"))] },
    Record { name: "lwp", size: 16, members },
    Record { name: "node", size: 8, members: [:field("next", 0, :pointer("node"))] },
  ]

  Layout(records + others)
}

const next_lwp = Member.field("next", 8, :pointer("lwp"))

test "a plain list is followed at the running version's width" {
  var bytes = List.filled(48, u8(0))
  bytes.store_le64(0, 0x1_0000_0020)
  bytes.store_le64(0x28, 0x1_0000_0010)
  memory = Memory { base: 0x1_0000_0000, bytes }
  found = thread_walk().bind(lwp_with([next_lwp])).walk(memory, 0x1_0000_0000, 100)
  expect found.addresses == [0x1_0000_0020, 0x1_0000_0010] and found.ending == :complete
}

test "a list that changed its style is refused, even if it's optional" {
  walk = thread_walk(each(false, true), [:field("thread", "next", "node.next")])
  expect walk.bind(lwp_with([:field("node", 8, :record("node"))])) fails :wrong_kind("next")
}

test "next has to point to just one record" {
  walk = thread_walk(true)
  opaque = Member.field("next", 8, :opaque_pointer)
  expect refusal(walk, lwp_with([opaque, next_lwp])) == "bound"
  expect walk.bind(lwp_with([opaque])) fails :wrong_kind("next")
  expect walk.bind(lwp_with([next_lwp, :field("next", 8, :pointer("node"))])) fails :wrong_kind(
    "next"
  )
}

test "the owner and the item have their own names, and only one of each may exist" {
  walk = thread_walk(true, [:owner("proc")])
  expect walk.bind(
    lwp_with([next_lwp], [Record { name: "proc", size: 0, members: [] }])
  ) fails :ambiguous_root("process", "proc")
  expect walk.bind(
    lwp_with([next_lwp], [Record { name: "thread", size: 0, members: [] }])
  ) fails :ambiguous_root("thread", "lwp")
  expect thread_walk().bind(Layout([])) fails :missing("threads")
}
