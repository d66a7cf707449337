import ./chains { Ending }
import ./layouts { Member, Record, Type }
import ./probes { Probe }
import ./scalars { Reading }
import ./tests/lists {
  all_three, batch, bound_ring, expected_kernel, family, list_head, moved_children, moved_sibling,
  optional_family, rebuilt_kernel, rebuilt_with, ring_of_three, walked, words_at,
}

test "a ring gives its items, ready for a probe" {
  bound = bound_ring()
  expect walked(bound, ring_of_three(), limit: each(3, 100)) == (all_three, :complete)
  expect walked(bound, ring_of_three(), limit: 2) == (all_three[..2], :limited)
  expect walked(bound, ring_of_three(), limit: 0) == ([], :limited)
  expect walked(bound, ring_of_three([(0x1028, 0x1020)]), each(0, 100)) == ([], :complete)

  probe = Probe(expected_kernel(), "task", [:required("pid")])
  var pids = List<Reading>()
  image = ring_of_three()
  probe.bind(rebuilt_kernel())
    .read_each(image.memory(), walked(bound, image).0, (_, row) => pids.extend(row))
  expect pids == [:signed(7), :signed(8), :signed(9)]
}

test "a damaged ring gives the items before the damage" {
  bound = bound_ring()
  wild = each(u64(0xdead_0000_0000_0100), 8)
  expect walked(bound, ring_of_three([(0x1058, wild)]), each(2, 100))
    == (all_three[..2], :unreadable)
  expect walked(bound, ring_of_three([(0x1058, 0)])) == (all_three[..2], :null)
  expect walked(bound, ring_of_three([(0x10d8, 0x1050)]), each(3, 100)) == (all_three, :looped)
  expect walked(bound, ring_of_three(), owner: 0x2000) == ([], :unreadable)
}

test "a walk goes on from its limit, and the ring's owner is still no item" {
  var walker = bound_ring().start(0x1000)
  expect batch(edit walker, ring_of_three(), 2) == ([0x1080, 0x1040], :limited)
  expect batch(edit walker, ring_of_three(), 2) == ([0x10c0], :complete)
  expect batch(edit walker, ring_of_three(), 2) == ([], :complete)
}

test "a batch's limit counts only its own items, and may be 0 or the largest" {
  var walker = bound_ring().start(0x1000)
  expect batch(edit walker, ring_of_three(), 1) == ([0x1080], :limited)
  expect batch(edit walker, ring_of_three(), 1) == ([0x1040], :limited)
  expect batch(edit walker, ring_of_three(), 1) == ([0x10c0], :complete)

  walker = bound_ring().start(0x1000)
  expect batch(edit walker, ring_of_three(), 0) == ([], :limited)
  expect batch(edit walker, ring_of_three(), 1) == ([0x1080], :limited)
  expect batch(edit walker, ring_of_three(), 0) == ([], :limited)
  expect batch(edit walker, ring_of_three(), Size.largest()) == ([0x1040, 0x10c0], :complete)
}

test "damage ends the batch that reaches it, and each one after that" {
  (pointer, ending) = each((u64(0xdead_0000_0000_0100), Ending.unreadable), (u64(0), Ending.null))
  var walker = bound_ring().start(0x1000)
  expect batch(edit walker, ring_of_three([(0x1058, pointer)]), 1) == ([0x1080], :limited)
  expect batch(edit walker, ring_of_three([(0x1058, pointer)]), 5) == ([0x1040], ending)
  expect batch(edit walker, ring_of_three([(0x1058, pointer)]), 5) == ([], ending)
}

test "an empty ring or an absent walk has nothing to go on with" {
  var walker = bound_ring().start(0x1000)
  for limit in [0, 5] {
    expect batch(edit walker, ring_of_three([(0x1028, 0x1020)]), limit) == ([], :complete)
  }

  renamed = rebuilt_with([:anonymous(8, [:field("peers", 8, list_head)]), moved_children])
  walker = Walk(expected_kernel(), optional_family).bind(renamed).start(0x1000)
  for limit in [5, 5] {
    expect batch(edit walker, ring_of_three(), limit) == ([], :absent)
  }
}

test "two walks from one bound walk don't disturb each other" {
  bound = bound_ring()
  var one = bound.start(0x1000), other = bound.start(0x1000)
  expect batch(edit one, ring_of_three(), 1) == ([0x1080], :limited)
  expect batch(edit other, ring_of_three(), 2) == ([0x1080, 0x1040], :limited)
  expect batch(edit one, ring_of_three(), 1) == ([0x1040], :limited)
  expect batch(edit other, ring_of_three(), 1) == ([0x10c0], :complete)
  expect batch(edit one, ring_of_three(), 1) == ([0x10c0], :complete)
}

test "walks can be started from one bound walk on several cores at once" {
  (bound, image, running) = (bound_ring(), ring_of_three(), rebuilt_kernel())
  memory = image.memory()
  owners = List.filled(2000, u64(0x1000))
  right = Probe(expected_kernel(), "task", [:required("pid")])
    .bind(running)
    .fold(
      memory,
      owners,
      0,
      (edit count, at, _) => {
        var walker = bound.start(owners[at])
        first = walker.next_batch(memory, at % 4).addresses
        if first + walker.next_batch(memory, 3).addresses == all_three { count += 1 }
      },
      (edit count, take later) => { count += later },
    )

  expect right == owners.size
}

fn refusal(walk: Walk, running: Layout) -> Text {
  _ = walk.bind(running) catch e { return "{e}" }
  "bound"
}

test "a renamed link is missing, unless it has an alias" {
  renamed = rebuilt_with([:anonymous(8, [:field("peers", 8, list_head)]), moved_children])
  expect Walk(expected_kernel(), family).bind(renamed) fails :missing("sibling.next")
  expect walked(Walk(expected_kernel(), optional_family).bind(renamed), ring_of_three())
    == ([], :absent)

  walk =
    Walk(expected_kernel(), each(family, optional_family), [:field("task", "sibling", "peers")])
  expect walked(walk.bind(renamed), ring_of_three()) == (all_three, :complete)
  both =
    rebuilt_with([:field("sibling", 16, list_head), :field("peers", 0, list_head), moved_children])
  expect walk.bind(both) fails :ambiguous("sibling.next", _, _)
  expect refusal(walk, both) == "sibling.next is ambiguous: it could be byte 24, or byte 8"
}

// The running task has a pointer to a family, which has the moved field.
fn with_family(stays: Member, moved: Str) -> Layout {
  holder = Record { name: "family", size: 32, members: [:field(moved, 16, list_head)] }
  rebuilt_with([:field("family", 0, :pointer("family")), stays], [holder])
}

test "a head can move behind a pointer, but a link can't" {
  walk = Walk(expected_kernel(), family, [:field("task", "children", "family->children")])
  bound = walk.bind(with_family(moved_sibling, "children"))
  expect walked(bound, ring_of_three([(0x1000, 0x1010)])) == (all_three, :complete)
  expect walked(bound, ring_of_three([(0x1000, 0)])) == ([], :null)

  moved = Walk(expected_kernel(), family, [:field("task", "sibling", "family->sibling")])
  expect moved.bind(with_family(moved_children, "sibling")) fails :wrong_kind("sibling")
}

test "a walk's path that could go through an opaque pointer is refused, even if it's optional" {
  (field, path) = each(("children", "children.next"), ("sibling", "sibling.next"))
  aliases: List<WalkAlias> = [:field("task", field, "family->{field}")]
  running = rebuilt_with([moved_sibling, moved_children, :field("family", 0, :opaque_pointer)])
  walk = Walk(expected_kernel(), each(family, optional_family), aliases)
  expect refusal(walk, running) == "{path} leads to or through a field of another kind"
}

test "a walk whose expected types don't agree is a mistake" {
  types = expected_kernel()
  expect Walk(types, WalkRequest { ..family, link: none }) fails :wrong_kind(
    :first,
    "children.next",
  )
  expect Walk(types, WalkRequest { ..family, next: "pid" }) fails :wrong_kind(:next, "pid")
  expect Walk(types, WalkRequest { ..family, link: "pid" }) fails :wrong_kind(:link, "pid")
  expect Walk(types, WalkRequest { ..family, head: "children.next" }) fails :wrong_kind(
    :head,
    "children.next",
  )
  expect "{BadWalk.wrong_kind(:link, "pid")}"
    == "pid can't be the walk's link, which is a nested record that isn't behind a pointer"
}

test "a misspelled record, path or alias is a mistake, even in an optional walk" {
  types = expected_kernel()
  expect Walk(types, WalkRequest { ..optional_family, item: "tsak" }) fails :bad_path(
    :unknown_record("tsak")
  )
  expect Walk(types, WalkRequest { ..optional_family, head: "kids" }) fails :bad_path(
    :unknown_path("kids")
  )
  expect Walk(types, WalkRequest { ..optional_family, link: "" }) fails :bad_path(:bad_syntax(_))
  expect Walk(types, optional_family, [:field("task", "sibing", "peers")]) fails :bad_path(
    :unknown_path("sibing")
  )
}

test "a missing path doesn't hide a later one's refusal from an optional walk" {
  changed = rebuilt_with([:field("sibling", 8, :pointer("list_head"))])
  expect Walk(expected_kernel(), family).bind(changed) fails :missing("children.next")
  expect Walk(expected_kernel(), optional_family).bind(changed) fails :wrong_kind("sibling.next")
}

test "a link of another record is ignored, wherever it is" {
  empty = Record { name: "empty", size: 0, members: [] }
  running = rebuilt_with(
    [:field("sibling", each(0, 16), :record("empty")), moved_sibling, moved_children],
    [empty],
  )
  expect walked(Walk(expected_kernel(), family).bind(running), ring_of_three())
    == (all_three, :complete)
}

test "a link is ambiguous if it's in two places, even if next is only in one" {
  bare = Type.record("bare")
  running = rebuilt_with(
    [
      :field("sibling", 0, :record("empty")),
      :field("sibling", 8, bare),
      :field("sibling", 16, bare),
      :field("children", 24, bare),
      :field("after", 32, :pointer("bare")),
    ],
    [Record { name: "empty", size: 0, members: [] }, Record { name: "bare", size: 8, members: [] }],
  )

  walk = Walk(expected_kernel(), family, [
    :field("task", "children.next", "after"),
    :field("task", "sibling.next", "after"),
  ])
  expect refusal(walk, running) == "sibling is ambiguous: it could be byte 8, or byte 16"
}

fn thread_walk(is_optional: Bool = false, aliases: [WalkAlias] = []) -> Walk {
  records: List<Record> = [
    Record { name: "process", size: 4, members: [:field("threads", 0, :pointer("thread"))] },
    Record { name: "thread", size: 4, members: [:field("next", 0, :pointer("thread"))] },
  ]

  request = WalkRequest {
    owner: "process",
    item: "thread",
    first: "threads",
    next: "next",
    is_optional,
  }

  Walk(Layout(records, 32), request, aliases + [:item("lwp")])
}

fn lwp_with(take members: List<Member>, others: [Record] = []) -> Layout {
  records: List<Record> = [
    Record { name: "process", size: 8, members: [:field("threads", 0, :pointer("lwp"))] },
    Record { name: "lwp", size: 16, members },
    Record { name: "node", size: 8, members: [:field("next", 0, :pointer("node"))] },
  ]

  Layout(records + others)
}

const next_lwp = Member.field("next", 8, :pointer("lwp"))

test "a plain list is followed at the running version's width" {
  image = words_at(0x1_0000_0000, [0x1_0000_0020, 0, 0, 0, 0, 0x1_0000_0010])
  expect walked(thread_walk().bind(lwp_with([next_lwp])), image)
    == ([0x1_0000_0020, 0x1_0000_0010], :complete)
}

test "a list that changed its style is refused, even if it's optional" {
  walk = thread_walk(each(false, true), [:field("thread", "next", "node.next")])
  expect walk.bind(lwp_with([:field("node", 8, :record("node"))])) fails :wrong_kind("next")
}

test "next has to point to just one record" {
  walk = thread_walk(true)
  opaque = Member.field("next", 8, :opaque_pointer)
  expect refusal(walk, lwp_with([opaque, next_lwp])) == "bound"
  expect walk.bind(lwp_with([opaque])) fails :wrong_kind("next")
  expect walk.bind(lwp_with([next_lwp, :field("next", 8, :pointer("node"))])) fails :wrong_kind(
    "next"
  )
}

test "the owner and the item have their own names, and only one of each may exist" {
  walk = thread_walk(true, [:owner("proc")])
  expect walk.bind(
    lwp_with([next_lwp], [Record { name: "proc", size: 0, members: [] }])
  ) fails :ambiguous_root("process", "proc")
  expect walk.bind(
    lwp_with([next_lwp], [Record { name: "thread", size: 0, members: [] }])
  ) fails :ambiguous_root("thread", "lwp")
  expect thread_walk().bind(Layout([])) fails :missing("threads")
}
