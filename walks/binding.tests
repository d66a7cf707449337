// Where a walk's paths are found in the running version, and when it's absent or refused.
// heads.tests has the rules about which record a head has to be.
import ../layouts { Member, Record, Type }
import ../tests/lists {
  all_three, batch, both, children, expected_kernel, family, family_walk, holding, kernel,
  list_head, moved_children, moved_sibling, optional_family, rebuilt_with, record, ring_of_three,
  sibling, task_types, walked, words_at,
}

fn refusal(walk: Walk, running: Layout) -> Text {
  _ = walk.bind(running) catch e { return "{e}" }
  "bound"
}

test "a renamed link is missing, unless it has an alias" {
  renamed = rebuilt_with([:anonymous(8, [:field("peers", 8, list_head)]), moved_children])
  expect Walk(expected_kernel(), family).bind(renamed) fails :missing("sibling.next")
  expect walked(Walk(expected_kernel(), optional_family).bind(renamed), ring_of_three())
    == ([], :absent)

  walk =
    Walk(expected_kernel(), each(family, optional_family), [:field("task", "sibling", "peers")])
  expect walked(walk.bind(renamed), ring_of_three()) == (all_three, :complete)
  twice =
    rebuilt_with([:field("sibling", 16, list_head), :field("peers", 0, list_head), moved_children])
  expect walk.bind(twice) fails :ambiguous("sibling.next", _, _)
  expect refusal(walk, twice) == "sibling.next is ambiguous: it could be byte 24, or byte 8"
}

// The running task has a pointer to a family, which has the moved field.
fn with_family(stays: Member, moved: Str) -> Layout {
  holder = Record { name: "family", size: 32, members: [:field(moved, 16, list_head)] }
  rebuilt_with([:field("family", 0, :pointer("family")), stays], [holder])
}

test "a head can move behind a pointer, but a link can't" {
  walk = Walk(expected_kernel(), family, [:field("task", "children", "family->children")])
  bound = walk.bind(with_family(moved_sibling, "children"))
  expect walked(bound, ring_of_three([(0x1000, 0x1010)])) == (all_three, :complete)
  expect walked(bound, ring_of_three([(0x1000, 0)])) == ([], :null)

  moved = Walk(expected_kernel(), family, [:field("task", "sibling", "family->sibling")])
  expect moved.bind(with_family(moved_children, "sibling")) fails :wrong_kind("sibling")
}

test "a walk's path that could go through an opaque pointer is refused, even if it's optional" {
  (field, path) = each(("children", "children.next"), ("sibling", "sibling.next"))
  aliases: List<WalkAlias> = [:field("task", field, "family->{field}")]
  running = rebuilt_with([moved_sibling, moved_children, :field("family", 0, :opaque_pointer)])
  walk = Walk(expected_kernel(), each(family, optional_family), aliases)
  expect refusal(walk, running) == "{path} leads to or through a field of another kind"
}

test "ambiguous comes before an opaque pointer, and that before absent" {
  aliases: List<WalkAlias> = [
    :field("task", "sibling", "peers"),
    :field("task", "sibling", "family->sibling"),
  ]

  walk = family_walk(aliases, is_optional: true)
  opaque = Member.field("family", 0, :opaque_pointer)
  expect refusal(walk, task_types([children, sibling, :field("peers", 40, list_head), opaque]))
    == "sibling.next is ambiguous: it could be byte 24, or byte 40"
  expect walk.bind(task_types([children, opaque])) fails :wrong_kind("sibling.next")
  expect walked(walk.bind(task_types([children])), holding([])) == ([], :absent)
}

test "an alias can allow a new kind for next, but not for the link" {
  running = kernel([
    record("task", 64, [children, :field("sibling", 24, :pointer("bare"))]),
    record("bare", 8, []),
  ])

  alias = WalkAlias.field("task", "sibling.next", "sibling->next")
  expect family_walk().bind(running) fails :wrong_kind("sibling.next")
  expect family_walk([alias]).bind(running) fails :missing("sibling.next")
  expect family_walk([alias], is_optional: true).bind(running) fails :wrong_kind("sibling")
}

test "a missing path doesn't hide a later one's refusal from an optional walk" {
  changed = rebuilt_with([:field("sibling", 8, :pointer("list_head"))])
  expect Walk(expected_kernel(), family).bind(changed) fails :missing("children.next")
  expect Walk(expected_kernel(), optional_family).bind(changed) fails :wrong_kind("sibling.next")
}

test "a link of another record is ignored, wherever it is" {
  empty = Record { name: "empty", size: 0, members: [] }
  running = rebuilt_with(
    [:field("sibling", each(0, 16), :record("empty")), moved_sibling, moved_children],
    [empty],
  )
  expect walked(Walk(expected_kernel(), family).bind(running), ring_of_three())
    == (all_three, :complete)
}

test "a link is ambiguous if it's in two places, even if next is only in one" {
  bare = Type.record("bare")
  running = rebuilt_with(
    [
      :field("sibling", 0, :record("empty")),
      :field("sibling", 8, bare),
      :field("sibling", 16, bare),
      :field("children", 24, bare),
      :field("after", 32, :pointer("bare")),
    ],
    [Record { name: "empty", size: 0, members: [] }, Record { name: "bare", size: 8, members: [] }],
  )

  walk = Walk(expected_kernel(), family, [
    :field("task", "children.next", "after"),
    :field("task", "sibling.next", "after"),
  ])
  expect refusal(walk, running) == "sibling is ambiguous: it could be byte 8, or byte 16"
}

const wrapped_sibling = Member.field("sibling", 24, :record("wrap"))
const in_node = WalkAlias.field("task", "sibling", "sibling.node")

test "a link can move into a record of its own name" {
  running = task_types([children, wrapped_sibling])
  pointers: List<(Int, u64)> = [(0x1008, 0x1060), (0x1060, 0x10a0), (0x10a0, 0x1008)]
  expect walked(family_walk([in_node]).bind(running), holding(pointers)) == (both, :complete)
}

test "the link and the head can both move while the pointers shrink" {
  (pointer, wrap) = (Type.pointer("list_head"), Type.record("wrap"))
  records = [
    record("list_head", 8, [:field("next", 0, pointer), :field("prev", 4, pointer)]),
    record("wrap", 12, [:field("node", 4, list_head)]),
    record("task", 64, [:field("children", 8, wrap), :field("sibling", 24, wrap)]),
  ]

  walk = family_walk([in_node, :field("task", "children", "children.node")])
  bound = walk.bind(Layout(records, 32))
  image = holding([(0x100c, 0x105c), (0x105c, 0x109c), (0x109c, 0x100c)])
  expect walked(bound, image) == (both, :complete)

  var walker = bound.start(0x1000)
  expect batch(edit walker, image, 1) == ([0x1040], :limited)
  expect batch(edit walker, image, 1) == ([0x1080], :complete)
}

test "two links of the right record are still ambiguous" {
  walk = family_walk([in_node, :field("task", "sibling", "peers")])
  running = task_types([children, wrapped_sibling, :field("peers", 48, list_head)])
  expect walk.bind(running) fails :ambiguous("sibling.next", _, _)
}

test "a link's record only settles it once first and next are found, and point to one record" {
  walk = family_walk([in_node, :field("task", "children.next", "eldest")], is_optional: true)
  eldest = Member.field("eldest", 0, each(Type.pointer("task"), :opaque_pointer))
  expect walk.bind(task_types([wrapped_sibling])) fails :ambiguous("sibling", _, _)
  expect walk.bind(task_types([eldest, wrapped_sibling])) fails :ambiguous("sibling", _, _)

  // Now only the head is missing.
  running = task_types([:field("eldest", 0, :pointer("list_head")), wrapped_sibling])
  expect walked(walk.bind(running), holding([])) == ([], :absent)
}

fn thread_walk(is_optional: Bool = false, aliases: [WalkAlias] = []) -> Walk {
  records: List<Record> = [
    Record { name: "process", size: 4, members: [:field("threads", 0, :pointer("thread"))] },
    Record { name: "thread", size: 4, members: [:field("next", 0, :pointer("thread"))] },
  ]

  request = WalkRequest {
    owner: "process",
    item: "thread",
    first: "threads",
    next: "next",
    is_optional,
  }

  Walk(Layout(records, 32), request, aliases + [:item("lwp")])
}

fn lwp_with(take members: List<Member>, others: [Record] = []) -> Layout {
  records: List<Record> = [
    Record { name: "process", size: 8, members: [:field("threads", 0, :pointer("lwp"))] },
    Record { name: "lwp", size: 16, members },
    Record { name: "node", size: 8, members: [:field("next", 0, :pointer("node"))] },
  ]

  Layout(records + others)
}

const next_lwp = Member.field("next", 8, :pointer("lwp"))

test "a plain list is followed at the running version's width" {
  image = words_at(0x1_0000_0000, [0x1_0000_0020, 0, 0, 0, 0, 0x1_0000_0010])
  expect walked(thread_walk().bind(lwp_with([next_lwp])), image)
    == ([0x1_0000_0020, 0x1_0000_0010], :complete)
}

test "a list that changed its style is refused, even if it's optional" {
  walk = thread_walk(each(false, true), [:field("thread", "next", "node.next")])
  expect walk.bind(lwp_with([:field("node", 8, :record("node"))])) fails :wrong_kind("next")
}

test "next has to point to just one record" {
  walk = thread_walk(true)
  opaque = Member.field("next", 8, :opaque_pointer)
  expect refusal(walk, lwp_with([opaque, next_lwp])) == "bound"
  expect walk.bind(lwp_with([opaque])) fails :wrong_kind("next")
  expect walk.bind(lwp_with([next_lwp, :field("next", 8, :pointer("node"))])) fails :wrong_kind(
    "next"
  )
}

test "the owner and the item have their own names, and only one of each may exist" {
  walk = thread_walk(true, [:owner("proc")])
  expect walk.bind(
    lwp_with([next_lwp], [Record { name: "proc", size: 0, members: [] }])
  ) fails :ambiguous_root("process", "proc")
  expect walk.bind(
    lwp_with([next_lwp], [Record { name: "thread", size: 0, members: [] }])
  ) fails :ambiguous_root("thread", "lwp")
  expect thread_walk().bind(Layout([])) fails :missing("threads")
}
