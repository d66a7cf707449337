import ./layouts { Member, Record, Type }
import ./tests/lists {
  all_three, expected_kernel, family, list_head, moved_children, moved_sibling, optional_family,
  rebuilt_kernel, rebuilt_with, ring_of_three, walked, words_at,
}

fn refusal(walk: Walk, running: Layout) -> Text {
  _ = walk.bind(running) catch e { return "{e}" }
  "bound"
}

test "a renamed link is missing, unless it has an alias" {
  renamed = rebuilt_with([:anonymous(8, [:field("peers", 8, list_head)]), moved_children])
  expect Walk(expected_kernel(), family).bind(renamed) fails :missing("sibling.next")
  expect walked(Walk(expected_kernel(), optional_family).bind(renamed), ring_of_three())
    == ([], :absent)

  walk =
    Walk(expected_kernel(), each(family, optional_family), [:field("task", "sibling", "peers")])
  expect walked(walk.bind(renamed), ring_of_three()) == (all_three, :complete)
  both =
    rebuilt_with([:field("sibling", 16, list_head), :field("peers", 0, list_head), moved_children])
  expect walk.bind(both) fails :ambiguous("sibling.next", _, _)
  expect refusal(walk, both) == "sibling.next is ambiguous: it could be byte 24, or byte 8"
}

// The running task has a pointer to a family, which has the moved field.
fn with_family(stays: Member, moved: Str) -> Layout {
  holder = Record { name: "family", size: 32, members: [:field(moved, 16, list_head)] }
  rebuilt_with([:field("family", 0, :pointer("family")), stays], [holder])
}

test "a head can move behind a pointer, but a link can't" {
  walk = Walk(expected_kernel(), family, [:field("task", "children", "family->children")])
  bound = walk.bind(with_family(moved_sibling, "children"))
  expect walked(bound, ring_of_three([(0x1000, 0x1010)])) == (all_three, :complete)
  expect walked(bound, ring_of_three([(0x1000, 0)])) == ([], :null)

  moved = Walk(expected_kernel(), family, [:field("task", "sibling", "family->sibling")])
  expect moved.bind(with_family(moved_children, "sibling")) fails :wrong_kind("sibling")
}

test "a walk's path that could go through an opaque pointer is refused, even if it's optional" {
  (field, path) = each(("children", "children.next"), ("sibling", "sibling.next"))
  aliases: List<WalkAlias> = [:field("task", field, "family->{field}")]
  running = rebuilt_with([moved_sibling, moved_children, :field("family", 0, :opaque_pointer)])
  walk = Walk(expected_kernel(), each(family, optional_family), aliases)
  expect refusal(walk, running) == "{path} leads to or through a field of another kind"
}

test "a walk whose expected types don't agree is a mistake" {
  types = expected_kernel()
  expect Walk(types, WalkRequest { ..family, link: none }) fails :wrong_kind(
    :first,
    "children.next",
  )
  expect Walk(types, WalkRequest { ..family, next: "pid" }) fails :wrong_kind(:next, "pid")
  expect Walk(types, WalkRequest { ..family, link: "pid" }) fails :wrong_kind(:link, "pid")
  expect Walk(types, WalkRequest { ..family, head: "children.next" }) fails :wrong_kind(
    :head,
    "children.next",
  )
  expect "{BadWalk.wrong_kind(:link, "pid")}"
    == "pid can't be the walk's link, which is a nested record that isn't behind a pointer"
}

test "a misspelled record, path or alias is a mistake, even in an optional walk" {
  types = expected_kernel()
  expect Walk(types, WalkRequest { ..optional_family, item: "tsak" }) fails :bad_path(
    :unknown_record("tsak")
  )
  expect Walk(types, WalkRequest { ..optional_family, head: "kids" }) fails :bad_path(
    :unknown_path("kids")
  )
  expect Walk(types, WalkRequest { ..optional_family, link: "" }) fails :bad_path(:bad_syntax(_))
  expect Walk(types, optional_family, [:field("task", "sibing", "peers")]) fails :bad_path(
    :unknown_path("sibing")
  )
}

test "a missing path doesn't hide a later one's refusal from an optional walk" {
  changed = rebuilt_with([:field("sibling", 8, :pointer("list_head"))])
  expect Walk(expected_kernel(), family).bind(changed) fails :missing("children.next")
  expect Walk(expected_kernel(), optional_family).bind(changed) fails :wrong_kind("sibling.next")
}

test "a link of another record is ignored, wherever it is" {
  empty = Record { name: "empty", size: 0, members: [] }
  running = rebuilt_with(
    [:field("sibling", each(0, 16), :record("empty")), moved_sibling, moved_children],
    [empty],
  )
  expect walked(Walk(expected_kernel(), family).bind(running), ring_of_three())
    == (all_three, :complete)
}

test "a link is ambiguous if it's in two places, even if next is only in one" {
  bare = Type.record("bare")
  running = rebuilt_with(
    [
      :field("sibling", 0, :record("empty")),
      :field("sibling", 8, bare),
      :field("sibling", 16, bare),
      :field("children", 24, bare),
      :field("after", 32, :pointer("bare")),
    ],
    [Record { name: "empty", size: 0, members: [] }, Record { name: "bare", size: 8, members: [] }],
  )

  walk = Walk(expected_kernel(), family, [
    :field("task", "children.next", "after"),
    :field("task", "sibling.next", "after"),
  ])
  expect refusal(walk, running) == "sibling is ambiguous: it could be byte 8, or byte 16"
}

fn thread_walk(is_optional: Bool = false, aliases: [WalkAlias] = []) -> Walk {
  records: List<Record> = [
    Record { name: "process", size: 4, members: [:field("threads", 0, :pointer("thread"))] },
    Record { name: "thread", size: 4, members: [:field("next", 0, :pointer("thread"))] },
  ]

  request = WalkRequest {
    owner: "process",
    item: "thread",
    first: "threads",
    next: "next",
    is_optional,
  }

  Walk(Layout(records, 32), request, aliases + [:item("lwp")])
}

fn lwp_with(take members: List<Member>, others: [Record] = []) -> Layout {
  records: List<Record> = [
    Record { name: "process", size: 8, members: [:field("threads", 0, :pointer("lwp"))] },
    Record { name: "lwp", size: 16, members },
    Record { name: "node", size: 8, members: [:field("next", 0, :pointer("node"))] },
  ]

  Layout(records + others)
}

const next_lwp = Member.field("next", 8, :pointer("lwp"))

test "a plain list is followed at the running version's width" {
  image = words_at(0x1_0000_0000, [0x1_0000_0020, 0, 0, 0, 0, 0x1_0000_0010])
  expect walked(thread_walk().bind(lwp_with([next_lwp])), image)
    == ([0x1_0000_0020, 0x1_0000_0010], :complete)
}

test "a list that changed its style is refused, even if it's optional" {
  walk = thread_walk(each(false, true), [:field("thread", "next", "node.next")])
  expect walk.bind(lwp_with([:field("node", 8, :record("node"))])) fails :wrong_kind("next")
}

test "next has to point to just one record" {
  walk = thread_walk(true)
  opaque = Member.field("next", 8, :opaque_pointer)
  expect refusal(walk, lwp_with([opaque, next_lwp])) == "bound"
  expect walk.bind(lwp_with([opaque])) fails :wrong_kind("next")
  expect walk.bind(lwp_with([next_lwp, :field("next", 8, :pointer("node"))])) fails :wrong_kind(
    "next"
  )
}

test "the owner and the item have their own names, and only one of each may exist" {
  walk = thread_walk(true, [:owner("proc")])
  expect walk.bind(
    lwp_with([next_lwp], [Record { name: "proc", size: 0, members: [] }])
  ) fails :ambiguous_root("process", "proc")
  expect walk.bind(
    lwp_with([next_lwp], [Record { name: "thread", size: 0, members: [] }])
  ) fails :ambiguous_root("thread", "lwp")
  expect thread_walk().bind(Layout([])) fails :missing("threads")
}
