import ./layouts { Member, Record }
import ./paths
import ./routes { Outcome, Route }

// The path is required, and has no aliases.
fn search(layout: Layout, path: Str, kind: Kind = :integer) -> Outcome<Location> {
  route = Route(layout, "task", path, paths.parse(path), [])
  candidates = route.search(layout, "task")
  route.outcome(layout, "task", candidates, candidates.locations(layout, kind), is_optional: false)
}

fn task_with(take members: List<Member>) -> Layout {
  Layout.new([
    Record { name: "task", size: 128, members },
    Record {
      name: "time",
      size: 16,
      members: [:field("seconds", 0, :signed(64)), :field("nanos", 8, :unsigned(32))],
    },
    Record { name: "clock", size: 8, members: [:field("nanos", 0, :unsigned(32))] },
  ])
}

fn found(layout: Layout, path: Str) -> Text {
  :found(location) = search(layout, path) else return "not found"
  "{location}"
}

test "offsets add up through records and arrays, and start again after a pointer" {
  layout = task_with([
    :field("parent", 8, :pointer("task")),
    :anonymous(16, [:field("times", 8, :array(:record("time"), 3))]),
    :bit_field("frozen", 803, :unsigned(1)),
  ])

  expect found(layout, "times[2].nanos") == "byte 64 as unsigned(32)"
  expect found(layout, "parent->parent->frozen")
    == "byte 8 -> byte 8 -> byte 100 bit 3 as unsigned(1)"
  expect search(layout, each("pid", "times[3].nanos", "parent->pid", "nanos")) is :missing
}

test "each step has to meet the right kind" {
  layout = task_with([
    :field("pid", 0, :signed(32)),
    :field("load", 4, :float32),
    :field("start", 8, :record("time")),
    :field("end", 24, :pointer("time")),
    :field("private", 32, :opaque_pointer),
  ])

  path =
    each("load", "start", "end", "pid.nanos", "pid[0]", "start->nanos", "end.nanos", "private->a")
  expect search(layout, path) is :wrong_kind
  expect search(layout, "load", :float) is :found(_)
    and search(layout, "end", :pointer) is :found(_)
}

test "candidates that would be read differently are ambiguous" {
  other = each(
    Member.field("pid", 4, :signed(32)),
    :bit_field("pid", 1, :signed(32)),
    :field("pid", 0, :signed(64)),
    :field("pid", 0, :unsigned(32)),
  )

  layout = task_with([:field("pid", 0, :signed(32)), :anonymous(0, [other])])
  expect search(layout, "pid") is :ambiguous(_, _)
}

test "the same offset behind two different pointers is ambiguous" {
  layout = task_with([:field("t", 0, :pointer("time")), :field("t", 8, :pointer("time"))])
  expect search(layout, "t->seconds") is :ambiguous(_, _)
}

test "a name can be repeated if the whole path still has one meaning" {
  layout = task_with([
    :field("t", 0, :record("time")),
    :anonymous(8, [:field("t", 0, :record("clock")), :field("pid", 8, :float32)]),
    :field("pid", 20, :signed(32)),
  ])

  expect found(layout, "t.seconds") == "byte 0 as signed(64)"  // Only one t has seconds.
  expect found(layout, "t.nanos") == "byte 8 as unsigned(32)"  // Both lead to the same bytes.
  expect found(layout, "pid") == "byte 20 as signed(32)"       // The other pid isn't an integer.
}

test "a path with 2^200 candidates is refused at once" {
  layout = task_with([
    :field("next", 0, :pointer("task")),
    :field("next", 8, :pointer("task")),
    :field("pid", 16, :signed(32)),
  ])

  expect search(layout, "next->".repeat(200) + "pid") is :ambiguous(_, _)
}
