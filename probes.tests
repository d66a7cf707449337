fn task_with(take members: List<Member>, pointer_width: PointerWidth = 64) -> Layout {
  time = Record { name: "time", size: 8, members: [:field("seconds", 0, :signed(32))] }
  Layout.new([Record { name: "task", size: 32, members }, time], pointer_width)
}

fn original() -> Layout {
  task_with([
    :field("pid", 0, :signed(32)),
    :anonymous(4, [:field("state", 0, :unsigned(16)), :field("twin", 2, :unsigned(8))]),
    :field("twin", 7, :unsigned(8)),
    :field("parent", 8, :pointer("task")),
    :field("times", 16, :array(:record("time"), 2)),
  ])
}

// The byte at each address from 1 to 64 is that address, so a reading shows where it came from.
fn read_numbered(probe: Probe, running: Layout) -> List<Reading> {
  bytes = List.filled_by(64, at => u8(at + 1))
  probe.bind(running).read(Memory { base: 1, bytes }, 1)
}

test "a probe follows fields that moved, and fields that changed width" {
  probe = Probe(original(), "task", [
    :required("pid"),
    :required("state"),
    :required("parent"),
    :required("parent->pid"),
    :optional("times[1].seconds"),
  ])

  running = task_with(
    [
      :field("state", 0, :unsigned(32)),
      :anonymous(4, [
        :field("parent", 0, :pointer("task")),
        :anonymous(4, [:field("pid", 1, :signed(8))]),
      ]),
      :field("times", 16, :array(:record("time"), 1)),
    ],
    32,
  )

  var bytes = List.filled(64, u8(0))
  bytes.store_le32(0, 0x1_0000)
  bytes.store_le32(4, 0x1020)
  bytes[9] = 42
  bytes[32 + 9] = 0xff
  readings = probe.bind(running).read(Memory { base: 0x1000, bytes }, 0x1000)
  expect readings == [:signed(42), :cannot_fit, :pointer(0x1020), :signed(-1), :absent]
}

fn refusal(probe: Probe, running: Layout) -> Text {
  _ = probe.bind(running) catch e { return "{e}" }
  "bound"
}

test "a missing field stops the binding only if it's required" {
  running = task_with([:field("state", 2, :unsigned(8))])
  lenient = Probe(original(), "task", [:optional("pid"), :optional("state")])
  expect read_numbered(lenient, running) == [:absent, :unsigned(3)]
  expect read_numbered(lenient, Layout([])) == [:absent, :absent]

  strict = Probe(original(), "task", [:required("state"), :required("pid")])
  expect refusal(strict, running) == "pid is required, but the running version doesn't have it"
  expect strict.bind(Layout([])) fails :missing("state")
}

test "being optional doesn't excuse an ambiguous field, or one of another kind" {
  probe = Probe(original(), "task", [each(Request.required("pid"), :optional("pid"))])
  twice = task_with([:field("pid", 0, :signed(32)), :anonymous(8, [:field("pid", 4, :signed(32))])])
  expect refusal(probe, twice)
    == "pid is ambiguous: it could be byte 0 as signed(32), or byte 12 as signed(32)"

  changed = task_with([:field("pid", 0, each(Type.float32, :opaque_pointer, :record("time")))])
  expect refusal(probe, changed) == "pid leads to or through a field of another kind"
}

test "a probe may have no paths" {
  expect read_numbered(Probe(original(), "task", []), original()).is_empty()
}

fn mistake(root: Str, path: Str) -> Text {
  _ = Probe(original(), root, [:optional(path)]) catch e { return "{e}" }
  "accepted"
}

// Otherwise a misspelled optional path would read as absent forever.
test mistake {
  "task", "parent->times[1].seconds" => "accepted"
  "tsak", "pid"                      => "the expected types have no record tsak"
  "task", "pdi"                      => "pdi isn't in the expected types"
  "task", "parent.pid"               => "parent.pid isn't in the expected types"
  "task", "times[2].seconds"         => "times[2].seconds isn't in the expected types"
  "task", "twin"                     => "twin has more than one meaning in the expected types"
  "task", "times[0]"                 => "times[0] is a record or an array, and not a number or a pointer"
  "task", "parent->"                 => "\"parent->\" stops being a field path at byte 8"
}

test "two expected pointers in one place are one field, whatever they point to" {
  twins = task_with([:field("key", 0, :pointer("task")), :field("key", 0, :opaque_pointer)])
  probe = Probe(twins, "task", [:required("key")], [:field("task", "key", "cookie")])
  expect read_numbered(probe, twins) == [:pointer(0x0807_0605_0403_0201)]

  apart = task_with([:field("key", 0, :pointer("task")), :field("key", 8, :opaque_pointer)])
  expect Probe(apart, "task", [:required("key")]) fails :ambiguous_path("key")
}

fn probe_for(path: Str, aliases: [Alias]) -> Probe {
  Probe(original(), "task", [:optional(path)], aliases)
}

fn location_of(probe: Probe, running: Layout) -> (List<Size>, Size) {
  [group] = probe.bind(running).groups else panic("the path wasn't found")
  (group.pointers, group.loads[0].offset)
}

test "an alias applies wherever a path passes through its record" {
  aliases: List<Alias> = [:field("task", "parent", "owner"), :field("task", "pid", "id")]
  running = task_with([:field("owner", 16, :pointer("task")), :field("id", 3, :signed(8))])
  expect location_of(probe_for("parent->parent->pid", aliases), running) == ([16, 16], 3)
}

test "an alias can follow a field into a named record, behind a pointer, or out of a record" {
  running = task_with([
    :field("born", 2, :signed(16)),
    :field("clock", 8, :record("time")),
    :field("timer", 24, :pointer("time")),
  ])

  inside = probe_for("pid", [:field("task", "pid", "clock.seconds")])
  behind = probe_for("pid", [:field("task", "pid", "timer->seconds")])
  outside = probe_for("times[0].seconds", [:field("task", "times[0].seconds", "born")])
  expect location_of(inside, running) == ([], 8)
  expect location_of(behind, running) == ([24], 0)
  expect location_of(outside, running) == ([], 2)
}

test "a missing field is just missing, whichever of the kinds that its aliases allow leads to it" {
  expected = task_with([:field("start", 0, :record("time"))])
  aliases: List<Alias> = [:field("task", "start.seconds", "start->seconds")]
  start = each(Type.record("time"), :pointer("time"))
  running = Layout([
    Record { name: "task", size: 8, members: [:field("start", 0, start)] },
    Record { name: "time", size: 8, members: [] },
  ])

  lenient = Probe(expected, "task", [:optional("start.seconds")], aliases)
  strict = Probe(expected, "task", [:required("start.seconds")], aliases)
  expect read_numbered(lenient, running) == [:absent]
  expect strict.bind(running) fails :missing("start.seconds")

  // No alias allows an array, and the field may still be in there.
  changed = task_with([:field("start", 0, :array(:record("time"), 1))])
  expect lenient.bind(changed) fails :wrong_kind("start.seconds")
}

test "a path with more than 2^200 spellings is found to be missing at once" {
  aliases: List<Alias> = [
    :field("task", "parent", "owner"),
    :field("task", "parent->parent", "parent"),
    :field("task", "pid", "parent.pid"),
    :field("task", "pid", "parent->pid"),
  ]

  running = task_with([:field("parent", 0, :pointer("task")), :field("owner", 8, :pointer("task"))])
  expect probe_for("parent->".repeat(200) + "pid", aliases).bind(running).absent_slots == [0]
}

test "an alias doesn't apply to another record's field, or to another alias" {
  expected = task_with([:field("seconds", 0, :signed(32)), :field("ticks", 4, :signed(32))])
  probe = Probe(
    expected,
    "task",
    [:optional("seconds")],
    [
      :field("time", "seconds", "age"),
      :field("task", "seconds", "ticks"),
      :field("task", "ticks", "age"),
    ],
  )

  expect read_numbered(probe, task_with([:field("age", 0, :signed(8))])) == [:absent]
}

test "an alias doesn't apply to a record that only the start of a path could mean" {
  time = Record { name: "time", size: 4, members: [:field("seconds", 0, :signed(8))] }

  // There are two clocks, and only the timer's start has seconds.
  expected = Layout([
    Record {
      name: "task",
      size: 8,
      members: [:field("clock", 0, :record("timer")), :field("clock", 4, :record("counter"))],
    },
    Record { name: "timer", size: 4, members: [:field("start", 0, :record("time"))] },
    Record { name: "counter", size: 4, members: [:field("start", 0, :signed(8))] },
    time,
  ])

  running = Layout([
    Record { name: "task", size: 4, members: [:field("clock", 0, :record("timer"))] },
    Record { name: "timer", size: 4, members: [:field("end", 0, :record("time"))] },
    time,
  ])

  requests: List<Request> = [:optional("clock.start.seconds")]
  counters = Probe(expected, "task", requests, [:field("counter", "start", "end")])
  timers = Probe(expected, "task", requests, [:field("timer", "start", "end")])
  expect read_numbered(counters, running) == [:absent]
  expect read_numbered(timers, running) == [:signed(1)]
}

test "a name and its alias can both exist, but only in the same place" {
  probe = probe_for("pid", [:field("task", "pid", "id")])
  together = task_with([:field("pid", 4, :signed(8)), :field("id", 4, :signed(8))])
  apart = task_with([:field("pid", 4, :signed(8)), :field("id", 5, :signed(8))])
  expect read_numbered(probe, together) == [:signed(5)]
  expect probe.bind(apart) fails :ambiguous("pid", _, _)
}

test "the root record can be renamed, but only one of its names may exist" {
  probe = probe_for("pid", [:root("thread"), :root("thread"), :root("task")])
  thread = Record { name: "thread", size: 8, members: [:field("pid", 6, :signed(8))] }
  task = Record { name: "task", size: 8, members: [] }
  expect read_numbered(probe, Layout([thread])) == [:signed(7)]
  expect read_numbered(probe, Layout([task])) == [:absent]
  expect refusal(probe, Layout([thread, task]))
    == "the root record is ambiguous: it could be task, or thread"
}

test "a misspelled alias is a mistake in the probe" {
  expect probe_for("pid", [:field("tsak", "pid", "id")]) fails :unknown_record("tsak")
  expect probe_for("pid", [:field("task", "pdi", "id")]) fails :unknown_path("pdi")
  expect probe_for("pid", [:field("task", "pid", "id.")]) fails :bad_syntax(_)
}

const pid = Member.field("pid", 16, :signed(32))
const real_parent = Member.field("real_parent", 8, :pointer("task"))

fn parent_probe(request: Request) -> Probe {
  expected = task_with([:field("parent", 0, :pointer("task")), pid])
  Probe(expected, "task", [request], [:field("task", "parent", "real_parent")])
}

fn read_parents(probe: Probe, running: Layout) -> List<Reading> {
  var bytes = List.filled(256, u8(0))
  bytes.store_le64(0, 0x1040)
  bytes.store_le64(8, 0x1080)
  bytes.store_le32(0x50, 7)
  bytes.store_le32(0x90, 9)
  probe.bind(running).read(Memory { base: 0x1000, bytes }, 0x1000)
}

test "a path that could go through an opaque pointer is refused, even if an alias finds a field" {
  probe = parent_probe(each(Request.required("parent->pid"), :optional("parent->pid")))
  opaque = Member.field("parent", 0, :opaque_pointer)
  typed = Member.field("parent", 0, :pointer("task"))
  expect probe.bind(task_with([opaque, real_parent, pid])) fails :wrong_kind("parent->pid")
  expect probe.bind(task_with([opaque, typed, pid])) fails :wrong_kind("parent->pid")
  expect probe.bind(task_with([typed, real_parent, pid])) fails :ambiguous("parent->pid", _, _)
  expect probe.bind(task_with([opaque, typed, real_parent, pid])) fails :ambiguous(_, _, _)
}

test "only an opaque pointer that would be followed in the running version stops a path" {
  probe = parent_probe(:required("parent->pid"))
  integer = Member.field("parent", 0, :signed(64))
  expect read_parents(probe, task_with([real_parent, pid])) == [:signed(9)]
  expect read_parents(probe, task_with([integer, real_parent, pid])) == [:signed(9)]

  opaque = Member.field("parent", 0, :opaque_pointer)
  expect read_parents(parent_probe(:required("parent")), task_with([opaque, pid]))
    == [:pointer(0x1040)]

  typed = Member.field("parent", 0, :pointer("task"))
  from_union = Probe(task_with([opaque, typed, pid]), "task", [:required("parent->pid")])
  expect read_parents(from_union, task_with([typed, pid])) == [:signed(7)]
}
