fn task_with(take members: List<Member>, pointer_width: PointerWidth = 64) -> Layout {
  time = Record { name: "time", size: 8, members: [:field("seconds", 0, :signed(32))] }
  Layout.new([Record { name: "task", size: 32, members }, time], pointer_width)
}

fn original() -> Layout {
  task_with([
    :field("pid", 0, :signed(32)),
    :anonymous(4, [:field("state", 0, :unsigned(16)), :field("twin", 2, :unsigned(8))]),
    :field("twin", 7, :unsigned(8)),
    :field("parent", 8, :pointer("task")),
    :field("times", 16, :array(:record("time"), 2)),
  ])
}

// The byte at each address from 1 to 64 is that address, so a reading shows where it came from.
fn read_numbered(probe: Probe, running: Layout) -> List<Reading> {
  bytes = List.filled_by(64, at => u8(at + 1))
  probe.bind(running).read(Memory { base: 1, bytes }, 1)
}

test "a probe follows fields that moved, and fields that changed width" {
  probe = Probe(original(), "task", [
    :required("pid"),
    :required("state"),
    :required("parent"),
    :required("parent->pid"),
    :optional("times[1].seconds"),
  ])

  running = task_with(
    [
      :field("state", 0, :unsigned(32)),
      :anonymous(4, [
        :field("parent", 0, :pointer("task")),
        :anonymous(4, [:field("pid", 1, :signed(8))]),
      ]),
      :field("times", 16, :array(:record("time"), 1)),
    ],
    32,
  )

  var bytes = List.filled(64, u8(0))
  bytes.store_le32(0, 0x1_0000)
  bytes.store_le32(4, 0x1020)
  bytes[9] = 42
  bytes[32 + 9] = 0xff
  readings = probe.bind(running).read(Memory { base: 0x1000, bytes }, 0x1000)
  expect readings == [:signed(42), :cannot_fit, :pointer(0x1020), :signed(-1), :absent]
}

fn refusal(probe: Probe, running: Layout) -> Text {
  _ = probe.bind(running) catch e { return "{e}" }
  "bound"
}

test "a missing field stops the binding only if it's required" {
  running = task_with([:field("state", 2, :unsigned(8))])
  lenient = Probe(original(), "task", [:optional("pid"), :optional("state")])
  expect read_numbered(lenient, running) == [:absent, :unsigned(3)]
  expect read_numbered(lenient, Layout([])) == [:absent, :absent]

  strict = Probe(original(), "task", [:required("state"), :required("pid")])
  expect refusal(strict, running) == "pid is required, but the running version doesn't have it"
  expect strict.bind(Layout([])) fails :missing("state")
}

test "being optional doesn't excuse an ambiguous field, or one of another kind" {
  probe = Probe(original(), "task", [each(Request.required("pid"), :optional("pid"))])
  twice = task_with([:field("pid", 0, :signed(32)), :anonymous(8, [:field("pid", 4, :signed(32))])])
  expect refusal(probe, twice)
    == "pid is ambiguous: it could be byte 0 as signed(32), or byte 12 as signed(32)"

  changed = task_with([:field("pid", 0, each(Type.float32, :opaque_pointer, :record("time")))])
  expect refusal(probe, changed) == "pid leads to or through a field of another kind"
}

test "a probe may have no paths" {
  expect read_numbered(Probe(original(), "task", []), original()).is_empty()
}

fn mistake(root: Str, path: Str) -> Text {
  _ = Probe(original(), root, [:optional(path)]) catch e { return "{e}" }
  "accepted"
}

// Otherwise a misspelled optional path would read as absent forever.
test mistake {
  "task", "parent->times[1].seconds" => "accepted"
  "tsak", "pid"                      => "the expected types have no record tsak"
  "task", "pdi"                      => "pdi isn't in the expected types"
  "task", "parent.pid"               => "parent.pid isn't in the expected types"
  "task", "times[2].seconds"         => "times[2].seconds isn't in the expected types"
  "task", "twin"                     => "twin has more than one meaning in the expected types"
  "task", "times[0]"                 => "times[0] is a record or an array, and not a number or a pointer"
  "task", "parent->"                 => "\"parent->\" stops being a field path at byte 8"
}
