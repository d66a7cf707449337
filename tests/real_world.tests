// Inputs that the model's random cases don't give: a real compiler's record, and extreme sizes.
import codec

import ../probes { BadLayout, Layout, Member, Memory, Probe, Reading, Record, Request, Type }

fn read_all(layout: Layout, paths: [Str], bytes: [u8]) -> List<Reading> {
  probe = Probe(layout, "task", paths.map(path => Request.required(path)))
  binding = probe.bind(layout)
  memory = Memory { base: 0x1000, bytes }
  readings = binding.read(memory, 0x1000)

  // There are enough of these to be read in a block.
  binding.read_each(memory, List.filled(33, u64(0x1000)), (_, row) => { expect row == readings })
  readings
}

// GCC laid this out for x86-64, and the offsets are from its debug information:
//
//   struct task {
//     char tag;
//     struct { unsigned frozen:1; int nice:6; unsigned long long ticks:41; };
//     union { float load; unsigned raw; };
//     struct __attribute__((packed)) { unsigned char flags:3; long long offset:64; };
//     short grid[2][3];
//     double share;
//   };
test "a record that a C program filled in reads back as the values that it assigned" {
  members: List<Member> = [
    :field("tag", 0, :signed(8)),
    :anonymous(8, [
      :bit_field("frozen", 0, :unsigned(1)),
      :bit_field("nice", 1, :signed(6)),
      :bit_field("ticks", 7, :unsigned(41)),
    ]),
    :anonymous(16, [:field("load", 0, :float32), :field("raw", 0, :unsigned(32))]),
    :anonymous(20, [:bit_field("flags", 0, :unsigned(3)), :bit_field("offset", 3, :signed(64))]),
    :field("grid", 30, :array(:array(:signed(16), 3), 2)),
    :field("share", 48, :float64),
  ]

  bytes = try codec.from_hex(
    "fbaaaaaaaaaaaaaad90300000080aaaa0000403f5df7b3105c78ef76"
      + "afaaaaaaaaaaaaaaaaaaaaaad4feaaaaaaaaaaaa9a9999999999b93f"
  )

  layout = Layout([Record { name: "task", size: 56, members }])
  paths = ["tag", "frozen", "nice", "ticks", "load", "flags", "offset", "grid[1][2]", "share"]
  expect read_all(layout, paths, bytes) == [
    :signed(-5),
    :unsigned(1),
    :signed(-20),
    :unsigned(0x100_0000_0007),
    :float(0.75),
    :unsigned(5),
    :signed(-1_234_567_890_123_456_789),
    :signed(-300),
    :float(0.1),
  ]
}

test "a field at the end of the largest possible record can be bound" {
  size = 1 << 56
  members: List<Member> = [:field("bytes", 0, :array(:unsigned(8), size))]
  layout = Layout([Record { name: "task", size, members }])
  expect read_all(layout, ["bytes[0]", "bytes[{size - 1}]"], [9]) == [:unsigned(9), :unreadable]
}

test "anonymous records can be nested 100,000 deep" {
  depth = 100_000
  var member = Member.field("pid", 0, :unsigned(8))
  for _ in 0..depth { member = :anonymous(1, [member]) }
  layout = Layout([Record { name: "task", size: depth + 1, members: [member] }])
  expect read_all(layout, ["pid"], List.filled(depth, u8(0)) + [7]) == [:unsigned(7)]
}

fn with_dimensions(count: Int) -> Layout {
  var type = Type.unsigned(8)
  for _ in 0..count { type = :array(type, 1) }
  Layout([Record { name: "task", size: 1, members: [:field("grid", 0, type)] }])
}

test "an array with too many dimensions for the stack is refused" {
  expect with_dimensions(each(257, 1_000_000, 3_000_000)) fails BadLayout {
    record: "task",
    field: "grid",
    flaw: :too_many_dimensions,
  }
}

test "an array with 256 dimensions can be read" {
  path = "grid" + "[0]".repeat(256)
  expect read_all(with_dimensions(256), [path], [7]) == [:unsigned(7)]
}

test "a path can go around a cycle of pointers 1,000 times" {
  members: List<Member> = [:field("next", 0, :pointer("task")), :field("id", 8, :unsigned(8))]
  layout = Layout([Record { name: "task", size: 16, members }])
  bytes = concat([u64(0x1009).le_bytes(), [1], u64(0x1000).le_bytes(), [2]])
  paths = ["next->".repeat(1000) + "id", "next->".repeat(1001) + "id"]
  expect read_all(layout, paths.map(path => path[..]), bytes) == [:unsigned(1), :unsigned(2)]
}

test "each of a record's 5,000 fields can be bound" {
  count = 5000
  members = List.filled_by(count, n => Member.field("field{n}", n, :unsigned(8)))
  layout = Layout([Record { name: "task", size: count, members }])
  paths = List.filled_by(count, n => "field{n}")
  bytes = List.filled_by(count, n => u8(n % 251))
  expect read_all(layout, paths.map(path => path[..]), bytes)
    == bytes.map(byte => Reading.unsigned(byte))
}
