// Reading many records allocates its buffers, and nothing for each record.
import sim

import ../probes { Binding, Layout, Member, Memory, Probe, Record }

// The paths take each way through the readers, including the one for a field that spans nine bytes.
fn task_binding() -> Binding {
  members: List<Member> = [
    :field("next", 0, :pointer("task")),
    :field("load", 8, :float64),
    :bit_field("ticks", 68, :signed(64)),
  ]

  expected =
    Layout([Record { name: "task", size: 24, members: members + [:field("gone", 0, :float32)] }])
  probe = Probe(expected, "task", [
    :required("load"),
    :required("ticks"),
    :required("next->next->load"),
    :optional("gone"),
  ])

  probe.bind(Layout([Record { name: "task", size: 24, members }]))
}

// The first word points to itself, the second is null, and the third is wild.
const bytes: List<u8> = concat([u64(8).le_bytes(), u64(0).le_bytes(), u64(999).le_bytes()])

fn addresses(count: Size) -> List<u64> { List.filled_by(count, at => u64(8 * (at % 5))) }

fn allocated_by_read_each(count: Size) -> Int {
  (binding, roots) = (task_binding(), addresses(count))
  var seen = 0
  allocated = sim.bytes_allocated(() => {
    binding.read_each(Memory { base: 8, bytes }, roots, (_, readings) => { seen += readings.size })
  })

  expect seen == 4 * count
  allocated
}

// Records are read in blocks of 32, and then one at a time.
test "read_each allocates no more for more records" {
  expect allocated_by_read_each(31) == allocated_by_read_each(1)
  expect allocated_by_read_each(each(63, 64, 3231)) == allocated_by_read_each(33)
}

fn allocated_by_fold(count: Size) -> Int {
  (binding, roots) = (task_binding(), addresses(count))
  sim.bytes_allocated(() => {
    seen = binding.fold(
      Memory { base: 8, bytes },
      roots,
      0,
      (edit total, _, readings) => { total += readings.size },
      (edit total, take later) => { total += later },
    )

    if seen != 4 * count { panic("a record was skipped") }
  })
}

// Each run has its own buffers. There's one run for up to 256 records, and never more than 128.
test "fold allocates no more for longer runs" {
  expect allocated_by_fold(255) == allocated_by_fold(33)
  expect allocated_by_fold(128 * 1024 - 1) == allocated_by_fold(128 * 256)
}
