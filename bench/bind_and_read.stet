// Times binding to a description as large as a kernel's, and then read_into with that binding.
import ../probes { Binding, Layout, Member, Memory, Probe, Reading, Record, Request, Type }

const record_count = 20_000
const field_count = 32
const task_size = 272
const reads = 4_000_000
const base: u64 = 0x1000_0000

const integers: List<Type> = [:signed(32), :unsigned(64), :unsigned(16), :signed(64), :unsigned(5)]

// From one version to the next, each field moves, changes type and sinks into an anonymous record.
fn describe(version: Size) -> List<Record> {
  var members: List<Member> = [:field("parent", 0, :pointer("record0"))]
  for n in 0..field_count {
    offset = 8 + 8 * ((n + 7 * version) % field_count)
    type = integers[(n + version) % integers.size]
    members.push(
      if version == 0 {
        :field("field{n}", offset, type)
      } else {
        :anonymous(offset, [:field("field{n}", 0, type)])
      }
    )
  }

  List.filled_by(record_count, n => Record { name: "record{n}", size: task_size, members })
}

// Half of the fields are the task's own, and half are behind one or two pointers.
fn requests() -> List<Request> {
  prefixes = ["", "parent->", "", "parent->parent->"]
  List.filled_by(field_count, n => Request.required("{prefixes[n % 4]}field{n}"))
}

fn address_of(task: Int) -> u64 { base + u64(task * task_size) }

// Each task's parent is far from it. Its fields are small, so nearly all of them fit.
fn tasks(count: Size) -> List<u8> {
  var bytes = List.filled(count * task_size, u8(0))
  for task in 0..count {
    bytes.store_le64(task * task_size, address_of((task * 7919 + 13) % count))
    for n in 1..=field_count { bytes[task * task_size + 8 * n] = u8((task + n) % 32) }
  }

  bytes
}

fn time_reads(binding: Binding, task_count: Size) {
  bytes = tasks(task_count)
  memory = Memory { base, bytes }
  var readings = List.filled(binding.size, Reading.absent), checksum = 0
  start = Clock.monotonic()
  for _ in 0..reads / task_count {
    for task in 0..task_count {
      binding.read_into(memory, address_of(task), edit readings)
      if readings[task % field_count] is :signed(n) { checksum += n }
    }
  }

  nanos = (Clock.monotonic() - start).float_seconds() * 1e9 / F64(reads)
  each_field = (nanos / F64(field_count)).to_fixed(2)
  Console.print("reading {task_count} tasks: {nanos.to_fixed(0)} ns each, {each_field} ns a field")
  Console.print("  checksum {checksum}")
}

fn main() {
  probe = Probe(Layout(describe(0)), "record0", requests())
  records = describe(1)
  start = Clock.monotonic()
  running = Layout(records)
  indexed = Clock.monotonic()
  binding = probe.bind(running)
  bound = Clock.monotonic()

  // These use the description again, so that freeing it isn't counted in the times.
  Console.print("the running version has {running.pointer_width}-bit pointers")
  Console.print("checking {records.size} records: {indexed - start}")
  Console.print("binding {field_count} paths: {bound - indexed}")
  time_reads(binding, 1000)
  time_reads(binding, 1_000_000)
}
