// A monitor that follows a kernel-sized program through five rebuilds. It prints what it read, and
// logs how long the package took, leaving out the time that it takes to simulate the program.
import random

import probes { Binding, Layout, Memory, Probe, Reading }
import ./rebuilds { base, root }

const rebuild_count = 5
const probe_count = 20

data Totals {
  integers: u64 = 0,
  floats: u64 = 0,
  pointers: u64 = 0,
  absent: Int = 0,
  cannot_fit: Int = 0,
  null_pointer: Int = 0,
  unreadable: Int = 0,
}

fn Totals.add(edit self, readings: [Reading]) {
  for reading in readings {
    match reading {
      :signed(n) => @integers = @integers +% u64.wrap(n)
      :unsigned(n) => @integers = @integers +% n
      :float(x) => @floats = @floats +% x.bits()
      :pointer(address) => @pointers = @pointers +% address
      :absent => @absent += 1
      :cannot_fit => @cannot_fit += 1
      :null_pointer => @null_pointer += 1
      :unreadable => @unreadable += 1
    }
  }
}

fn Totals.join(edit self, other: Totals) {
  @integers = @integers +% other.integers
  @floats = @floats +% other.floats
  @pointers = @pointers +% other.pointers
  @absent += other.absent
  @cannot_fit += other.cannot_fit
  @null_pointer += other.null_pointer
  @unreadable += other.unreadable
}

// The call that the monitor reads with.
type Call = read_into | read_each | fold

fn read_roots(binding: Binding, call: Call, memory: Memory, roots: [u64], edit totals: Totals) {
  match call {
    :read_into => {
      var readings = List.filled(binding.size, Reading.absent)
      for address in roots {
        binding.read_into(memory, address, edit readings)
        totals.add(readings)
      }
    }
    :read_each => binding.read_each(memory, roots, (_, readings) => totals.add(readings))
    :fold => totals.join(
      binding.fold(
        memory,
        roots,
        Totals {},
        (edit part, _, readings) => part.add(readings),
        (edit part, take later) => part.join(later),
      )
    )
  }
}

fn write_probes() -> List<Probe> {
  expected = Layout(rebuilds.describe(0))
  var rng = random.new(7)
  List.filled_by(probe_count, _ => {
    (requests, aliases) = rebuilds.any_probe(edit rng)
    Probe(expected, root, requests, aliases)
  })
}

// The arguments are how many times each probe reads the root records after a rebuild, and the call.
fn main() {
  passes = Env.args().first()?.to_int() else 10
  call = Call.from_name(Env.args().get(1) else "fold") else panic("there's no such call")
  all_probes = write_probes()
  var bytes = List.filled(rebuilds.memory_size, u8(0)), totals = Totals {}
  var checking = 0s, binding_time = 0s, reading = 0s, reading_count = 0
  for version in 1..=rebuild_count {
    roots = rebuilds.fill(edit bytes, version)
    memory = Memory { base, bytes }
    records = rebuilds.describe(version)

    start = Clock.monotonic()
    running = Layout(records)
    checked = Clock.monotonic()
    bindings = all_probes.map(probe => probe.bind(running))
    bound = Clock.monotonic()
    for binding in bindings {
      for _ in 0..passes { read_roots(binding, call, memory, roots, edit totals) }
    }

    reading += Clock.monotonic() - bound
    binding_time += bound - checked
    checking += checked - start
    reading_count += passes * roots.size * bindings.sum(binding => binding.size)

    // This uses the description and the layout again, so that freeing them isn't timed.
    Console.print("{records.size} records, {running.pointer_width}-bit, root {records[0].size} B")
  }

  Console.print("{reading_count} readings: {totals}")
  Log.line(
    "checking {checking.ms()} ms, binding {binding_time.micros()} us, reading {reading.ms()} ms"
  )
}
