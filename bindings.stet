// Flattens bound paths into lists of offsets and loads, and runs those against memory.

import parallel

import ./blocks { Block, block_size }
import ./layouts { PointerWidth }
import ./loads { Group, Load, Target }
import ./memories { Memory }
import ./plans { Hop, Plan }
import ./scalars { Reading }
import ./stages { is_sound }

pub type Binding {
  pub readonly size: Size,  // The number of paths, each of which gets a reading.
  pub readonly groups: List<Group>,
  pub readonly absent_slots: List<Size>,
  internal readonly pointer_width: PointerWidth,
  plan: Plan,
  internal readonly targets: ProofOnly<List<Target?>>,  // What each slot is bound to.
}
  where (every slot in absent_slots { slot < size })
    and (every group in groups {
      every load in group.loads { load.slot < size }
    })
    and plan.fits(size)
  claim @targets.size == @size and is_sound(@plan, @targets)
  // The public lists say just what the targets do.
  claim every slot in 0..@size { @absent_slots.has(slot) == (@targets[slot] is none) }
  claim every slot in 0..@size {
    @absent_slots.has(slot) or any group in @groups { has_slot(group.loads, slot) }
  }
  claim every group in @groups {
    every load in group.loads {
      @targets[load.slot] is some(target) and load.is_for(target, group.pointers)
    }
  }

spec fn has_slot(loads: [Load], slot: Int) -> Bool {
  any load in loads { load.slot == slot }
}

// There's a target for each path, which is none if its field is absent.
internal fn flatten(targets: [Target?], pointer_width: PointerWidth) -> Binding {
  claim result.targets == targets and result.pointer_width == pointer_width

  var loads = Map<List<Size>, List<Load>>(), absent_slots = List<Size>()
  for slot, target in targets {
    invariant every done in 0..slot {
      if targets[done] is some(found) {
        loads.get(found.location.pointers) is some(there) and has_slot(there, done)
      }
    }

    if target is some(found) {
      loads.get_or_insert(found.location.pointers, []).push(Load.new(slot, found))
    } else {
      absent_slots.push(slot)
    }
  }

  spec all_loads = loads
  groups =
    loads.into_list().map(((pointers, loads_there)) => Group { pointers, loads: loads_there })
  prove every _, there in all_loads {
    any group in groups { group.loads == there }
  }

  prove every slot in 0..targets.size {
    if targets[slot] is not none {
      any group in groups { has_slot(group.loads, slot) }
    }
  }

  plan = Plan.new(groups)
  if not stages.check(plan, targets) { panic("the planner gave a slot the wrong steps") }

  // allow(slow-guard): the slots are checked once here, so that reading never has to check them.
  Binding {
    size: targets.size,
    groups,
    absent_slots,
    pointer_width,
    plan,
    targets: proof_only(targets),
  }
}

// Reads the root record at an address, and returns a reading for each path, in the probe's order.
pub fn Binding.read(self, memory: Memory, address: u64) -> List<Reading> {
  var readings = List.filled(@size, Reading.absent)
  @read_into(memory, address, edit readings)
  readings
}

// Like read, but overwrites a list that the caller keeps from one call to the next.
pub simd fn Binding.read_into(self, memory: Memory, address: u64, edit readings: [Reading]) {
  require readings.size == @size
  claim never allocates
  claim never panics
  claim terminates

  @prefetch_root(memory, address)
  for slot in @absent_slots { readings[slot] = :absent }

  root = memory.bytes_from(address)
  for hop in @plan.root.hops {
    readings[hop.to] = follow(hop, memory, address, root.le64(hop.offset), @pointer_width)
  }

  for visit in @plan.root.visits { read_loads(visit.loads, memory, address, edit readings) }

  // A cursor that isn't a pointer says why its record can't be reached, and that's passed on.
  for level in @plan.deeper {
    for hop in level.hops {
      cursor = readings[hop.from]
      readings[hop.to] = if cursor is :pointer(record) {
        follow(hop, memory, record, memory.word_at(record, hop.offset), @pointer_width)
      } else {
        cursor
      }
    }

    for visit in level.visits {
      cursor = readings[visit.from]
      if cursor is :pointer(record) {
        read_loads(visit.loads, memory, record, edit readings)
      } else {
        for load in visit.loads { readings[load.slot] = cursor }
      }
    }
  }
}

// Reads many root records, which is faster than reading them one by one. It calls `use` for each
// address in turn, with its position in the list and its readings.
pub fn Binding.read_each<E>(
  self,
  memory: Memory,
  addresses: [u64],
  use: fn(Size, [Reading]) fails E,
) fails E {
  in_blocks = addresses.size - addresses.size % block_size
  if in_blocks > 0 {
    var block = Block.new(@size)
    for address in addresses[..block_size] { @prefetch_root(memory, address) }
    for start in 0..in_blocks by block_size {
      block.read(@plan, @pointer_width, memory, addresses[start..start + block_size])

      // The next block's records come into the cache while the caller works.
      for lane in 0..block_size {
        if addresses.get(start + block_size + lane) is some(next) { @prefetch_root(memory, next) }
        use(start + lane, block.readings_of(lane))
      }
    }
  }

  var readings = List.filled(@size, Reading.absent)
  for at in in_blocks..addresses.size {
    @read_into(memory, addresses[at], edit readings)
    use(at, readings)
  }
}

// Like read_each, but on all cores. The addresses are split into runs, and `add` gathers each run's
// readings in its own copy of `empty`. Then `join` merges each of those into the ones before it.
// The runs depend only on the number of addresses, so the result is the same on any machine.
pub fn Binding.fold<T: Owned + Copy, E>(
  self,
  memory: Memory,
  addresses: [u64],
  empty: T,
  add: pure fn(edit T, Size, [Reading]) fails E,
  join: pure fn(edit T, take T),
) -> T fails E {
  run_size = max(addresses.size.ceil_div(max_runs).round_up(block_size), min_run_size)
  parallel.fold(
    addresses.size.ceil_div(run_size),
    max_runs,
    empty,
    (edit total, run) => @read_each(
      memory,
      addresses.chunk_up_to(run, run_size),
      (at, readings) => { add(edit total, run * run_size + at, readings) },
    ),
    join,
  )
}

// There are enough runs to keep the cores busy to the end, and each is worth its buffers and a
// join.
const max_runs = 128
const min_run_size = 8 * block_size

inline fn Binding.prefetch_root(self, memory: Memory, address: u64) {
  for line in @plan.root_lines { memory.prefetch(address, line) }
}

// The word is the one at the pointer's offset, if the memory has it.
inline fn follow(
  hop: Hop,
  memory: Memory,
  record: u64,
  word: u64?,
  width: PointerWidth,
) -> Reading {
  address = if word is some(bits) {
    bits & (u64.max_value() >> (64 - width))
  } else {
    memory.bits_at(record, hop.offset, 0, width) else return :unreadable
  }

  memory.prefetch(address, hop.first_line)
  if not hop.other_lines.is_empty() {  // This is quicker than the loop's own test.
    for line in hop.other_lines { memory.prefetch(address, line) }
  }

  if address == 0 { :null_pointer } else { :pointer(address) }
}

inline fn read_loads(loads: [Load], memory: Memory, record: u64, edit readings: [Reading]) {
  bytes = memory.bytes_from(record)
  for load in loads {
    readings[load.slot] = if bytes.le64(load.word.offset) is some(word) {
      load.decoder.decode(word >> load.word.shift)
    } else {
      load.read_carefully(memory, record)
    }
  }
}
