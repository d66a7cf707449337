// Flattens bound paths into lists of offsets and loads, and runs those against memory.

part proofs/bindings

import parallel

import ./blocks { Block, block_size }
import ./layouts { PointerWidth }
import ./loads { Group, Load, Target, word_is_enough }
import ./meanings { Root, pointer_in }
import ./memories { Memory }
import ./plans { Hop, Plan }
import ./scalars { Reading }
import ./stages { Stage }
import ./traces { Trace, loaded }

pub type Binding {
  pub readonly size: Size,  // The number of paths, each of which gets a reading.
  pub readonly groups: List<Group>,
  pub readonly absent_slots: List<Size>,
  internal readonly pointer_width: PointerWidth,
  plan: Plan,
  internal readonly targets: ProofOnly<List<Target?>>,  // What each slot is bound to.
}
  where (every slot in absent_slots { slot < size })
    and (every group in groups {
      every load in group.loads { load.slot < size }
    })
    and plan.fits(size)
  claim @targets.size == @size and Trace { plan: @plan, targets: @targets }.is_sound()
  // The public lists say just what the targets do.
  claim every slot in 0..@size { @absent_slots.has(slot) == (@targets[slot] is none) }
  claim every slot in 0..@size {
    @absent_slots.has(slot) or any group in @groups { has_slot(group.loads, slot) }
  }
  claim every group in @groups {
    every load in group.loads {
      @targets[load.slot] is some(target) and load.is_for(target, group.pointers)
    }
  }

spec fn has_slot(loads: [Load], slot: Int) -> Bool {
  any load in loads { load.slot == slot }
}

// There's a target for each path, which is none if its field is absent.
internal fn flatten(targets: [Target?], pointer_width: PointerWidth) -> Binding {
  claim result.targets == targets and result.pointer_width == pointer_width

  var loads = Map<List<Size>, List<Load>>(), absent_slots = List<Size>()
  for slot, target in targets {
    invariant every pointers, there in loads {
      every load in there {
        load.slot < slot and targets[load.slot] is some(found) and load.is_for(found, pointers)
      }
    }

    invariant every done in 0..slot {
      if targets[done] is some(found) {
        loads.get(found.location.pointers) is some(there) and has_slot(there, done)
      }
    }

    if target is some(found) {
      loads.get_or_insert(found.location.pointers, []).push(Load.new(slot, found))
    } else {
      absent_slots.push(slot)
    }
  }

  spec all_loads = loads
  groups =
    loads.into_list().map(((pointers, loads_there)) => Group { pointers, loads: loads_there })
  prove every group in groups { all_loads.get(group.pointers) == group.loads }
  prove every _, there in all_loads {
    any group in groups { group.loads == there }
  }

  prove every slot in 0..targets.size {
    if targets[slot] is not none {
      any group in groups { has_slot(group.loads, slot) }
    }
  }

  plan = Plan.new(groups)
  size = targets.size

  // The slots are checked once here, so that neither reading nor a caller has to check them.
  is_right = groups.all(group => group.loads.all(load => load.slot < size))
    and plan.fits(size)
    and stages.check(plan, targets)
  if not is_right { panic("a slot was given the wrong steps") }
  Binding { size, groups, absent_slots, pointer_width, plan, targets: proof_only(targets) }
}

// Each reading is of its own path's field, in the root record at an address.
pub spec fn Binding.is_read(self, memory: Memory, address: u64, readings: [Reading]) -> Bool {
  Root { memory, pointer_width: @pointer_width, address }.reads_as(@targets, readings)
}

// Reads the root record at an address, and returns a reading for each path, in the probe's order.
pub fn Binding.read(self, memory: Memory, address: u64) -> List<Reading> {
  claim @is_read(memory, address, result)

  var readings = List.filled(@size, Reading.absent)
  @read_into(memory, address, edit readings)
  readings
}

// Like read, but overwrites a list that the caller keeps from one call to the next.
pub simd fn Binding.read_into(self, memory: Memory, address: u64, edit readings: [Reading]) {
  require readings.size == @size
  claim @is_read(memory, address, readings)
  claim never allocates
  claim never panics
  claim terminates

  spec trace = Trace { plan: @plan, targets: @targets }
  spec root = Root { memory, pointer_width: @pointer_width, address }
  @prefetch_root(memory, address)
  for at, slot in @absent_slots {
    invariant every done in @absent_slots[..at] { readings[done] is :absent }

    readings[slot] = :absent
  }

  bytes = memory.bytes_from(address)
  for at, hop in @plan.root.hops {
    invariant holds(trace, root, trace.before_hop(0, at), readings)

    proof traces.hop_is_right(trace, root, trace.before_hop(0, at)[hop.from], 0, hop)
    readings[hop.to] = follow(hop, memory, address, bytes.le64(hop.offset), @pointer_width)
  }

  for at, visit in @plan.root.visits {
    // As at every step, each slot holds what's due at the stage that the check found for it.
    invariant holds(trace, root, trace.before_visit(0, at), readings)

    proof visit_is_right(trace, root, 0, at, readings)
    read_loads(visit.loads, memory, address, edit readings)
  }

  // A cursor that isn't a pointer says why its record can't be reached, and that's passed on.
  for above, level in @plan.deeper {
    spec depth = above + 1

    invariant holds(trace, root, trace.before_level(depth), readings)

    for at, hop in level.hops {
      invariant holds(trace, root, trace.before_hop(depth, at), readings)

      proof traces.hop_is_right(trace, root, trace.before_hop(depth, at)[hop.from], depth, hop)
      cursor = readings[hop.from]
      readings[hop.to] = if cursor is :pointer(record) {
        follow(hop, memory, record, memory.word_at(record, hop.offset), @pointer_width)
      } else {
        cursor
      }
    }

    for at, visit in level.visits {
      invariant holds(trace, root, trace.before_visit(depth, at), readings)

      proof visit_is_right(trace, root, depth, at, readings)
      cursor = readings[visit.from]
      if cursor is :pointer(record) {
        read_loads(visit.loads, memory, record, edit readings)
      } else {
        spec before = readings
        for done, load in visit.loads {
          invariant identical(readings, with_loads(before, memory, cursor, visit.loads[..done]))

          readings[load.slot] = cursor
        }
      }
    }
  }
}

// Reads many root records, which is faster than reading them one by one. It calls `use` for each
// address in turn, with its position in the list and its readings.
pub fn Binding.read_each<E>(
  self,
  memory: Memory,
  addresses: [u64],
  use: fn(Size, [Reading]) fails E,
) fails E {
  in_blocks = addresses.size - addresses.size % block_size
  if in_blocks > 0 {
    var block = Block.new(@size)
    for address in addresses[..block_size] { @prefetch_root(memory, address) }
    for start in 0..in_blocks by block_size {
      block.read(@plan, @pointer_width, memory, addresses[start..start + block_size], @targets)

      // The next block's records come into the cache while the caller works.
      for lane in 0..block_size {
        if addresses.get(start + block_size + lane) is some(next) { @prefetch_root(memory, next) }
        prove @is_read(memory, addresses[start + lane], block.readings_of(lane))
        use(start + lane, block.readings_of(lane))
      }
    }
  }

  var readings = List.filled(@size, Reading.absent)
  for at in in_blocks..addresses.size {
    @read_into(memory, addresses[at], edit readings)
    use(at, readings)
  }
}

// Like read_each, but on all cores. The addresses are split into runs, and `add` gathers each run's
// readings in its own copy of `empty`. Then `join` merges each of those into the ones before it.
// The runs depend only on the number of addresses, so the result is the same on any machine.
// Joining `empty` has to change nothing, or it will count once for each run.
pub fn Binding.fold<T: Owned + Copy, E>(
  self,
  memory: Memory,
  addresses: [u64],
  empty: T,
  add: pure fn(edit T, Size, [Reading]) fails E,
  join: pure fn(edit T, take T),
) -> T fails E {
  run_size = max(addresses.size.ceil_div(max_runs).round_up(block_size), min_run_size)
  parallel.fold(addresses.size.ceil_div(run_size), max_runs, empty, (edit total, run) => {
    first = run_start(addresses.size, run_size, run)
    @read_each(memory, addresses[first..min(first + run_size, addresses.size)], (at, readings) => {
      add(edit total, first + at, readings)
    })
  }, join)
}

fn run_start(count: Size, run_size: Int, run: Int) -> Size {
  require run_size > 0, 0 <= run < count.ceil_div(run_size)
  claim result < count

  run * run_size
}

// There are enough runs to keep the cores busy to the end, and each is worth its buffers and a
// join.
const max_runs = 128
const min_run_size = 8 * block_size

inline fn Binding.prefetch_root(self, memory: Memory, address: u64) {
  for line in @plan.root_lines { memory.prefetch(address, line) }
}

// The word is the one at the pointer's offset, if the memory has it.
inline fn follow(
  hop: Hop,
  memory: Memory,
  record: u64,
  word: u64?,
  width: PointerWidth,
) -> Reading {
  spec at = record - memory.base + hop.offset
  proved require if word is some(bits) {
    0 <= at and at + 8 <= memory.bytes.size and bits == memory.bytes.load_le64(at)
  }

  claim result == pointer_in(memory, record, hop.offset, width)

  address = if word is some(bits) {
    proof memories.word_holds_bits(memory.bytes, at, 0, width)
    bits & (u64.max_value() >> (64 - width))
  } else {
    memory.bits_at(record, hop.offset, 0, width) else return :unreadable
  }

  memory.prefetch(address, hop.first_line)
  if not hop.other_lines.is_empty() {  // This is quicker than the loop's own test.
    for line in hop.other_lines { memory.prefetch(address, line) }
  }

  if address == 0 { :null_pointer } else { :pointer(address) }
}

inline fn read_loads(loads: [Load], memory: Memory, record: u64, edit readings: [Reading]) {
  claim identical(readings, with_loads(old readings, memory, :pointer(record), loads))

  bytes = memory.bytes_from(record)
  for done, load in loads {
    invariant identical(readings, with_loads(old readings, memory, :pointer(record), loads[..done]))

    readings[load.slot] = if bytes.le64(load.word.offset) is some(word) {
      proof word_is_enough(load, memory, record)
      load.decoder.decode(word >> load.word.shift)
    } else {
      load.read_carefully(memory, record)
    }
  }
}
