// Runs a plan on a block of root records at once. Each step is done for all of the records before
// the next begins, so its details stay in registers, and its waits for memory overlap. A root's
// place in the block is its lane, and a set of lanes is a u32 with a bit for each.

part proofs/blocks

import masks { Lane32 }

import ./decoders
import ./layouts { PointerWidth }
import ./loads { Load, Target, word_is_enough }
import ./meanings { Root }
import ./memories { Memory }
import ./plans { Hop, Level, Plan }
import ./scalars { Reading }
import ./stages { Stage, stage_after_hop, stage_after_load }
import ./traces { Trace, hopped, loaded }

pub const block_size = 32

// The memory, without address 0 or anything past the last address. A position is an address less
// `start`, in arithmetic that wraps, so one comparison rules out both null and wild pointers.
type Window { memory: Memory, start: u64, bytes: [u8] }
  claim @start == max(@memory.base, 1) and @start + @bytes.size <= 1 << 64
  claim @bytes.is_empty() or @bytes.is_prefix_of(@memory.bytes_from(@start))

fn Window.of(memory: Memory) -> Window {
  claim identical(result.memory, memory)

  start = max(memory.base, 1)
  bytes = memory.bytes_from(start)
  Window { memory, start, bytes: bytes[..Int(min(u64(bytes.size), 0 -% start))] }
}

fn Window.position_of(self, address: u64) -> u64 { address -% @start }
fn Window.address_at(self, position: u64) -> u64 { position +% @start }

// Indexed by a record's position, this gives the bytes at an offset in that record.
fn Window.shifted(self, offset: Size) -> [u8] { @bytes[min(offset, @bytes.size)..] }

// A word can be loaded at every position below this.
fn word_limit(bytes: [u8]) -> u64 { u64(max(bytes.size - 7, 0)) }

// Where a record is in each lane. Address 0 means that it can't be reached, unless it's the root.
type Cursor {
  positions: [u64; block_size] = [0; block_size],
  unreadable: u32 = 0,  // The lanes where that's because of a pointer that couldn't be read.
  is_root: Bool = false,
}

// The readings are those of one lane after another. An absent path's are never overwritten.
pub type Block { pub readonly size: Size, cursors: List<Cursor>, readings: List<Reading> }
  where cursors.size == max(size, 1) and readings.size == block_size * size

// The size is the number of paths.
pub fn Block.new(size: Size) -> Block {
  Block {
    size,
    cursors: List.filled(max(size, 1), Cursor {}),
    readings: List.filled(block_size * size, Reading.absent),
  }
}

pub spec fn Block.is_ready_for(self, targets: [Target?]) -> Bool {
  targets.size == @size and every slot in 0..@size {
    every lane in 0..block_size {
      targets[slot] is not none or @readings[lane * @size + slot] is :absent
    }
  }
}

pub fn Block.readings_of(self, lane: Lane32) -> [Reading] { @readings.chunk(lane, @size) }

pub fn Block.read(
  edit self,
  plan: Plan,
  width: PointerWidth,
  memory: Memory,
  roots: [u64],
  targets: ProofOnly<List<Target?>>,
) {
  spec trace = Trace { plan, targets }
  require roots.size == block_size, plan.fits(@size)
  proved require trace.is_sound() and @is_ready_for(targets)
  claim never allocates
  claim @is_ready_for(targets)
  claim every lane in 0..block_size {
    Root { memory, pointer_width: width, address: roots[lane] }.reads_as(
      targets,
      @readings_of(lane),
    )
  }

  spec batch = Batch { trace, memory, width, roots }
  window = Window.of(memory)
  var cursor = Cursor { is_root: true }
  for lane, root in roots { cursor.positions[lane] = window.position_of(root) }
  @cursors[plan.root_cursor] = cursor
  @run(plan.root, width, window, proof_only(batch), 0)
  for above, level in plan.deeper {
    invariant batch.has_readings(trace.before_level(above + 1), @readings)

    @run(level, width, window, proof_only(batch), above + 1)
  }
}

fn Block.run(
  edit self,
  level: Level,
  width: PointerWidth,
  window: Window,
  batch: ProofOnly<Batch>,
  depth: Size,
) {
  spec trace = batch.trace
  require level.fits(@size)
  proved require trace.targets.size == @size
  proved require depth <= trace.plan.deeper.size and level == trace.level(depth)
  proved require batch.width == width and identical(batch.memory, window.memory)
  proved require batch.has_cursors(trace.before_level(depth), @cursors, window)
  proved require batch.has_readings(trace.before_level(depth), @readings)
  claim batch.has_cursors(trace.before_level(depth + 1), @cursors, window)
  claim batch.has_readings(trace.before_level(depth + 1), @readings)

  for at, hop in level.hops {
    spec stages = trace.before_hop(depth, at)

    invariant batch.has_cursors(stages, @cursors, window) and batch.has_readings(stages, @readings)

    spec from = @cursors[hop.from]
    @cursors[hop.to] = @cursors[hop.from]
    @cursors[hop.to].follow(hop, width, window)
    proof block_hop_is_right(batch, window, stages[hop.from], depth, hop, from, @cursors[hop.to])
  }

  for at, visit in level.visits {
    spec stages = trace.before_visit(depth, at)

    invariant batch.has_cursors(stages, @cursors, window) and batch.has_readings(stages, @readings)

    cursor = @cursors[visit.from]
    for done, load in visit.loads {
      spec now = trace.after_loads(stages, depth, visit.from, visit.loads[..done])

      invariant batch.has_cursors(now, @cursors, window) and batch.has_readings(now, @readings)

      proof block_load_is_right(batch, window, stages[visit.from], depth, visit.from, load, cursor)
      cursor.read(load, window, @size, edit @readings)
    }
  }
}

// Moves to the records that a hop's pointers lead to, and starts to bring those into the cache.
fn Cursor.follow(edit self, hop: Hop, width: PointerWidth, window: Window) {
  claim if (old self).is_valid(window) {
    @is_valid(window) and @has_followed(old self, hop, width, window)
  }

  var left = @follow_words(hop, width, window)
  while next_lane(edit left) is some(lane) {
    invariant every each in 0..block_size {
      if has_bit32(left, each) {
        @positions[each] == (old self).positions[each]
          and has_bit32(@unreadable, each) == has_bit32(old @unreadable, each)
      } else {
        not (old self).is_valid(window)
          or has_moved(
            window.address_at(@positions[each]),
            has_bit32(@unreadable, each),
            hopped(window.memory, width, (old self).record(each, window), hop.offset),
          )
      }
    }

    record = window.address_at(@positions[lane])
    if record == 0 and not @is_root { continue }
    address = window.memory.bits_at(record, hop.offset, 0, width)
    @positions[lane] = window.position_of(address else 0)
    if address is none { @unreadable |= u32(1) << lane }
  }

  @is_root = false
  for line in hop.other_lines {
    for position in @positions { window.bytes.prefetch(Int.wrap(position) +% line) }
  }
}

// Returns the lanes that it skipped, because the pointer's word isn't in the window.
simd fn Cursor.follow_words(edit self, hop: Hop, width: PointerWidth, window: Window) -> u32 {
  claim @is_root == old @is_root and @unreadable == old @unreadable
  claim every lane in 0..block_size {
    has_followed_word(
      window,
      hop,
      width,
      has_bit32(result, lane),
      (old self).positions[lane],
      @positions[lane],
    )
  }

  (bytes, ahead) = (window.shifted(hop.offset), window.shifted(hop.first_line))
  (start, limit, mask) = (window.start, word_limit(bytes), u64.max_value() >> (64 - width))
  var skipped: u32 = 0
  for lane in 0..block_size {
    invariant every each in lane..block_size {
      not has_bit32(skipped, each) and @positions[each] == (old self).positions[each]
    }

    position = @positions[lane]
    if position < limit {
      proof {
        memories.word_holds_bits(
          window.memory.bytes,
          window.address_at(position) - window.memory.base + hop.offset,
          0,
          width,
        )
      }

      next = (bytes.load_le64(Int(position)) & mask) -% start
      ahead.prefetch(Int.wrap(next))
      @positions[lane] = next
    } else {
      skipped |= u32(1) << lane
    }
  }

  skipped
}

// Makes a load in every lane.
inline fn Cursor.read(self, load: Load, window: Window, size: Size, edit readings: [Reading]) {
  require readings.size == block_size * size, load.slot < size
  claim keeps_other_slots(readings, old readings, size, load.slot)
  claim every lane in 0..block_size {
    identical(readings[lane * size + load.slot], loaded(window.memory, @record(lane, window), load))
  }

  var left = @read_words(load, window, size, edit readings)
  while next_lane(edit left) is some(lane) {
    invariant every each in 0..block_size {
      has_bit32(left, each)
        or identical(
          readings[each * size + load.slot],
          loaded(window.memory, @record(each, window), load),
        )
    }

    readings[lane * size + load.slot] = @read_carefully(lane, load, window)
  }
}

// Returns the lanes that it skipped, because the field's word isn't in the window.
simd fn Cursor.read_words(
  self,
  load: Load,
  window: Window,
  size: Size,
  edit readings: [Reading],
) -> u32 {
  require readings.size == block_size * size, load.slot < size
  claim keeps_other_slots(readings, old readings, size, load.slot)
  claim every lane in 0..block_size {
    has_bit32(result, lane)
      or identical(
        readings[lane * size + load.slot],
        loaded(window.memory, @record(lane, window), load),
      )
  }

  bytes = window.shifted(load.word.offset)
  (slot, shift, limit) = (load.slot, load.word.shift, word_limit(bytes))
  load.decoder.specialize(decoder => {
    var skipped: u32 = 0
    for lane in 0..block_size {
      invariant keeps_other_slots(readings, old readings, size, slot)
      invariant every each in 0..lane {
        has_bit32(skipped, each)
          or identical(
            readings[each * size + slot],
            loaded(window.memory, @record(each, window), load),
          )
      }

      position = @positions[lane]
      if position < limit {
        proof {
          word_is_in_memory(window, position, load.word.offset)
          word_is_enough(load, window.memory, window.address_at(position))
          decoders.specializing_changes_nothing(
            bytes.load_le64(Int(position)) >> shift,
            load.stored,
            load.expected,
          )
        }

        readings[lane * size + slot] = decoder.decode(bytes.load_le64(Int(position)) >> shift)
      } else {
        proof set_bit_if32(skipped, lane, true)  // This saves each importer a long search.
        skipped |= u32(1) << lane
      }
    }

    skipped
  })
}

fn Cursor.read_carefully(self, lane: Lane32, load: Load, window: Window) -> Reading {
  claim identical(result, loaded(window.memory, @record(lane, window), load))

  record = window.address_at(@positions[lane])
  if record != 0 or @is_root { return load.read_carefully(window.memory, record) }
  if (@unreadable >> lane) & 1 == 1 { :unreadable } else { :null_pointer }
}

// Takes the first lane out of a set.
inline fn next_lane(edit lanes: u32) -> Lane32? {
  claim if result is some(lane) { has_bit32(old lanes, lane) and lanes < old lanes }
  claim every lane in 0..block_size {
    has_bit32(lanes, lane) == (has_bit32(old lanes, lane) and result != lane)
  }

  claim if result is none { lanes == 0 }

  if lanes == 0 { return none }
  lane = lanes.trailing_zeros()
  lanes &= lanes - 1
  lane
}
