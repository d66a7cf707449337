// Runs a plan on a block of root records at once. Each step is done for all of the records before
// the next begins, so its details stay in registers, and its waits for memory overlap. A root's
// place in the block is its lane, and a set of lanes is a u32 with a bit for each.

import masks { Lane32 }

import ./layouts { PointerWidth }
import ./loads { Load }
import ./memories { Memory }
import ./plans { Hop, Level, Plan }
import ./scalars { Reading }

pub const block_size = 32

// The memory, without address 0 or anything past the last address. A position is an address less
// `start`, in arithmetic that wraps, so one comparison rules out both null and wild pointers.
data Window { start: u64, bytes: [u8] }

fn Window.of(memory: Memory) -> Window {
  start = max(memory.base, 1)
  bytes = memory.bytes_from(start)
  Window { start, bytes: bytes[..Int(min(u64(bytes.size), 0 -% start))] }
}

fn Window.position_of(self, address: u64) -> u64 { address -% @start }
fn Window.address_at(self, position: u64) -> u64 { position +% @start }

// Indexed by a record's position, this gives the bytes at an offset in that record.
fn Window.shifted(self, offset: Size) -> [u8] { @bytes[min(offset, @bytes.size)..] }

// A word can be loaded at every position below this.
fn word_limit(bytes: [u8]) -> u64 { u64(max(bytes.size - 7, 0)) }

// Where a record is in each lane. Address 0 means that it can't be reached, unless it's the root.
type Cursor {
  positions: [u64; block_size] = [0; block_size],
  unreadable: u32 = 0,  // The lanes where that's because of a pointer that couldn't be read.
  is_root: Bool = false,
}

// The readings are those of one lane after another. An absent path's are never overwritten.
pub type Block { pub readonly size: Size, cursors: List<Cursor>, readings: List<Reading> }
  where cursors.size == max(size, 1) and readings.size == block_size * size

// The size is the number of paths.
pub fn Block.new(size: Size) -> Block {
  Block {
    size,
    cursors: List.filled(max(size, 1), Cursor {}),
    readings: List.filled(block_size * size, Reading.absent),
  }
}

pub fn Block.readings_of(self, lane: Lane32) -> [Reading] { @readings.chunk(lane, @size) }

pub fn Block.read(edit self, plan: Plan, width: PointerWidth, memory: Memory, roots: [u64]) {
  require roots.size == block_size
  proved require plan.fits(@size)
  claim never allocates

  window = Window.of(memory)
  var cursor = Cursor { is_root: true }
  for lane, root in roots { cursor.positions[lane] = window.position_of(root) }
  @cursors[plan.root_cursor] = cursor
  @run(plan.root, width, memory, window)
  for level in plan.deeper { @run(level, width, memory, window) }
}

fn Block.run(edit self, level: Level, width: PointerWidth, memory: Memory, window: Window) {
  proved require level.fits(@size)

  for hop in level.hops {
    @cursors[hop.to] = @cursors[hop.from]
    @cursors[hop.to].follow(hop, width, memory, window)
  }

  for visit in level.visits {
    cursor = @cursors[visit.from]
    for load in visit.loads {
      for_each_lane(cursor.read_words(load, window, @size, edit @readings), lane => {
        @readings[lane * @size + load.slot] = cursor.read_carefully(lane, load, memory, window)
      })
    }
  }
}

// Moves to the records that a hop's pointers lead to, and starts to bring those into the cache.
fn Cursor.follow(edit self, hop: Hop, width: PointerWidth, memory: Memory, window: Window) {
  for_each_lane(@follow_words(hop, width, window), lane => {
    record = window.address_at(@positions[lane])
    if record == 0 and not @is_root { return }
    address = memory.bits_at(record, hop.offset, 0, width)
    @positions[lane] = window.position_of(address else 0)
    if address is none { @unreadable |= u32(1) << lane }
  })

  @is_root = false
  for line in hop.other_lines {
    for position in @positions { window.bytes.prefetch(Int.wrap(position) +% line) }
  }
}

// Returns the lanes that it skipped, because the pointer's word isn't in the window.
simd fn Cursor.follow_words(edit self, hop: Hop, width: PointerWidth, window: Window) -> u32 {
  (bytes, ahead) = (window.shifted(hop.offset), window.shifted(hop.first_line))
  (start, limit, mask) = (window.start, word_limit(bytes), u64.max_value() >> (64 - width))
  var skipped: u32 = 0
  for lane in 0..block_size {
    position = @positions[lane]
    if position < limit {
      next = (bytes.load_le64(Int(position)) & mask) -% start
      ahead.prefetch(Int.wrap(next))
      @positions[lane] = next
    } else {
      skipped |= u32(1) << lane
    }
  }

  skipped
}

// Returns the lanes that it skipped, because the field's word isn't in the window.
simd fn Cursor.read_words(
  self,
  load: Load,
  window: Window,
  size: Size,
  edit readings: [Reading],
) -> u32 {
  require readings.size == block_size * size, load.slot < size

  bytes = window.shifted(load.word.offset)
  (slot, shift, limit) = (load.slot, load.word.shift, word_limit(bytes))
  load.decoder.specialize(decoder => {
    var skipped: u32 = 0
    for lane in 0..block_size {
      position = @positions[lane]
      if position < limit {
        readings[lane * size + slot] = decoder.decode(bytes.load_le64(Int(position)) >> shift)
      } else {
        skipped |= u32(1) << lane
      }
    }

    skipped
  })
}

fn Cursor.read_carefully(
  self,
  lane: Lane32,
  load: Load,
  memory: Memory,
  window: Window,
) -> Reading {
  record = window.address_at(@positions[lane])
  if record != 0 or @is_root { return load.read_carefully(memory, record) }
  if (@unreadable >> lane) & 1 == 1 { :unreadable } else { :null_pointer }
}

inline fn for_each_lane(lanes: u32, use: fn(Lane32)) {
  var left = lanes
  while left != 0 {
    use(left.trailing_zeros())
    left &= left - 1
  }
}
