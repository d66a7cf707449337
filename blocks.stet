// Runs a plan on a block of root records at once. Each step is done for all of the records before
// the next begins, so its details stay in registers, and its waits for memory overlap.

import hint

import ./layouts { PointerWidth }
import ./loads { Load }
import ./memories { Memory }
import ./plans { Hop, Level, Plan }
import ./scalars { Reading }

pub const block_size = 32

// A cursor for each of the block's records, as positions in a Window.
type Column = [u64; block_size]

// The memory, without address 0 or anything past the last address. A position is an address less
// `start`, in arithmetic that wraps, so one comparison rules out both null and wild pointers.
data Window { start: u64, bytes: [u8] }

fn Window.of(memory: Memory) -> Window {
  start = max(memory.base, 1)
  bytes = memory.bytes_from(start)
  Window { start, bytes: bytes[..Int(min(u64(bytes.size), 0 -% start))] }
}

// The position of every record that's behind a null pointer.
fn Window.null(self) -> u64 { 0 -% @start }

// A position outside the window that isn't null. It's for a record whose address isn't known.
fn Window.unknown(self) -> u64 { u64.max_value() - u64(@start == 1) }

// What's left of the window from an offset on. Indexed by a record's position, it gives the bytes
// at that offset in the record.
fn Window.shifted(self, offset: Size) -> [u8] { @bytes[min(offset, @bytes.size)..] }

// A word can be loaded at every position below this.
fn word_limit(bytes: [u8]) -> u64 { u64(max(bytes.size - 7, 0)) }

// The readings are those of one record after another. An absent path's are never overwritten.
pub type Block { size: Size, cursors: List<Column>, readings: List<Reading> }
  where readings.size == block_size * size

// The size is the number of paths.
pub fn Block.new(size: Size) -> Block {
  Block {
    size,
    cursors: List.filled(max(size, 1), [u64(0); block_size]),
    readings: List.filled(block_size * size, Reading.absent),
  }
}

pub fn Block.readings_of(self, lane: Size) -> [Reading] { @readings.chunk(lane, @size) }

pub fn Block.read(
  edit self,
  plan: Plan,
  pointer_width: PointerWidth,
  memory: Memory,
  roots: [u64],
) {
  require roots.size == block_size
  claim never allocates

  // A root at address 0 isn't null.
  window = Window.of(memory)
  for lane, root in roots {
    @cursors[plan.root_cursor][lane] = if root == 0 {
      window.unknown()
    } else {
      root -% window.start
    }
  }

  @run(plan.root, window, pointer_width, memory, roots)
  for level in plan.deeper { @run(level, window, pointer_width, memory, roots) }
}

fn Block.run(
  edit self,
  level: Level,
  window: Window,
  pointer_width: PointerWidth,
  memory: Memory,
  roots: [u64],
) {
  for hop in level.hops {
    @cursors[hop.to] = @cursors[hop.from]
    follow(hop, window, pointer_width, edit @cursors[hop.to])
  }

  for visit in level.visits {
    for load in visit.group.loads {
      var missed = read_column(load, window, @cursors[visit.from], @size, edit @readings)
      while missed != 0 {
        lane = missed.trailing_zeros()
        missed &= missed - 1
        @readings[lane * @size + load.slot] = if @cursors[visit.from][lane] == window.null() {
          :null_pointer
        } else {
          read_from_root(load, visit.group.pointers, pointer_width, memory, roots[lane])
        }
      }
    }
  }
}

fn follow(hop: Hop, window: Window, pointer_width: PointerWidth, edit records: Column) {
  hint.no_inline()
  mask = u64.max_value() >> (64 - pointer_width)
  bytes = window.shifted(hop.offset)
  ahead = window.shifted(hop.first_line)
  (start, null, unknown, limit) = (window.start, window.null(), window.unknown(), word_limit(bytes))
  for edit at in records {
    at = if at < limit {
      next = (bytes.load_le64(Int(at)) & mask) -% start
      ahead.prefetch(Int.wrap(next))
      next
    } else {
      hint.cold_path()
      if at == null { null } else { unknown }
    }
  }

  for line in hop.other_lines {
    for at in records { window.bytes.prefetch(Int.wrap(at) +% line) }
  }
}

// Returns a bit for each lane that it skipped, because the field's word isn't in the window.
simd fn read_column(
  load: Load,
  window: Window,
  records: Column,
  size: Size,
  edit readings: [Reading],
) -> u64 {
  require readings.size == block_size * size, load.slot < size

  bytes = window.shifted(load.word.offset)
  (slot, shift, limit) = (load.slot, load.word.shift, word_limit(bytes))
  load.decoder.specialize(decoder => {
    var missed: u64 = 0
    for lane in 0..block_size {
      at = records[lane]
      if at < limit {
        readings[lane * size + slot] = decoder.decode(bytes.load_le64(Int(at)) >> shift)
      } else {
        hint.cold_path()
        missed |= u64(1) << lane
      }
    }

    missed
  })
}

// This is for a field that's near the edge of the memory, or behind a pointer that's outside it.
fn read_from_root(
  load: Load,
  pointers: [Size],
  pointer_width: PointerWidth,
  memory: Memory,
  root: u64,
) -> Reading {
  var record = root
  for offset in pointers {
    record = memory.bits_at(record, offset, 0, pointer_width) else return :unreadable
    if record == 0 { return :null_pointer }
  }

  load.read_carefully(memory, record)
}
