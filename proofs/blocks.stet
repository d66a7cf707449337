part of blocks

// A word that's in the window belongs to a record that isn't null, and is the memory's own.
proof fn word_is_in_memory(window: Window, position: u64, offset: Size) {
  require position < word_limit(window.shifted(offset))

  spec memory = window.memory
  spec record = window.address_at(position)
  spec at = record - memory.base + offset
  claim record != 0 and memory.base <= record and at + 8 <= memory.bytes.size
  claim window.shifted(offset).load_le64(Int(position)) == memory.bytes.load_le64(at)
}

// A pointer to a lane's record, or else why that can't be reached.
spec fn Cursor.record(self, lane: Int, window: Window) -> Reading {
  require 0 <= lane < block_size

  address = window.address_at(@positions[lane])
  if address != 0 or @is_root { return :pointer(address) }
  if has_bit32(@unreadable, lane) { :unreadable } else { :null_pointer }
}

// Only a lane with no record is marked, so a later null isn't mistaken for an unreadable pointer.
spec fn Cursor.is_valid(self, window: Window) -> Bool {
  every lane in 0..block_size {
    if has_bit32(@unreadable, lane) { window.address_at(@positions[lane]) == 0 and not @is_root }
  }
}

// The readings only differ from the earlier ones in this slot.
spec fn keeps_other_slots(readings: [Reading], earlier: [Reading], size: Int, slot: Int) -> Bool {
  readings.size == block_size * size
    and earlier.size == readings.size
    and every lane in 0..block_size {
      every other in 0..size {
        other == slot or identical(readings[lane * size + other], earlier[lane * size + other])
      }
    }
}

// What a block is read from, and with which plan.
spec data Batch { trace: Trace, memory: Memory, width: PointerWidth, roots: List<u64> }
  where roots.size == block_size

spec fn Batch.due(self, lane: Int, slot: Int, stage: Stage) -> Reading {
  require 0 <= lane < block_size, 0 <= slot < @trace.targets.size

  @trace.due(Root { memory: @memory, pointer_width: @width, address: @roots[lane] }, slot, stage)
}

spec fn Batch.is_at(self, cursor: Cursor, window: Window, slot: Int, stage: Stage) -> Bool {
  require 0 <= slot < @trace.targets.size

  cursor.is_valid(window) and every lane in 0..block_size {
    identical(cursor.record(lane, window), @due(lane, slot, stage))
  }
}

// Each slot that's on its way has the cursor that's due.
spec fn Batch.has_cursors(self, stages: [Stage], cursors: [Cursor], window: Window) -> Bool {
  stages.size == @trace.targets.size
    and stages.size <= cursors.size
    and every slot, stage in stages {
      if stage is :at(_) { @is_at(cursors[slot], window, slot, stage) }
    }
}

// Each slot that's done has the readings that are due.
spec fn Batch.has_readings(self, stages: [Stage], readings: [Reading]) -> Bool {
  size = @trace.targets.size
  stages.size == size and readings.size == block_size * size and every slot in 0..size {
    every lane in 0..block_size {
      if stages[slot] is :done {
        identical(readings[lane * size + slot], @due(lane, slot, :done))
      }
    }
  }
}

proof fn block_hop_is_right(
  batch: Batch,
  window: Window,
  source: Stage,
  depth: Size,
  hop: Hop,
  from: Cursor,
  to: Cursor,
) {
  spec targets = batch.trace.targets

  require hop.from < targets.size, hop.to < targets.size, identical(batch.memory, window.memory)
  require if source is :at(_) { batch.is_at(from, window, hop.from, source) }
  require if from.is_valid(window) {
    to.is_valid(window) and to.has_followed(from, hop, batch.width, window)
  }

  spec stage = stage_after_hop(source, targets[hop.from], targets[hop.to], depth, hop.offset)
  claim if stage is :at(_) { batch.is_at(to, window, hop.to, stage) }
}

proof fn block_load_is_right(
  batch: Batch,
  window: Window,
  source: Stage,
  depth: Size,
  from: Size,
  load: Load,
  cursor: Cursor,
) {
  spec targets = batch.trace.targets

  require from < targets.size, load.slot < targets.size
  require if source is :at(_) { batch.is_at(cursor, window, from, source) }

  spec stage = stage_after_load(source, targets[from], targets[load.slot], depth, load)
  claim every lane in 0..block_size {
    if stage is :done {
      identical(
        loaded(batch.memory, cursor.record(lane, window), load),
        batch.due(lane, load.slot, :done),
      )
    }
  }
}

spec fn Cursor.has_followed(
  self,
  from: Cursor,
  hop: Hop,
  width: PointerWidth,
  window: Window,
) -> Bool {
  every lane in 0..block_size {
    @record(lane, window) == hopped(window.memory, width, from.record(lane, window), hop.offset)
  }
}

spec fn has_moved(address: u64, is_marked: Bool, record: Reading) -> Bool {
  if address != 0 {
    record == :pointer(address) and not is_marked
  } else if is_marked {
    record is :unreadable
  } else {
    record is :null_pointer
  }
}

spec fn has_followed_word(
  window: Window,
  hop: Hop,
  width: Int,
  is_skipped: Bool,
  from: u64,
  to: u64,
) -> Bool {
  if is_skipped { return to == from }
  record = window.address_at(from)
  record != 0
    and meanings.bits_in(window.memory, record, 8 * hop.offset, width) == window.address_at(to)
}
