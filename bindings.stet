// Flattens bound paths into lists of offsets and loads, and runs those against memory.

import ./layouts { PointerWidth }
import ./scalars { Reading, Scalar, decode }
import ./search { Location }

// The inspected program's memory, which is little-endian. The first byte has the address `base`.
pub data Memory { base: u64, bytes: [u8] }

// Where a path was found, and the type that the probe expects there.
pub data Target { location: Location, expected: Scalar }
  where location.scalar.kind() == expected.kind()

// Reads one field into readings[slot]. It starts `shift` bits into the byte at `offset`.
pub data Load {
  slot: Size,
  offset: Size,
  shift: Int where 0 <= it < 8,
  stored: Scalar,
  expected: Scalar,
} where stored.kind() == expected.kind()

// The fields of one record, which is reached by following the pointer at each offset in turn.
pub data Group { pointers: List<Size>, loads: List<Load> }

pub type Binding {
  pub readonly size: Size,  // The number of paths, each of which gets a reading.
  pub readonly groups: List<Group>,
  pub readonly absent_slots: List<Size>,
  pointer_width: PointerWidth,
}

// There's a target for each path, which is none if its field is absent.
internal fn flatten(targets: [Target?], pointer_width: PointerWidth) -> Binding {
  var loads = Map<List<Size>, List<Load>>(), absent_slots = List<Size>()
  for slot, target in targets {
    if target is some(Target { location, expected }) {
      loads.get_or_insert(location.pointers, []).push(Load {
        slot,
        offset: location.bit_offset / 8,
        shift: location.bit_offset % 8,
        stored: location.scalar,
        expected,
      })
    } else {
      absent_slots.push(slot)
    }
  }

  groups = loads.map((pointers, loads_there) => Group { pointers, loads: loads_there })
  Binding { size: targets.size, groups, absent_slots, pointer_width }
}

// Reads the root record at an address, and returns a reading for each path, in the probe's order.
pub fn Binding.read(self, memory: Memory, address: u64) -> List<Reading> {
  var readings = List.filled(@size, Reading.absent)
  @read_into(memory, address, edit readings)
  readings
}

// Like read, but overwrites a list that the caller keeps from one call to the next.
pub fn Binding.read_into(self, memory: Memory, address: u64, edit readings: [Reading]) {
  require readings.size == @size

  for slot in @absent_slots { readings[slot] = :absent }
  for group in @groups {
    match memory.follow(address, group.pointers, @pointer_width) {
      :record(start) => for load in group.loads { readings[load.slot] = load.read(memory, start) }
      :stopped(reading) => for load in group.loads { readings[load.slot] = reading }
    }
  }
}

type Destination = record(u64) | stopped(Reading)

fn Memory.follow(self, root: u64, pointers: [Size], width: PointerWidth) -> Destination {
  var address = root
  for offset in pointers {
    address = @bits_at(address, offset, 0, width) else return :stopped(:unreadable)
    if address == 0 { return :stopped(:null_pointer) }
  }

  :record(address)
}

fn Load.read(self, memory: Memory, record: u64) -> Reading {
  bits = memory.bits_at(record, @offset, @shift, @stored.width()) else return :unreadable
  decode(bits, @stored, @expected)
}

// Returns none unless all of the field's bytes are in the memory. An address never wraps around.
fn Memory.bits_at(self, record: u64, offset: Size, shift: Int, width: Int) -> u64? {
  require 0 <= shift < 8, 1 <= width <= 64

  start = i128(record) + offset - @base
  end = start + (shift + width + 7) / 8
  if start < 0 or end > @bytes.size { return none }

  field = @bytes[Int(start)..Int(end)]
  var bits = field.first_items(8).load_le64_padded() >> shift

  // A wide bit field that doesn't start on a byte can reach into a ninth.
  if field.size == 9 { bits |= u64(field[8]) <<% (64 - shift) }
  bits & (u64.max_value() >> (64 - width))
}
