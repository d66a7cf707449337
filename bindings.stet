// Flattens bound paths into lists of offsets and loads, and runs those against memory.

import ./decoders { Decoder }
import ./layouts { PointerWidth }
import ./scalars { Reading, Scalar }
import ./search { Location }

// The inspected program's memory, which is little-endian. The first byte has the address `base`.
pub data Memory { base: u64, bytes: [u8] }

// Where a path was found, and the type that the probe expects there.
pub data Target { location: Location, expected: Scalar }
  where location.scalar.kind() == expected.kind()

// Reads one field into readings[slot]. It starts `shift` bits into the byte at `offset`.
pub type Load {
  pub readonly slot: Size,
  pub readonly offset: Size,
  pub readonly shift: Int where 0 <= it < 8,
  pub readonly stored: Scalar,
  fits_in_word: Bool,
  decoder: Decoder,
}

fn Load.new(slot: Size, target: Target) -> Load {
  Location { bit_offset, scalar, .. } = target.location
  Load {
    slot,
    offset: bit_offset / 8,
    shift: bit_offset % 8,
    stored: scalar,
    fits_in_word: bit_offset % 8 + scalar.width() <= 64,
    decoder: Decoder.new(scalar, target.expected),
  }
}

// The fields of one record, which is reached by following the pointer at each offset in turn.
pub data Group { pointers: List<Size>, loads: List<Load> }

pub type Binding {
  pub readonly size: Size,  // The number of paths, each of which gets a reading.
  pub readonly groups: List<Group>,
  pub readonly absent_slots: List<Size>,
  pointer_width: PointerWidth,
}
  where (every slot in absent_slots { slot < size }) and every group in groups {
    every load in group.loads { load.slot < size }
  }

// There's a target for each path, which is none if its field is absent.
internal fn flatten(targets: [Target?], pointer_width: PointerWidth) -> Binding {
  var loads = Map<List<Size>, List<Load>>(), absent_slots = List<Size>()
  for slot, target in targets {
    if target is some(found) {
      loads.get_or_insert(found.location.pointers, []).push(Load.new(slot, found))
    } else {
      absent_slots.push(slot)
    }
  }

  groups = loads.map((pointers, loads_there) => Group { pointers, loads: loads_there })
  Binding { size: targets.size, groups, absent_slots, pointer_width }
}

// Reads the root record at an address, and returns a reading for each path, in the probe's order.
pub fn Binding.read(self, memory: Memory, address: u64) -> List<Reading> {
  var readings = List.filled(@size, Reading.absent)
  @read_into(memory, address, edit readings)
  readings
}

// Like read, but overwrites a list that the caller keeps from one call to the next.
pub fn Binding.read_into(self, memory: Memory, address: u64, edit readings: [Reading]) {
  require readings.size == @size
  claim never allocates
  claim never panics
  claim terminates

  for slot in @absent_slots { readings[slot] = :absent }
  for group in @groups {
    match memory.follow(address, group.pointers, @pointer_width) {
      :record(record) => {
        bytes = memory.bytes_from(record)
        for load in group.loads {
          readings[load.slot] = if load.fits_in_word and bytes.le64(load.offset) is some(word) {
            load.decoder.decode(word >> load.shift)
          } else {
            load.read_carefully(memory, record)
          }
        }
      }
      :stopped(reading) => for load in group.loads { readings[load.slot] = reading }
    }
  }
}

type Destination = record(u64) | stopped(Reading)

inline fn Memory.follow(self, root: u64, pointers: [Size], width: PointerWidth) -> Destination {
  var address = root
  for offset in pointers {
    address = if @bytes_from(address).le64(offset) is some(word) {
      word & (u64.max_value() >> (64 - width))
    } else {
      @bits_at(address, offset, 0, width) else return :stopped(:unreadable)
    }

    if address == 0 { return :stopped(:null_pointer) }
  }

  :record(address)
}

// This is empty if the address is outside the memory.
inline fn Memory.bytes_from(self, address: u64) -> [u8] {
  if address < @base or address - @base > u64(@bytes.size) { return @bytes[..0] }
  @bytes[Int(address - @base)..]
}

// This is for the few fields that one 64-bit load can't fetch, such as those at the memory's edges.
fn Load.read_carefully(self, memory: Memory, record: u64) -> Reading {
  @decoder.decode(memory.bits_at(record, @offset, @shift, @stored.width()) else return :unreadable)
}

// Returns none unless all of the field's bytes are in the memory. An address never wraps around.
fn Memory.bits_at(self, record: u64, offset: Size, shift: Int, width: Int) -> u64? {
  require 0 <= shift < 8, 1 <= width <= 64

  start = i128(record) + offset - @base
  end = start + (shift + width + 7) / 8
  if start < 0 or end > @bytes.size { return none }

  field = @bytes[Int(start)..Int(end)]
  var bits = field.first_items(8).load_le64_padded() >> shift

  // A wide bit field that doesn't start on a byte can reach into a ninth.
  if field.size == 9 { bits |= u64(field[8]) <<% (64 - shift) }
  bits & (u64.max_value() >> (64 - width))
}
