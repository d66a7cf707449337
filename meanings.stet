// What a reading should be, in the words that the claims use. None of this is ever run.

import cursor/low_bits { number_at }

import ./layouts { PointerWidth }
import ./loads { Target }
import ./memories { Memory }
import ./scalars { Reading, Scalar }

// A root record, and the memory that it's in.
pub spec data Root { memory: Memory, pointer_width: PointerWidth, address: u64 }

// There's a reading for each path, and it's that path's own.
pub spec fn Root.reads_as(self, targets: [Target?], readings: [Reading]) -> Bool {
  opaque

  claim if result { readings.size == targets.size }

  readings.size == targets.size
    and every slot, target in targets { identical(readings[slot], @reading_of(target)) }
}

// The reading for a path, which is none if its field is absent.
pub spec fn Root.reading_of(self, target: Target?) -> Reading {
  Target { location, expected } = target else return :absent
  cursor = @record_behind(location.pointers)
  :pointer(record) = cursor else return cursor
  field_in(@memory, record, location.bit_offset, location.scalar, expected)
}

// A pointer to the record at the end of some pointers, or else why that can't be reached.
pub spec fn Root.record_behind(self, pointers: [Size]) -> Reading {
  claim result is (:pointer(_) | :null_pointer | :unreadable)

  last = pointers.last() else return :pointer(@address)
  cursor = @record_behind(pointers[..pointers.size - 1])
  :pointer(record) = cursor else return cursor
  pointer_in(@memory, record, last, @pointer_width)
}

pub spec fn pointer_in(memory: Memory, record: u64, offset: Int, width: Int) -> Reading {
  address = bits_in(memory, record, 8 * offset, width) else return :unreadable
  if address == 0 { :null_pointer } else { :pointer(address) }
}

// A field's bits, taken one at a time, or none unless all of them are in the memory.
pub spec fn bits_in(memory: Memory, record: u64, bit_offset: Int, width: Int) -> u64? {
  first = 8 * (record - memory.base) + bit_offset
  if first < 0 or first + width > 8 * memory.bytes.size { return none }
  u64.wrap(number_at(memory.bytes, first, width))
}

// The number that a field's bits stand for, in two's complement.
pub spec fn stored_value(bits: u64, stored: Scalar) -> Int {
  count = 1 << stored.width()
  unsigned = bits % count
  if stored is :signed(_) and 2 * unsigned >= count { unsigned - count } else { unsigned }
}

pub spec fn can_hold(type: Scalar, value: Int) -> Bool {
  count = 1 << type.width()
  if type is :signed(_) { -count <= 2 * value < count } else { 0 <= value < count }
}

// The reading for a field that has these bits.
pub spec fn converted(bits: u64, stored: Scalar, expected: Scalar) -> Reading {
  opaque
  if stored is :float32 { return :float(F64(F32.from_bits(u32.wrap(bits)))) }
  if stored is :float64 {
    x = F64.from_bits(bits)
    fits = expected is :float64 or x.is_nan() or F64(F32(x)) == x
    return if fits { :float(x) } else { :cannot_fit }
  }

  value = stored_value(bits, stored)
  if not can_hold(expected, value) { return :cannot_fit }
  match expected {
    :signed(_) => :signed(Int.wrap(value))
    :unsigned(_) => :unsigned(u64.wrap(value))
    else => :pointer(u64.wrap(value))
  }
}

// The reading for a field of the record at an address.
pub spec fn field_in(
  memory: Memory,
  record: u64,
  bit_offset: Int,
  stored: Scalar,
  expected: Scalar,
) -> Reading {
  bits = bits_in(memory, record, bit_offset, stored.width()) else return :unreadable
  converted(bits, stored, expected)
}
