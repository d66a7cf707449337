// The inspected program's memory, and the ways to get at its bytes.

import cursor/low_bits { number_at, word_matches }

import ./meanings { bits_in }

// The memory is little-endian. Its first byte has the address `base`.
pub data Memory { base: u64, bytes: [u8] }

// This is empty if the address is outside the memory.
internal inline fn Memory.bytes_from(self, address: u64) -> [u8] {
  if address < @base or address - @base > u64(@bytes.size) { return @bytes[..0] }
  @bytes[Int(address - @base)..]
}

// Returns none unless all of the field's bytes are in the memory. An address never wraps around.
internal fn Memory.bits_at(self, record: u64, offset: Size, shift: Int, width: Int) -> u64? {
  require 0 <= shift < 8, 1 <= width <= 64
  claim result == bits_in(self, record, 8 * offset + shift, width)
  claim if result is some(bits) { bits & (u64.max_value() >> (64 - width)) == bits }

  start = i128(record) + offset - @base
  end = start + (shift + width + 7) / 8
  if start < 0 or end > @bytes.size { return none }

  field = @bytes[Int(start)..Int(end)]
  var bits = field.first_items(8).load_le64_padded() >> shift
  proof {
    low_bits.padded_load_matches(field.first_items(8).load_le64_padded(), field, 0)
    low_bits.right_shift_matches(field.first_items(8).load_le64_padded(), field, 0, 64, shift)
  }

  // A wide bit field that doesn't start on a byte can reach into a ninth.
  if field.size == 9 { bits |= u64(field[8]) <<% (64 - shift) }
  proof {
    low_bits_are_number(bits, field, shift, width)
    low_bits.slice_has_same_number(@bytes, Int(start), Int(end), shift, width)
  }

  bits & (u64.max_value() >> (64 - width))
}

// Starts to bring a byte of a record into the cache. That's only a hint, so the address may be any
// number, and it does no harm if the arithmetic wraps.
internal inline fn Memory.prefetch(self, record: u64, offset: Size) {
  @bytes.prefetch(Int.wrap(record -% @base) +% offset)
}

// Returns none if any of the word is outside the memory, or if the record starts outside it.
internal inline fn Memory.word_at(self, record: u64, offset: Size) -> u64? {
  if record < @base { return none }
  if record - @base > u64(@bytes.size) { return none }
  @bytes.le64(Int(record - @base) + offset)
}

// One aligned or unaligned load, a shift and a mask give the bits of a field that's inside the
// word.
pub proof fn word_holds_bits(bytes: [u8], at: Int, shift: Int, width: Int) {
  require 0 <= at, at + 8 <= bytes.size, 0 <= shift, 1 <= width, shift + width <= 64

  spec word = bytes.load_le64(at)
  claim number_at(bytes, 8 * at + shift, width)
    == (word >> shift) & (u64.max_value() >> (64 - width))

  low_bits.load_matches(bytes, at)
  low_bits_are_number(word >> shift, bytes, 8 * at + shift, width)
}

proof fn low_bits_are_number(word: u64, bytes: [u8], first: Int, width: Int) {
  require 1 <= width <= 64, word_matches(word, bytes, first, 0, width)
  claim number_at(bytes, first, width) == word & (u64.max_value() >> (64 - width))

  if width < 64 {
    low_bits.field_is_number(word, bytes, first, 0, width)
  } else {
    word_is_number(word, bytes, first)
  }
}

// The library's lemma stops at 63 bits, so this takes the word in halves.
proof fn word_is_number(word: u64, bytes: [u8], first: Int) {
  require word_matches(word, bytes, first, 0, 64)
  claim number_at(bytes, first, 64) == word

  prove number_at(bytes, first, 32) == word & 0xffff_ffff by {
    low_bits.field_is_number(word, bytes, first, 0, 32)
  }

  prove number_at(bytes, first + 32, 32) == (word >> 32) & 0xffff_ffff by {
    low_bits.field_is_number(word, bytes, first, 32, 32)
  }

  low_bits.number_splits(bytes, first, 32, 32)
}
