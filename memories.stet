// The inspected program's memory, and the ways to get at its bytes.

// The memory is little-endian. Its first byte has the address `base`.
pub data Memory { base: u64, bytes: [u8] }

// This is empty if the address is outside the memory.
internal inline fn Memory.bytes_from(self, address: u64) -> [u8] {
  if address < @base or address - @base > u64(@bytes.size) { return @bytes[..0] }
  @bytes[Int(address - @base)..]
}

// Returns none unless all of the field's bytes are in the memory. An address never wraps around.
internal fn Memory.bits_at(self, record: u64, offset: Size, shift: Int, width: Int) -> u64? {
  require 0 <= shift < 8, 1 <= width <= 64

  start = i128(record) + offset - @base
  end = start + (shift + width + 7) / 8
  if start < 0 or end > @bytes.size { return none }

  field = @bytes[Int(start)..Int(end)]
  var bits = field.first_items(8).load_le64_padded() >> shift

  // A wide bit field that doesn't start on a byte can reach into a ninth.
  if field.size == 9 { bits |= u64(field[8]) <<% (64 - shift) }
  bits & (u64.max_value() >> (64 - width))
}

// Starts to bring a byte of a record into the cache. That's only a hint, so the address may be any
// number, and it does no harm if the arithmetic wraps.
internal inline fn Memory.prefetch(self, record: u64, offset: Size) {
  @bytes.prefetch(Int.wrap(record -% @base) +% offset)
}

// Returns none if any of the word is outside the memory, or if the record starts outside it.
internal inline fn Memory.word_at(self, record: u64, offset: Size) -> u64? {
  if record < @base { return none }
  if record - @base > u64(@bytes.size) { return none }
  @bytes.le64(Int(record - @base) + offset)
}
