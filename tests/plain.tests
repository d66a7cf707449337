// A slow and plain way to read a field, one bit at a time. It only shares the package's types.
import ../probes { Binding, Location, Memory, Reading, Scalar }

// Follows a binding's public lists, as a caller with a reader of its own would. It panics unless
// they give each slot exactly one reading.
pub fn read_by_hand(
  binding: Binding,
  memory: Memory,
  root: u64,
  pointer_width: Int,
) -> List<Reading> {
  var readings = List.filled(binding.size, List<Reading>())
  for slot in binding.absent_slots { readings[slot].push(:absent) }
  for group in binding.groups {
    for load in group.loads {
      bit_offset = 8 * load.offset + load.shift
      location = Location { pointers: group.pointers, bit_offset, scalar: load.stored }
      readings[load.slot].push(read(memory, root, pointer_width, location, load.expected))
    }
  }

  readings.map(found => {
    [only] = found else panic("a slot has {found.size} readings")
    only
  })
}

pub fn read(
  memory: Memory,
  root: u64,
  pointer_width: Int,
  location: Location,
  expected: Scalar,
) -> Reading {
  var address = i128(root)
  for offset in location.pointers {
    address = number_at(memory, 8 * (address + offset), pointer_width) else return :unreadable
    if address == 0 { return :null_pointer }
  }

  first_bit = 8 * address + location.bit_offset
  number = number_at(memory, first_bit, width_of(location.scalar)) else return :unreadable
  convert(number, location.scalar, expected)
}

pub fn number_at(memory: Memory, first_bit: i128, width: Int) -> i128? {
  var number = i128(0)
  for bit in reverse 0..width {
    at = (first_bit + bit) / 8 - memory.base
    if at < 0 or at >= memory.bytes.size { return none }
    number = 2 * number + ((memory.bytes[Int(at)] >> Int((first_bit + bit) % 8)) & 1)
  }

  number
}

pub fn convert(bits: i128, stored: Scalar, expected: Scalar) -> Reading {
  width = width_of(stored)
  number = if stored is :signed(_) and bits >= power(width - 1) {
    bits - power(width)
  } else {
    bits
  }

  limit = power(width_of(expected))
  match expected {
    :signed(_) => if -limit <= 2 * number < limit { :signed(Int(number)) } else { :cannot_fit }
    :unsigned(_) => if 0 <= number < limit { :unsigned(u64(number)) } else { :cannot_fit }
    :pointer(_) => if number < limit { :pointer(u64(number)) } else { :cannot_fit }
    :float32 | :float64 => if stored is :float32 {
      :float(F64(F32.from_bits(u32(bits))))
    } else if expected is :float64 or fits_in_float32(u64(bits)) {
      :float(F64.from_bits(u64(bits)))
    } else {
      :cannot_fit
    }
  }
}

// This goes by IEEE 754's formats, where the package converts the number and converts it back. A
// 32-bit float has 24 binary digits in a row, none worth more than 2^127 or less than 2^-149.
fn fits_in_float32(bits: u64) -> Bool {
  (exponent, fraction) = (Int(bits >> 52) % 2048, Int(bits % (1 << 52)))
  if exponent == 2047 { return true }  // An infinity or a NaN.
  if exponent == 0 { return fraction == 0 }
  highest = exponent - 1023
  lowest = highest - 52 + u64(fraction + (1 << 52)).trailing_zeros()
  highest <= 127 and lowest >= -149 and highest - lowest < 24
}

fn width_of(scalar: Scalar) -> Int {
  match scalar {
    :signed(width) | :unsigned(width) => width
    :pointer(width) => width
    :float32 => 32
    :float64 => 64
  }
}

fn power(exponent: Int) -> i128 { i128(1) << exponent }

// Floats are compared by their bits, since a NaN isn't equal to itself, and 0 is equal to -0.
pub fn exactly(reading: Reading) -> (Text, i128) {
  match reading {
    :signed(n) => ("signed", n)
    :unsigned(n) => ("unsigned", n)
    :float(x) => ("float", x.bits())
    :pointer(address) => ("pointer", address)
    else => ("{reading}", 0)
  }
}
