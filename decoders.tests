import ./tests/plain

const ones: u64 = 0xffff_ffff_ffff_ffff

fn decode(bits: u64, stored: Scalar, expected: Scalar) -> Reading {
  Decoder(stored, expected).decode(bits)
}

test decode {
  0xff, :signed(8), :signed(64)                   => :signed(-1)
  0xff, :unsigned(8), :signed(64)                 => :signed(255)
  0xff, :signed(8), :unsigned(64)                 => :cannot_fit
  0xff, :unsigned(8), :signed(8)                  => :cannot_fit
  0x7f, :unsigned(8), :signed(8)                  => :signed(127)
  0xff80, :signed(16), :signed(8)                 => :signed(-128)
  0xff7f, :signed(16), :signed(8)                 => :cannot_fit
  0x0100, :unsigned(16), :unsigned(8)             => :cannot_fit
  0b1111_0101, :unsigned(3), :unsigned(8)         => :unsigned(5)
  0b0000_0101, :signed(3), :signed(8)             => :signed(-3)
  1, :signed(1), :signed(32)                      => :signed(-1)
  ones, :unsigned(64), :unsigned(64)              => :unsigned(ones)
  ones, :unsigned(64), :signed(64)                => :cannot_fit
  ones, :signed(64), :unsigned(64)                => :cannot_fit
  ones, :signed(64), :signed(1)                   => :signed(-1)
  0x8000_0000_0000_0000, :signed(64), :signed(64) => :signed(Int.min_value())
  ones, :pointer(32), :pointer(64)                => :pointer(0xffff_ffff)
  0x1_0000_0000, :pointer(64), :pointer(32)       => :cannot_fit
}

fn as_float32(value: F64) -> Reading { decode(value.bits(), :float64, :float32) }

test "a float is narrowed only if nothing is lost" {
  for value in [0.5, 16_777_216.0, F64.infinity()] { expect as_float32(value) == :float(value) }
  for value in [0.1, 16_777_217.0, 1e300, 1e-300] { expect as_float32(value) == :cannot_fit }
}

test "narrowing follows IEEE 754's formats, for every exponent and every last digit" {
  for exponent in 0..2048 {
    for last_digit in 0..=52 {
      for digits in [u64(1) << last_digit, ones <<% last_digit] {
        bits = (u64(exponent % 2) << 63) | (u64(exponent) << 52) | (digits % (1 << 52))
        expect plain.exactly(decode(bits, :float64, :float32))
          == plain.exactly(plain.convert(bits, :float64, :float32))
      }
    }
  }
}

test "a NaN and a negative zero survive narrowing" {
  expect as_float32(0.0 / 0.0) is :float(nan) and nan.is_nan()
  expect as_float32(-0.0) is :float(zero) and zero.bits() == u64(1) << 63
}

test "a 32-bit float fits either width, however it's stored" (x: F32) {
  expected = each(Scalar.float32, :float64)
  (bits, stored) = each((u64(x.bits()), Scalar.float32), (F64(x).bits(), Scalar.float64))
  :float(value) = decode(bits, stored, expected) else panic("it didn't fit")
  expect if x.is_nan() { value.is_nan() } else { value.bits() == F64(x).bits() }
}

fn plain_decode(bits: u64, stored: Scalar, expected: Scalar) -> Reading {
  (low, high) = plain_range(stored)
  unsigned = i128(bits) % (high - low + 1)
  value = if unsigned > high { unsigned - (high - low + 1) } else { unsigned }
  (lowest, highest) = plain_range(expected)
  if value < lowest or value > highest { return :cannot_fit }
  if expected is :signed(_) { :signed(Int(value)) } else { :unsigned(u64(value)) }
}

fn plain_range(scalar: Scalar) -> (i128, i128) {
  count = i128(1) << scalar.width()
  if scalar is :signed(_) { (-count / 2, count / 2 - 1) } else { (0, count - 1) }
}

test "every pair of integer types agrees with a plain version, at the ends of their ranges" {
  var integers = List<Scalar>()
  for width in 1..=64 { integers.append([:signed(width), :unsigned(width)]) }
  for stored in integers {
    for expected in integers {
      (low, high) = plain_range(stored)
      (lowest, highest) = plain_range(expected)
      for value in [-1, 0, low, high, lowest - 1, lowest, highest, highest + 1] {
        bits = u64.wrap(value)
        reading = plain_decode(bits, stored, expected)
        expect decode(bits, stored, expected) == reading
        expect Decoder(stored, expected).specialize(special => special.decode(bits)) == reading
      }
    }
  }
}
