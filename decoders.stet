// Turns a field's stored bits into the value that a probe expects, without ever changing it.
// Whatever depends only on the types is worked out once, when the probe is bound.

import ./scalars { Reading, Scalar }

type Form = signed | unsigned | pointer | float32 | float64 | narrowed_float

// An integer fits if it's one of lowest..=lowest + span, in arithmetic that wraps. That range is
// what the stored and the expected types have in common, so it's never wider than a word, and a
// negative number can't be mistaken for a large one.
pub type Decoder { form: Form, mask: u64, sign_bit: u64, lowest: u64, span: u64 }

internal fn Decoder.new(stored: Scalar, expected: Scalar) -> Decoder {
  require stored.kind() == expected.kind()

  // Whether a float fits depends on its precision, so all of its bit patterns are in range.
  limit = if expected.kind() is :float { stored } else { expected }
  lowest = max(stored.lowest(), limit.lowest())
  Decoder {
    form: form_of(stored, expected),
    mask: u64.max_value() >> (64 - stored.width()),
    sign_bit: u64(-stored.lowest()),
    lowest: u64.wrap(lowest),
    span: u64(min(stored.highest(), limit.highest()) - lowest),
  }
}

table form_of(stored: Scalar, expected: Scalar) -> Form {
  _        | :signed(_)   => :signed
  _        | :unsigned(_) => :unsigned
  _        | :pointer(_)  => :pointer
  :float32 | _            => :float32
  _        | :float64     => :float64
  _        | :float32     => :narrowed_float
}

// The field is in the low bits, and those above it are ignored.
internal inline fn Decoder.decode(self, bits: u64) -> Reading {
  value = ((bits & @mask) ^ @sign_bit) -% @sign_bit  // This extends the sign, if there is one.
  if value -% @lowest > @span { return :cannot_fit }
  match @form {
    :signed => :signed(Int.wrap(value))
    :unsigned => :unsigned(value)
    :pointer => :pointer(value)
    :float32 => :float(F64(F32.from_bits(u32.wrap(bits))))
    :float64 => :float(F64.from_bits(bits))
    :narrowed_float => narrowed(F64.from_bits(bits))
  }
}

fn narrowed(value: F64) -> Reading {
  if value.is_nan() or F64(F32(value)) == value { :float(value) } else { :cannot_fit }
}
