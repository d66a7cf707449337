// Turns a field's stored bits into the value that a probe expects, without ever changing it.
// Whatever depends only on the types is worked out once, when the probe is bound.

import ./meanings { can_hold, converted, stored_value }
import ./scalars { Reading, Scalar }

type Form = signed | unsigned | pointer | float32 | float64 | narrowed_float

// An integer fits if it's one of lowest..=lowest + span, in arithmetic that wraps. That range is
// what the stored and the expected types have in common, so it's never wider than a word, and a
// negative number can't be mistaken for a large one.
pub type Decoder { form: Form, mask: u64, sign_bit: u64, lowest: u64, span: u64 }

internal fn Decoder.new(stored: Scalar, expected: Scalar) -> Decoder {
  require stored.kind() == expected.kind()

  // Whether a float fits depends on its precision, so all of its bit patterns are in range.
  limit = if expected.kind() is :float { stored } else { expected }
  lowest = max(stored.lowest(), limit.lowest())
  Decoder {
    form: form_of(stored, expected),
    mask: u64.max_value() >> (64 - stored.width()),
    sign_bit: u64(-stored.lowest()),
    lowest: u64.wrap(lowest),
    span: u64(min(stored.highest(), limit.highest()) - lowest),
  }
}

table form_of(stored: Scalar, expected: Scalar) -> Form {
  _        | :signed(_)   => :signed
  _        | :unsigned(_) => :unsigned
  _        | :pointer(_)  => :pointer
  :float32 | _            => :float32
  _        | :float64     => :float64
  _        | :float32     => :narrowed_float
}

// The field is in the low bits, and those above it are ignored.
internal inline fn Decoder.decode(self, bits: u64) -> Reading {
  value = extended(bits, @mask, @sign_bit)
  if value -% @lowest > @span { return :cannot_fit }

  // These three need no branch to tell apart, which a match would take.
  if @form is (:signed | :unsigned | :pointer) {
    return if @form is :signed {
      :signed(Int.wrap(value))
    } else if @form is :unsigned {
      :unsigned(value)
    } else {
      :pointer(value)
    }
  }

  match @form {
    :float32 => :float(F64(F32.from_bits(u32.wrap(value))))
    :float64 => :float(F64.from_bits(value))
    else => narrowed(F64.from_bits(value))
  }
}

// Passes on a decoder that gives the same readings. In the common cases some of its fields are
// constants, so a loop in `use` gets a copy for each, without the work that the case doesn't need.
internal inline fn Decoder.specialize<T>(self, use: fn(Decoder) -> T) -> T {
  any = u64.max_value()
  always_fits = @span == @mask
  if always_fits and @form is :unsigned {
    use(Decoder { form: :unsigned, mask: @mask, sign_bit: 0, lowest: 0, span: any })
  } else if always_fits and @form is :pointer {
    use(Decoder { form: :pointer, mask: @mask, sign_bit: 0, lowest: 0, span: any })
  } else if always_fits and @form is :signed {
    use(Decoder { ..self, form: :signed, lowest: 0, span: any })
  } else if @form is :unsigned {
    use(Decoder { ..self, form: :unsigned })
  } else if @form is :signed {
    use(Decoder { ..self, form: :signed })
  } else {
    use(self)
  }
}

// Cuts a field out of its word, and extends its sign if it has a sign bit.
inline fn extended(bits: u64, mask: u64, sign_bit: u64) -> u64 {
  ((bits & mask) ^ sign_bit) -% sign_bit
}

fn narrowed(value: F64) -> Reading {
  if value.is_nan() or F64(F32(value)) == value { :float(value) } else { :cannot_fit }
}

// A decoder gives the right reading for the low bits of a word, whatever is above them.
pub proof fn decodes_exactly(word: u64, stored: Scalar, expected: Scalar) {
  require stored.kind() == expected.kind()

  spec bits = word & (u64.max_value() >> (64 - stored.width()))
  spec decoder = Decoder.new(stored, expected)
  claim identical(decoder.decode(word), converted(bits, stored, expected))

  prove extended(word, decoder.mask, decoder.sign_bit)
    == extended(bits, decoder.mask, decoder.sign_bit)
  if expected.kind() is not :float { integers_are_exact(bits, stored, expected) }
}

// An integer or a pointer reads as exactly what's stored, unless the expected type can't hold that.
pub proof fn integers_are_exact(bits: u64, stored: Scalar, expected: Scalar) {
  require stored.kind() == expected.kind(), expected.kind() is not :float

  spec value = stored_value(bits, stored)
  spec reading = Decoder.new(stored, expected).decode(bits)
  claim (reading is :cannot_fit) == not can_hold(expected, value)
  claim if can_hold(expected, value) {
    match expected {
      :signed(_) => reading is :signed(n) and n == value
      :unsigned(_) => reading is :unsigned(n) and n == value
      else => reading is :pointer(n) and n == value
    }
  }

  extension_is_exact(bits, stored)
}

// A specialized decoder does too, since it gives the same readings.
pub proof fn specializing_changes_nothing(bits: u64, stored: Scalar, expected: Scalar) {
  require stored.kind() == expected.kind()

  spec decoder = Decoder.new(stored, expected)
  claim identical(decoder.specialize(special => special.decode(bits)), decoder.decode(bits))

  if decoder.span == decoder.mask and expected.kind() is not :float {
    full_range_fits(bits, stored, expected)
  }
}

// If the range is as large as the stored type, then it's that type's range, and every value fits.
proof fn full_range_fits(bits: u64, stored: Scalar, expected: Scalar) {
  require stored.kind() == expected.kind(), expected.kind() is not :float

  spec decoder = Decoder.new(stored, expected)

  require decoder.span == decoder.mask

  claim decoder.form is :signed or decoder.sign_bit == 0
  claim extended(bits, decoder.mask, decoder.sign_bit) -% decoder.lowest <= decoder.span

  extension_is_exact(bits, stored)
}

proof fn extension_is_exact(bits: u64, stored: Scalar) {
  spec value = stored_value(bits, stored)
  spec word = extended(bits, u64.max_value() >> (64 - stored.width()), u64(-stored.lowest()))
  claim word == if value < 0 { value + (1 << 64) } else { value }

  // The prover gets there without these, but only by a long search that each importer would repeat.
  if stored is :signed(width) {
    sign_extends(bits, width)
  } else {
    low_bits_remain(bits, stored.width())
  }
}

proof fn low_bits_remain(bits: u64, width: Int) {
  require 1 <= width <= 64
  claim bits & (u64.max_value() >> (64 - width)) == bits % (1 << width) by { cases width }
}

proof fn sign_extends(bits: u64, width: Int) {
  require 1 <= width <= 64

  spec low = bits & (u64.max_value() >> (64 - width))
  spec sign_bit = u64(1) <<% (width - 1)
  claim low == bits % (1 << width) and sign_bit == 1 << (width - 1) and 2 * sign_bit == 1 << width
  claim low ^ sign_bit == if low >= sign_bit { low - sign_bit } else { low + sign_bit } by bits

  low_bits_remain(bits, width)
}
