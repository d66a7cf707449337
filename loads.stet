// The lists of offsets and loads that paths are bound to.

import ./decoders { Decoder }
import ./memories { Memory }
import ./scalars { Reading, Scalar }
import ./search { Location }

// Where a path was found, and the type that the probe expects there.
pub data Target { location: Location, expected: Scalar }
  where location.scalar.kind() == expected.kind()

// Reads one field into readings[slot]. It starts `shift` bits into the byte at `offset`.
pub type Load {
  pub readonly slot: Size,
  pub readonly offset: Size,
  pub readonly shift: Int where 0 <= it < 8,
  pub readonly stored: Scalar,
  pub readonly expected: Scalar,
  internal readonly word: Word,
  internal readonly decoder: Decoder,
}

// The 64 bits that hold a field start at `offset`, and the field starts `shift` bits into them.
pub data Word { offset: Size, shift: Int where 0 <= it < 64 }

// No memory has a word here, so a field that spans nine bytes is always read carefully.
const no_word = Word { offset: 1 << 56, shift: 0 }

// The fields of one record, which is reached by following the pointer at each offset in turn.
pub data Group { pointers: List<Size>, loads: List<Load> }

internal fn Load.new(slot: Size, target: Target) -> Load {
  Location { bit_offset, scalar, .. } = target.location
  Load {
    slot,
    offset: bit_offset / 8,
    shift: bit_offset % 8,
    stored: scalar,
    expected: target.expected,
    word: word_around(bit_offset, scalar.width()),
    decoder: Decoder.new(scalar, target.expected),
  }
}

// An aligned word is best, since it doesn't reach into a cache line that the field isn't in.
fn word_around(bit_offset: Int, width: Int) -> Word {
  if bit_offset % 64 + width <= 64 {
    Word { offset: bit_offset / 64 * 8, shift: bit_offset % 64 }
  } else if bit_offset % 8 + width <= 64 {
    Word { offset: bit_offset / 8, shift: bit_offset % 8 }
  } else {
    no_word
  }
}

// This is for the few fields that one 64-bit load can't fetch, such as those at the memory's edges.
internal fn Load.read_carefully(self, memory: Memory, record: u64) -> Reading {
  @decoder.decode(memory.bits_at(record, @offset, @shift, @stored.width()) else return :unreadable)
}
