// The lists of offsets and loads that paths are bound to.

import ./decoders { Decoder }
import ./layouts { BitOffset, Width }
import ./meanings { field_in }
import ./memories { Memory }
import ./scalars { Reading, Scalar }
import ./search { Location }

// Where a path was found, and the type that the probe expects there.
pub data Target { location: Location, expected: Scalar }
  where location.scalar.kind() == expected.kind()

// Reads one field into readings[slot]. It starts `shift` bits into the byte at `offset`.
pub type Load {
  pub readonly slot: Size,
  pub readonly offset: Size,
  pub readonly shift: Int where 0 <= it < 8,
  pub readonly stored: Scalar,
  pub readonly expected: Scalar,
  internal readonly word: Word,
  internal readonly decoder: Decoder,
}
  claim @stored.kind() == @expected.kind() and @decoder == Decoder.new(@stored, @expected)
  claim @word == no_word
    or (8 * @word.offset + @word.shift == 8 * @offset + @shift
      and @word.shift + @stored.width() <= 64)

// What the load should read in the record at an address.
pub spec fn Load.reading_in(self, memory: Memory, record: u64) -> Reading {
  field_in(memory, record, 8 * @offset + @shift, @stored, @expected)
}

// The 64 bits that hold a field start at `offset`, and the field starts `shift` bits into them.
pub data Word { offset: Size, shift: Int where 0 <= it < 64 }

// No memory has a word here, so a field that spans nine bytes is always read carefully.
const no_word = Word { offset: 1 << 56, shift: 0 }

// The fields of one record, which is reached by following the pointer at each offset in turn.
pub data Group { pointers: List<Size>, loads: List<Load> }

internal fn Load.new(slot: Size, target: Target) -> Load {
  Location { bit_offset, scalar, .. } = target.location
  Load {
    slot,
    offset: bit_offset / 8,
    shift: bit_offset % 8,
    stored: scalar,
    expected: target.expected,
    word: word_around(bit_offset, scalar.width()),
    decoder: Decoder.new(scalar, target.expected),
  }
}

// Whether this load reads a target, if it's made after following these pointers.
internal fn Load.is_for(self, target: Target, pointers: [Size]) -> Bool {
  location = target.location
  pointers == location.pointers
    and 8 * @offset + @shift == location.bit_offset
    and @stored == location.scalar
    and @expected == target.expected
}

// An aligned word is best, since it doesn't reach into a cache line that the field isn't in.
fn word_around(bit_offset: BitOffset, width: Width) -> Word {
  if bit_offset % 64 + width <= 64 {
    Word { offset: bit_offset / 64 * 8, shift: bit_offset % 64 }
  } else if bit_offset % 8 + width <= 64 {
    Word { offset: bit_offset / 8, shift: bit_offset % 8 }
  } else {
    no_word
  }
}

// This is for the few fields that one 64-bit load can't fetch, such as those at the memory's edges.
internal fn Load.read_carefully(self, memory: Memory, record: u64) -> Reading {
  claim identical(result, @reading_in(memory, record))

  bits = memory.bits_at(record, @offset, @shift, @stored.width()) else return :unreadable
  proof decoders.decodes_exactly(bits, @stored, @expected)
  @decoder.decode(bits)
}

// If a load's word is in the memory, decoding that gives the right reading too.
pub proof fn word_is_enough(load: Load, memory: Memory, record: u64) {
  spec at = record - memory.base + load.word.offset

  require memory.base <= record, at + 8 <= memory.bytes.size

  spec word = memory.bytes.load_le64(at) >> load.word.shift
  claim identical(load.decoder.decode(word), load.reading_in(memory, record))

  memories.word_holds_bits(memory.bytes, at, load.word.shift, load.stored.width())
  decoders.decodes_exactly(word, load.stored, load.expected)
}
