import ./loads { Load, Target }
import ./search { Location }

fn group(take pointers: List<Size>, slot: Size) -> Group {
  location = Location { pointers, bit_offset: 0, scalar: :unsigned(8) }
  Group { pointers, loads: [Load(slot, Target { location, expected: :unsigned(8) })] }
}

test "a shared pointer is followed once, and the longest chain starts first" {
  plan = Plan([group([8], 0), group([16, 24], 1), group([16, 32], 2)])
  expect plan.root.hops.map(hop => (hop.offset, hop.to)) == [(16, 2), (8, 0)]
  expect plan.deeper.size == 2
  expect plan.deeper[0].hops.map(hop => (hop.from, hop.offset, hop.to)) == [(2, 24, 1), (2, 32, 2)]
}

test "the lines cover every offset, wherever the record starts" (bytes: List<u8>, start: u8) {
  offsets: List<Size> = bytes.map(byte => 3 * Int(byte))
  covered = lines_of(offsets).map(line => (start + line) / 64)
  expect Set.of(covered) == Set.of(offsets.map(offset => (start + offset) / 64))
}

expect lines_of([72, 0, 8, 8, 64, 128, 400]) == [0, 64, 128, 400]
