import random { Rng }

import ./scalars { Kind, Scalar }
import ./search { Location }
import ./tests/plain { exactly }

fn target(take pointers: List<Size>, bit_offset: Int, scalar: Scalar) -> Target? {
  Target { location: Location { pointers, bit_offset, scalar }, expected: scalar }
}

test "fields behind the same pointers share a group, and keep their slots" {
  byte = Scalar.unsigned(8)
  binding = flatten([target([4], 0, byte), none, target([], 8, byte), target([4], 16, byte)], 32)
  expect binding.groups.map(group => group.pointers) == [[4], []]
  expect binding.groups[0].loads.map(load => (load.slot, load.offset)) == [(0, 0), (3, 2)]

  memory = Memory { base: 0x100, bytes: [0, 11, 0, 0, 0x08, 0x01, 0, 0, 22, 0, 33] }
  expect binding.read(memory, 0x100) == [:unsigned(22), :absent, :unsigned(11), :unsigned(33)]
}

test "a bad pointer only spoils the fields behind it" {
  binding = flatten([target([], 64, :signed(8)), target([0], 0, :signed(8)), none], 64)
  (pointer, behind) = each(
    (u64(0), Reading.null_pointer),
    (0xff, :unreadable),
    (0x108, :signed(-7)),
    (0x109, :unreadable),
    (0x1_0000_0108, :unreadable),
    (u64.max_value(), Reading.unreadable),
  )

  bytes = concat([pointer.le_bytes(), [0xf9]])
  expect binding.read(Memory { base: 0x100, bytes }, 0x100) == [:signed(-7), behind, :absent]
}

test "a record that's partly outside the memory gives the fields that are inside" {
  binding = flatten([0, 16, 32].map(offset => target([], offset, :unsigned(16))), 64)
  memory = Memory { base: 0x100, bytes: [1, 2, 3, 4] }
  expect binding.read(memory, 0xff) == [:unreadable, :unsigned(0x0302), :unreadable]
}

test "an address doesn't wrap around" {
  binding = flatten([target([], 16, :unsigned(8))], 64)
  bytes = List.filled(64, u8(5))
  expect binding.read(Memory { base: 0, bytes }, u64.max_value()) == [:unreadable]
  expect binding.read(Memory { base: u64.max_value() - 7, bytes }, 0) == [:unreadable]
  expect binding.read(Memory { base: 0, bytes }, 0) == [:unsigned(5)]
}

test "a bit field can span nine bytes" {
  binding = flatten([target([], 4, :unsigned(64))], 64)
  bytes: List<u8> = [0x1f, 0x32, 0x54, 0x76, 0x98, 0xba, 0xdc, 0xfe, 0xf8]
  expect binding.read(Memory { base: 8, bytes }, 8) == [:unsigned(0x8fed_cba9_8765_4321)]
  expect binding.read(Memory { base: 8, bytes: bytes[..8] }, 8) == [:unreadable]
}

test "nothing is left over from an earlier read" {
  binding = flatten([none, target([], 0, :unsigned(8)), target([0], 0, :unsigned(8))], 64)
  var readings = List.filled(3, Reading.signed(99))
  binding.read_into(Memory { base: 0, bytes: [] }, 0, edit readings)
  expect readings == [:absent, :unreadable, :unreadable]
}

// The plain way to read: each path by itself, straight from where it was found.
fn plain_read(case: Case, root: u64) -> List<(Text, i128)> {
  case.targets.map(target => {
    Target { location, expected } = target else return exactly(:absent)
    exactly(plain.read(case.memory(), root, case.pointer_width, location, expected))
  })
}

data Case { targets: List<Target?>, pointer_width: PointerWidth, base: u64, bytes: List<u8> }

fn Case.memory(self) -> Memory { Memory { base: @base, bytes: @bytes } }

// Most are in the memory or near it, counting those that would only be if addresses wrapped around.
fn any_address(edit rng: Rng, base: u64) -> u64 {
  match rng.below(16) {
    0 => 0
    1 => rng.next()
    2 => u64.wrap(-rng.below(20))
    3 | 4 => base +% u64.wrap(rng.below(300) - 20)
    else => base +% 8 * u64(rng.below(32))
  }
}

fn any_scalar(edit rng: Rng, kind: Kind) -> Scalar {
  match kind {
    :integer => {
      width = if rng.chance(0.3) { 64 } else { 1 + rng.below(64) }
      if rng.chance(0.5) { :signed(width) } else { :unsigned(width) }
    }
    :float => if rng.chance(0.5) { :float32 } else { :float64 }
    :pointer => :pointer(if rng.chance(0.5) { 32 } else { 64 })
  }
}

// There are few offsets to choose from, so paths often share their first pointers.
fn any_target(edit rng: Rng) -> Target? {
  if rng.chance(0.1) { return none }
  pointers: List<Size> = List.filled_by(rng.below(5), _ => [0, 8, 8, 16, 132][rng.below(5)])
  kind = [Kind.integer, :integer, :float, :pointer][rng.below(4)]
  bit_offset = if rng.chance(0.5) { 8 * rng.below(160) } else { rng.below(200) }
  location = Location { pointers, bit_offset, scalar: any_scalar(edit rng, kind) }
  Target { location, expected: any_scalar(edit rng, kind) }
}

// The memory may start at address 0, end at the last address, or go on past it.
fn any_case(edit rng: Rng) -> Case {
  top = u64.max_value()
  base = [0, 0, 1, 0x1000, 0x1000, 1 << 32, top - 255, top - 127, top][rng.below(9)]
  var bytes = List<u8>()
  for _ in 0..32 { bytes.put_le64(any_address(edit rng, base)) }
  if rng.chance(0.2) { bytes.truncate([0, 1, 7, 8, 9, 253][rng.below(6)]) }
  targets = List.filled_by(rng.below(20), _ => any_target(edit rng))
  Case { targets, pointer_width: if rng.chance(0.3) { 32 } else { 64 }, base, bytes }
}

test "a plan reads what the plain version does" (seed: u64) {
  var rng = random.new(seed)
  case = any_case(edit rng)
  binding = flatten(case.targets, case.pointer_width)
  var readings = List.filled(binding.size, Reading.pointer(case.base))
  for _ in 0..20 {
    root = any_address(edit rng, case.base)
    binding.read_into(case.memory(), root, edit readings)
    expect readings.map(exactly) == plain_read(case, root)
  }
}

test "following the groups by hand gives what read does" (seed: u64) {
  var rng = random.new(seed)
  case = any_case(edit rng)
  binding = flatten(case.targets, case.pointer_width)
  expect Set.of(binding.groups.map(group => group.pointers)).size == binding.groups.size
  for _ in 0..20 {
    root = any_address(edit rng, case.base)
    expect plain.read_by_hand(binding, case.memory(), root, case.pointer_width).map(exactly)
      == binding.read(case.memory(), root).map(exactly)
  }
}

// There are up to three blocks, and some left over.
fn any_roots(edit rng: Rng, base: u64) -> List<u64> {
  List.filled_by(rng.below(4 * block_size), _ => any_address(edit rng, base))
}

test "read_each gives each record the plain version's readings, in order" (seed: u64) {
  var rng = random.new(seed), count = 0
  case = any_case(edit rng)
  roots = any_roots(edit rng, case.base)
  flatten(case.targets, case.pointer_width).read_each(case.memory(), roots, (at, readings) => {
    expect at == count
    expect readings.map(exactly) == plain_read(case, roots[at])
    count += 1
  })

  expect count == roots.size
}

test "in a block, a root at address 0 is read, though a pointer to it is null" {
  binding = flatten([target([], 64, :unsigned(8)), target([0], 64, :unsigned(8))], 64)
  bytes = List.filled(8, u8(0)) + List.filled(24, u8(7))
  binding.read_each(Memory { base: 0, bytes }, List.filled(block_size, u64(0)), (_, readings) => {
    expect readings == [:unsigned(7), :null_pointer]
  })
}

test "read_each has a call for each record, even if there's nothing to read" {
  targets = List<Target?>.filled(each(0, 2), none)
  var count = 0
  flatten(targets, 64)
    .read_each(Memory { base: 0, bytes: [] }, List.filled(70, u64(1)), (_, readings) => {
      expect readings == List.filled(targets.size, Reading.absent)
      count += 1
    })

  expect count == 70
}

data Stopped { at: Size }

test "read_each stops when the caller fails" {
  last = each(5, 69)
  var count = 0
  expect flatten([none], 64)
    .read_each(Memory { base: 0, bytes: [] }, List.filled(70, u64(1)), (at, _) => {
      count += 1
      if at == last { fail Stopped { at } }
    }) fails Stopped { .. }

  expect count == last + 1
}

test "fold gives each record's readings once, in order, however many runs there are" {
  count = each(0, 1, min_run_size, min_run_size + 1, 1000, max_runs * min_run_size + 1)
  binding = flatten([target([], 0, :unsigned(8))], 64)
  bytes = List.filled_by(251, at => u8(at))
  rows = binding.fold(
    Memory { base: 1, bytes },
    List.filled_by(count, at => u64(1 + at % 251)),
    List<(Int, Reading)>(),
    (edit part, at, readings) => part.push((at, readings[0])),
    (edit part, take later) => part.append(later),
  )

  expect rows == List.filled_by(count, at => (at, Reading.unsigned(u64(at % 251))))
}

fn count_until(binding: Binding, last: Size) -> Int {
  binding.fold(
    Memory { base: 0, bytes: [] },
    List.filled(1000, u64(1)),
    0,
    (edit count, at, _) => {
      if at > last { fail Stopped { at } } else { count += 1 }
    },
    (edit count, take later) => { count += later },
  )
}

test "fold fails with the first failure in order" {
  expect count_until(flatten([none], 64), 999) == 1000
  expect count_until(flatten([none], 64), 300) fails Stopped { at: 301 }
}
