fn target(take pointers: List<Size>, bit_offset: Int, scalar: Scalar) -> Target? {
  Target { location: Location { pointers, bit_offset, scalar }, expected: scalar }
}

test "fields behind the same pointers share a group, and keep their slots" {
  byte = Scalar.unsigned(8)
  binding = flatten([target([4], 0, byte), none, target([], 8, byte), target([4], 16, byte)], 32)
  expect binding.groups.map(group => group.pointers) == [[4], []]
  expect binding.groups[0].loads.map(load => (load.slot, load.offset)) == [(0, 0), (3, 2)]

  memory = Memory { base: 0x100, bytes: [0, 11, 0, 0, 0x08, 0x01, 0, 0, 22, 0, 33] }
  expect binding.read(memory, 0x100) == [:unsigned(22), :absent, :unsigned(11), :unsigned(33)]
}

test "a bad pointer only spoils the fields behind it" {
  binding = flatten([target([], 64, :signed(8)), target([0], 0, :signed(8)), none], 64)
  (pointer, behind) = each(
    (u64(0), Reading.null_pointer),
    (0xff, :unreadable),
    (0x108, :signed(-7)),
    (0x109, :unreadable),
    (0x1_0000_0108, :unreadable),
    (u64.max_value(), Reading.unreadable),
  )

  bytes = concat([pointer.le_bytes(), [0xf9]])
  expect binding.read(Memory { base: 0x100, bytes }, 0x100) == [:signed(-7), behind, :absent]
}

test "a record that's partly outside the memory gives the fields that are inside" {
  binding = flatten([0, 16, 32].map(offset => target([], offset, :unsigned(16))), 64)
  memory = Memory { base: 0x100, bytes: [1, 2, 3, 4] }
  expect binding.read(memory, 0xff) == [:unreadable, :unsigned(0x0302), :unreadable]
}

test "an address doesn't wrap around" {
  binding = flatten([target([], 16, :unsigned(8))], 64)
  bytes = List.filled(64, u8(5))
  expect binding.read(Memory { base: 0, bytes }, u64.max_value()) == [:unreadable]
  expect binding.read(Memory { base: u64.max_value() - 7, bytes }, 0) == [:unreadable]
  expect binding.read(Memory { base: 0, bytes }, 0) == [:unsigned(5)]
}

test "a bit field can span nine bytes" {
  binding = flatten([target([], 4, :unsigned(64))], 64)
  bytes: List<u8> = [0x1f, 0x32, 0x54, 0x76, 0x98, 0xba, 0xdc, 0xfe, 0xf8]
  expect binding.read(Memory { base: 8, bytes }, 8) == [:unsigned(0x8fed_cba9_8765_4321)]
  expect binding.read(Memory { base: 8, bytes: bytes[..8] }, 8) == [:unreadable]
}

test "nothing is left over from an earlier read" {
  binding = flatten([none, target([], 0, :unsigned(8)), target([0], 0, :unsigned(8))], 64)
  var readings = List.filled(3, Reading.signed(99))
  binding.read_into(Memory { base: 0, bytes: [] }, 0, edit readings)
  expect readings == [:absent, :unreadable, :unreadable]
}
