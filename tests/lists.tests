// The types, lists and helpers that the tests of walks share.
import ../probes {
  BoundWalk, Ending, Layout, Member, Memory, Record, Type, Walk, WalkRequest, Walked, Walker,
}

// A memory that owns its bytes.
pub data Image { base: u64, bytes: List<u8> }

pub fn Image.memory(self) -> Memory { Memory { base: @base, bytes: @bytes } }

// There are 256 bytes from 0x1000. Each pointer comes after its address, and a later one wins.
pub fn holding(pointers: [(Int, u64)]) -> Image {
  var bytes = List.filled(256, u8(0))
  for (address, pointer) in pointers { bytes.store_le64(address - 0x1000, pointer) }
  Image { base: 0x1000, bytes }
}

pub fn words_at(base: u64, words: [u64]) -> Image {
  Image { base, bytes: words.flat_map(word => copy word.le_bytes()[..]) }
}

// This is shorter to compare with than a Walked.
pub type Answer = (List<u64>, Ending)

pub fn answer(found: Walked) -> Answer { (found.addresses, found.ending) }

// The owner is at the start of the image, unless it's given.
pub fn walked(bound: BoundWalk, image: Image, limit: Size = 100, owner: u64? = none) -> Answer {
  answer(bound.walk(image.memory(), owner else image.base, limit))
}

pub fn batch(edit walker: Walker, image: Image, limit: Size) -> Answer {
  answer(walker.next_batch(image.memory(), limit))
}

pub fn record(name: Str, size: Size, members: [Member]) -> Record { Record { name, size, members } }

pub const list_head = Type.record("list_head")

// Adds a list_head to the records.
pub fn kernel(records: [Record], next_at: Size = 0) -> Layout {
  pointer = Type.pointer("list_head")
  links: List<Member> = [:field("next", next_at, pointer), :field("prev", 8 - next_at, pointer)]
  Layout(records + [record("list_head", 16, links)])
}

// The ring of a task's children.
pub const family = WalkRequest {
  owner: "task",
  item: "task",
  first: "children.next",
  next: "sibling.next",
  link: "sibling",
  head: "children",
}

pub const optional_family = WalkRequest { ..family, is_optional: true }
pub const children = Member.field("children", 8, list_head)
pub const sibling = Member.field("sibling", 24, list_head)

pub fn expected_kernel() -> Layout {
  kernel([record("task", 40, [:field("pid", 0, :signed(32)), children, sibling])])
}

// A link or a head can move into a wrap.
pub fn task_types(members: [Member]) -> Layout {
  kernel([record("task", 64, members), record("wrap", 24, [:field("node", 8, list_head)])])
}

pub fn family_walk(aliases: [probes.WalkAlias] = [], is_optional: Bool = false) -> Walk {
  Walk(task_types([children, sibling]), WalkRequest { ..family, is_optional }, aliases)
}

// The items of most of the rings that have two.
pub const both: List<u64> = [0x1040, 0x1080]

// In this version, next and prev have changed places, and pid has moved.
pub fn rebuilt_with(members: [Member], others: [Record] = []) -> Layout {
  kernel([record("task", 64, members + [:field("pid", 48, :signed(32))])] + others, next_at: 8)
}

pub const moved_sibling = Member.anonymous(8, [:field("sibling", 8, list_head)])
pub const moved_children = Member.field("children", 32, list_head)

pub fn rebuilt_kernel() -> Layout { rebuilt_with([moved_sibling, moved_children]) }
pub fn bound_ring() -> BoundWalk { Walk(expected_kernel(), family).bind(rebuilt_kernel()) }

// The rebuilt kernel's task at 0x1000 has these children, whose pids are 7, 8 and 9.
pub const all_three: List<u64> = [0x1080, 0x1040, 0x10c0]

pub fn ring_of_three(changes: [(Int, u64)] = []) -> Image {
  ring: List<(Int, u64)> = [(0x1028, 0x1090), (0x1098, 0x1050), (0x1058, 0x10d0), (0x10d8, 0x1020)]
  var image = holding(ring + changes)
  for at, item in all_three {
    image.bytes.store_le32(Int(item - image.base) + 48, u32(7 + at))
  }

  image
}
