// Describes the records of one version of a program, as its debug information would.

import parallel

import ./shelves { Shelf }

pub type Width = Int where 1 <= it <= 64  // In bits.
pub type PointerWidth = Int where it == 32 or it == 64
pub type BitOffset = Int where 0 <= it <= 8 << 56  // No record is larger than a Size.

// Each dimension of an array takes room on the stack, here and when a type is compared or hashed.
// This is how many the C++ standard suggests that a compiler should allow.
pub const max_dimensions = 256

// Describe a boolean, a character or an enum as the integer that stores it.
pub type Type =
  | signed(Width)
  | unsigned(Width)
  | float32
  | float64
  | pointer(Text)   // This points to the record of that name.
  | opaque_pointer  // This can be read, but not followed.
  | array(Type, Size)
  | record(Text)

// An offset counts from the start of the enclosing record, even if that's anonymous. Members may
// overlap, which is how to describe a union.
pub type Member =
  | field(Text, Size, Type)  // The offset is in bytes.
  | bit_field(Text, Size, Type)  // The offset is in bits, and the lowest bit of a byte comes first.
  | anonymous(Size, List<Member>)  // The offset is in bytes.

// The size is in bytes, and includes any padding at the end.
pub data Record { name: Text, size: Size, members: List<Member> }

pub type Flaw =
  | duplicate_record
  | unknown_record(Text)
  | outside_record
  | bit_field_not_integer
  | partial_byte_element
  | too_many_dimensions
  | holds_itself

// The field is none if the flaw is in the record itself, or in an anonymous member.
pub data BadLayout { record: Text, field: Text?, flaw: Flaw }

BadLayout is Shown {
  fn text(self) -> Text {
    subject = if @field is some(field) { "{@record}.{field}" } else { "record {@record}" }
    match @flaw {
      :duplicate_record => "{subject} is described twice"
      :unknown_record(name) => "{subject} refers to record {name}, which isn't described"
      :outside_record => "{subject} goes past the end of the record"
      :bit_field_not_integer => "{subject} is a bit field, but not an integer"
      :partial_byte_element => "{subject} is an array whose elements aren't whole bytes"
      :too_many_dimensions => "{subject} is an array of more than {max_dimensions} dimensions"
      :holds_itself => "{subject} holds itself"
    }
  }
}

// A field that can be named from a record, with its offset from the start of that record.
pub data Field { bit_offset: Int, type: Type }

// A description that has been checked, so each field lies inside its record, and no record holds
// itself. The record at position n in `sizes` has its fields on shelf n / shelf_size.
pub type Layout {
  pub readonly pointer_width: PointerWidth,
  sizes: Map<Text, Size>,
  shelves: List<Shelf> = [],
}

const shelf_size = 256

// The records may come in any order.
pub fn Layout.new(records: [Record], pointer_width: PointerWidth = 64) -> Layout fails BadLayout {
  var layout = Layout { pointer_width, sizes: Map() }
  layout.sizes.reserve(records.size)
  for record in records {
    if layout.sizes.put(record.name, record.size) is not none {
      fail BadLayout { record: record.name, field: none, flaw: :duplicate_record }
    }
  }

  // If several shelves have a flaw, this fails with the first.
  shelved = parallel.map(records.chunks(shelf_size).list(), chunk => layout.shelve(chunk))
  var holds = Map<Text, List<Text>>()
  for (shelf, fillings) in take shelved {
    layout.shelves.push(shelf)
    for filling in fillings { holds.get_or_insert(filling.record, []).push(filling.held) }
  }

  if find_self_holder(holds) is some(record) {
    fail BadLayout { record, field: none, flaw: :holds_itself }
  }

  layout
}

// A record, and the one that it holds in a field that fills it. No record holds a larger one, so
// only these few fields can lead from a record back to itself.
data Filling { record: Text, held: Text }

// A pointer, or an array of length 0, holds nothing.
fn held_record(type: Type) -> Text? {
  var inner = type
  while inner is :array(element, count) and count > 0 { inner = element }
  if inner is :record(name) { name } else { none }
}

type Move = enter(Text) | leave(Text)

// Searches depth first, without recursion, since records can be nested to any depth.
fn find_self_holder(take unseen: Map<Text, List<Text>>) -> Text? {
  var pending = unseen.map((record, _) => Move.enter(record)), entered = Set<Text>()
  while pending.pop() is some(move) {
    decreases (unseen.size, pending.size)

    match move {
      :enter(record) => {
        if entered.has(record) { return record }
        held = unseen.swap_remove(record) else continue
        entered.add(record)
        pending.push(:leave(record))
        for inner in held { pending.push(:enter(inner)) }
      }
      :leave(record) => _ = entered.swap_remove(record)
    }
  }

  none
}

internal fn Layout.has_record(self, name: Str) -> Bool { @sizes.has(name) }

// Returns every field of that name in a record, or in the anonymous records inside it.
internal fn Layout.fields_named(self, record: Str, name: Str) -> List<Field> {
  position = @sizes.position(record) else return []
  shelf = @shelves.get(position / shelf_size) else panic("Layout.new shelved every record")
  shelf.fields_named(position % shelf_size, name)
}

// Returns how many bits a field's type, or a part of it, takes up.
internal fn Layout.bit_size(self, type: Type) -> Int {
  @checked_bit_size(type) catch _ { panic("Layout.new checked every field's type") }
}

// Checks each field, and lifts those of anonymous records, at any depth, into the record that
// encloses them.
fn Layout.shelve(self, records: [Record]) -> (Shelf, List<Filling>) {
  claim terminates

  room = records.sum(record => usual_member_size * i128(record.members.size))
  var shelf = Shelf.new(Size.of(room) else 0)  // A shelf grows if it has to.
  var pending = List<(Size, [Member])>(), fillings = List<Filling>()
  for record in records {
    pending.push((0, record.members[..]))
    while pending.pop() is some((start, members)) {
      decreases pending.sum(each => weight(each.1))

      spec rest = pending.sum(each => weight(each.1))
      for at, member in members {
        invariant pending.sum(each => weight(each.1)) < rest + weight(members[..at])

        match member {
          :field(name, offset, type) =>
            @add_field(edit shelf, edit fillings, record, name, 8 * (start + offset), type)
          :bit_field(name, offset, type) => {
            if type is not (:signed(_) | :unsigned(_)) {
              fail BadLayout { record: record.name, field: name, flaw: :bit_field_not_integer }
            }

            @add_field(edit shelf, edit fillings, record, name, 8 * start + offset, type)
          }
          :anonymous(offset, inner) => {
            if start + offset > record.size {
              fail BadLayout { record: record.name, field: none, flaw: :outside_record }
            }

            pending.push((start + offset, inner[..]))
          }
        }
      }
    }

    shelf.close_record()
  }

  shelf.shrink_to_fit()
  (shelf, fillings)
}

// One more than the number of anonymous records among some members, at any depth.
spec fn weight(members: [Member]) -> Int {
  claim result > 0

  1 + members.sum(member => if member is :anonymous(_, inner) { weight(inner) } else { 0 })
}

const usual_member_size = 24  // The bytes that a shelf sets aside for each member, as a guess.

// A field that went past the end of its record would be read from whatever comes next in memory.
inline fn Layout.add_field(
  self,
  edit shelf: Shelf,
  edit fillings: List<Filling>,
  record: Record,
  name: Str,
  bit_offset: Int,
  type: Type,
) {
  require bit_offset >= 0

  bit_size = @checked_bit_size(type) catch problem {
    flaw = match problem {
      Flaw(found) => found
      TooDeep(_) => :too_many_dimensions
    }

    fail BadLayout { record: record.name, field: name, flaw }
  }

  if bit_size > 8 * record.size - bit_offset {
    fail BadLayout { record: record.name, field: name, flaw: :outside_record }
  }

  shelf.add_field(name, bit_offset, type)
  if bit_size == 8 * record.size and held_record(type) is some(held) {
    fillings.push(Filling { record: record.name, held })
  }
}

fn Layout.checked_bit_size(self, type: Type) -> Int {
  max_depth max_dimensions + 1

  match type {
    :signed(width) | :unsigned(width) => width
    :float32 => 32
    :float64 => 64
    :opaque_pointer => @pointer_width
    :pointer(name) => if @sizes.has(name) { @pointer_width } else { fail Flaw.unknown_record(name) }
    :record(name) => 8 * (@sizes.get(name) else fail Flaw.unknown_record(name))
    :array(element, count) => {
      stride = @checked_bit_size(element)
      if stride % 8 != 0 { fail Flaw.partial_byte_element }
      stride.checked_mul(count) else fail Flaw.outside_record
    }
  }
}
