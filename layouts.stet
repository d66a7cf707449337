// Describes the records of one version of a program, as its debug information would.

pub type Width = Int where 1 <= it <= 64  // In bits.
pub type PointerWidth = Int where it == 32 or it == 64

// Describe a boolean, a character or an enum as the integer that stores it.
pub type Type =
  | signed(Width)
  | unsigned(Width)
  | float32
  | float64
  | pointer(Text)   // This points to the record of that name.
  | opaque_pointer  // This can be read, but not followed.
  | array(Type, Size)
  | record(Text)

// An offset counts from the start of the enclosing record, even if that's anonymous. Members may
// overlap, which is how to describe a union.
pub type Member =
  | field(Text, Size, Type)  // The offset is in bytes.
  | bit_field(Text, Size, Type)  // The offset is in bits, and the lowest bit of a byte comes first.
  | anonymous(Size, List<Member>)  // The offset is in bytes.

// The size is in bytes, and includes any padding at the end.
pub data Record { name: Text, size: Size, members: List<Member> }

pub type Flaw =
  | duplicate_record
  | unknown_record(Text)
  | outside_record
  | bit_field_not_integer
  | partial_byte_element

// The field is none if the flaw is in the record itself, or in an anonymous member.
pub data BadLayout { record: Text, field: Text?, flaw: Flaw }

BadLayout is Shown {
  fn text(self) -> Text {
    subject = if @field is some(field) { "{@record}.{field}" } else { "record {@record}" }
    match @flaw {
      :duplicate_record => "{subject} is described twice"
      :unknown_record(name) => "{subject} refers to record {name}, which isn't described"
      :outside_record => "{subject} goes past the end of the record"
      :bit_field_not_integer => "{subject} is a bit field, but not an integer"
      :partial_byte_element => "{subject} is an array whose elements aren't whole bytes"
    }
  }
}

// A field that can be named from a record, with its offset from the start of that record.
pub data Field { bit_offset: Int, type: Type }

type IndexedRecord { size: Size, fields: Map<Text, List<Field>> }

// A description that has been checked, so each field lies inside its record.
pub type Layout { pub readonly pointer_width: PointerWidth, records: Map<Text, IndexedRecord> }

// The records may come in any order.
pub fn Layout.new(records: [Record], pointer_width: PointerWidth = 64) -> Layout fails BadLayout {
  var layout = Layout { pointer_width, records: Map() }
  for record in records {
    if layout.records.has(record.name) {
      fail BadLayout { record: record.name, field: none, flaw: :duplicate_record }
    }

    layout.records[record.name] = IndexedRecord { size: record.size, fields: Map() }
  }

  for record in records {
    fields = layout.index_fields(record)
    layout.records[record.name] = IndexedRecord { size: record.size, fields }
  }

  layout
}

internal fn Layout.has_record(self, name: Str) -> Bool { @records.has(name) }

// Returns every field of that name in a record, or in the anonymous records inside it.
internal fn Layout.fields_named(self, record: Str, name: Str) -> [Field] {
  @records.get(record)?.fields.get(name) else []
}

// Returns how many bits a field's type, or a part of it, takes up.
internal fn Layout.bit_size(self, type: Type) -> Int {
  @checked_bit_size(type) catch _ { panic("Layout.new checked every field's type") }
}

// Lifts the fields of anonymous records, at any depth, into the record that encloses them.
fn Layout.index_fields(self, record: Record) -> Map<Text, List<Field>> {
  var fields = Map<Text, List<Field>>()
  var pending: List<(Int, [Member])> = [(0, record.members[..])]
  while pending.pop() is some((start, members)) {
    for member in members {
      (name, field) = match member {
        :field(name, offset, type) => (name, Field { bit_offset: 8 * (start + offset), type })
        :bit_field(name, offset, type) => {
          if type is not (:signed(_) | :unsigned(_)) {
            fail BadLayout { record: record.name, field: name, flaw: :bit_field_not_integer }
          }

          (name, Field { bit_offset: 8 * start + offset, type })
        }
        :anonymous(offset, inner) => {
          if start + offset > record.size {
            fail BadLayout { record: record.name, field: none, flaw: :outside_record }
          }

          pending.push((start + offset, inner[..]))
          continue
        }
      }

      @check_field(field, record.size) catch flaw {
        fail BadLayout { record: record.name, field: name, flaw }
      }

      fields.get_or_insert(name, []).push(field)
    }
  }

  fields
}

// A field that went past the end of its record would be read from whatever comes next in memory.
fn Layout.check_field(self, field: Field, record_size: Size) {
  if @checked_bit_size(field.type) > 8 * record_size - field.bit_offset { fail Flaw.outside_record }
}

fn Layout.checked_bit_size(self, type: Type) -> Int {
  match type {
    :signed(width) | :unsigned(width) => width
    :float32 => 32
    :float64 => 64
    :opaque_pointer => @pointer_width
    :pointer(name) => if @records.has(name) {
      @pointer_width
    } else {
      fail Flaw.unknown_record(name)
    }
    :record(name) => 8 * (@records.get(name)?.size else fail Flaw.unknown_record(name))
    :array(element, count) => {
      stride = @checked_bit_size(element)
      if stride % 8 != 0 { fail Flaw.partial_byte_element }
      stride.checked_mul(count) else fail Flaw.outside_record
    }
  }
}
