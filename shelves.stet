// Stores the fields of many records in a few bytes each. A description has far more fields than any
// probe asks for, so they're cheap to add, and are only unpacked when they're looked up.

import leb128

import ./layouts { Field, Type, max_dimensions }

// A record with more fields than this has them sorted by name, and a smaller one is just scanned.
const max_scanned = 64

// The fields of some records, which are numbered from 0 in the order that they were added. A field
// is its name, its offset and its type, and numbers are in LEB128.
pub type Shelf {
  bytes: List<u8> = [],
  starts: List<Size> = [0],  // Where each record starts, and then where the open one does.
  by_name: Map<Int, List<Size>> = Map(),  // Where each of a large record's fields starts.
  open_count: Int = 0,  // The open record's fields, up to one more than max_scanned.
}

// It has room for this many bytes before it has to grow.
pub fn Shelf.new(room: Size) -> Shelf {
  var shelf = Shelf {}
  shelf.bytes.reserve(room)
  shelf
}

// Adds a field to the open record.
pub inline fn Shelf.add_field(edit self, name: Str, bit_offset: Int, type: Type) {
  require bit_offset >= 0

  put_text(edit @bytes, name)
  leb128.put(edit @bytes, u64(bit_offset))
  put_type(edit @bytes, type) catch _ { damaged() }
  @open_count = min(@open_count, max_scanned) + 1
}

// Closes the open record, and opens the next.
pub fn Shelf.close_record(edit self) {
  record = @starts.size - 1
  @starts.push(@bytes.size)
  if @open_count > max_scanned {
    var fields = List<Size>()
    @scan(record, (start, _) => fields.push(start))
    fields.sort_by(start => @name_at(start))
    @by_name[record] = fields
  }

  @open_count = 0
}

pub fn Shelf.shrink_to_fit(edit self) {
  @bytes.shrink_to_fit()
  @starts.shrink_to_fit()
}

// The fields come in the order that they were added.
pub fn Shelf.fields_named(self, record: Int, name: Str) -> List<Field> {
  var found = List<Field>()
  if @by_name.get(record) is some(sorted) {
    for start in sorted[sorted.partition_point(each => @name_at(each) < name.bytes)..] {
      if @name_at(start) != name.bytes { break }
      found.push(@field_at(start))
    }
  } else {
    @scan(record, (start, its_name) => if its_name == name.bytes { found.push(@field_at(start)) })
  }

  found
}

// Calls `visit` with the start and the name of each of a record's fields.
fn Shelf.scan(self, record: Int, visit: fn(Size, [u8])) {
  var at: Int = @starts.get(record) else damaged()
  end = @starts.get(record + 1) else damaged()
  while at < end {
    decreases end - at

    start = at
    visit(start, next_text(@bytes, edit at))
    _ = next_number(@bytes, edit at)
    skip_type(@bytes, edit at)
  }
}

fn Shelf.name_at(self, start: Size) -> [u8] {
  var at: Int = start
  next_text(@bytes, edit at)
}

fn Shelf.field_at(self, start: Size) -> Field {
  var at: Int = start
  _ = next_text(@bytes, edit at)
  bit_offset = next_number(@bytes, edit at)
  Field { bit_offset, type: next_type(@bytes, edit at) catch _ { damaged() } }
}

// A type starts with a byte. Up to 64 it's a signed width, and up to 128 it's 64 more than an
// unsigned one. A record's name follows the tags that need one, and an array's count and element
// follow its tag.
const float32_tag = 129
const float64_tag = 130
const opaque_pointer_tag = 131
const pointer_tag = 132
const record_tag = 133
const array_tag = 134

fn put_type(edit bytes: List<u8>, type: Type) {
  max_depth max_dimensions + 1

  match type {
    :signed(width) => bytes.push(u8(width))
    :unsigned(width) => bytes.push(u8(64 + width))
    :float32 => bytes.push(float32_tag)
    :float64 => bytes.push(float64_tag)
    :opaque_pointer => bytes.push(opaque_pointer_tag)
    :pointer(name) | :record(name) => {
      bytes.push(if type is :pointer(_) { pointer_tag } else { record_tag })
      put_text(edit bytes, name)
    }
    :array(element, count) => {
      bytes.push(array_tag)
      leb128.put(edit bytes, u64(count))
      put_type(edit bytes, element)
    }
  }
}

fn next_type(bytes: [u8], edit at: Int) -> Type {
  max_depth max_dimensions + 1

  tag = next_byte(bytes, edit at)
  match tag {
    1..=64 => :signed(Int(tag))
    65..=128 => :unsigned(Int(tag) - 64)
    shelves.float32_tag => :float32
    shelves.float64_tag => :float64
    shelves.opaque_pointer_tag => :opaque_pointer
    shelves.pointer_tag => :pointer(next_text(bytes, edit at).utf8_lossy())
    shelves.record_tag => :record(next_text(bytes, edit at).utf8_lossy())
    else => {
      count = Size.of(next_number(bytes, edit at)) else damaged()
      :array(next_type(bytes, edit at), count)
    }
  }
}

fn skip_type(bytes: [u8], edit at: Int) {
  claim at > old at

  var tag = next_byte(bytes, edit at)
  while tag == array_tag {
    decreases bytes.size - at

    _ = next_number(bytes, edit at)
    tag = next_byte(bytes, edit at)
  }

  if tag == pointer_tag or tag == record_tag { _ = next_text(bytes, edit at) }
}

inline fn put_text(edit bytes: List<u8>, text: Str) {
  leb128.put(edit bytes, u64(text.size))
  bytes.extend(text)
}

fn next_text(bytes: [u8], edit at: Int) -> [u8] {
  claim old at < at <= bytes.size

  size = next_number(bytes, edit at)
  if size > bytes.size - at { damaged() }
  at += size
  bytes[at - size..at]
}

fn next_number(bytes: [u8], edit at: Int) -> Int {
  claim result >= 0 and 0 <= old at < at <= bytes.size

  Int.of(leb128.read(bytes, edit at) else damaged()) else damaged()
}

inline fn next_byte(bytes: [u8], edit at: Int) -> u8 {
  byte = bytes.get(at) else damaged()
  at += 1
  byte
}

fn damaged() -> never {
  panic("a shelf only takes checked fields, and reads what it wrote")
}
