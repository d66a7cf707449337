// Simulates a kernel-sized program: its description and its memory after each rebuild, and the
// paths that a monitor asks for. Version 0 is the one that the probes were written for.
import random { Rng }

import probes { Alias, Member, Record, Request, Type }

pub const base: u64 = 0xffff_8880_0000_0000
pub const memory_size = 64 << 20
pub const root = "struct_0"

const record_count = 20_000
const root_count = 20_000
const live_count = 32  // The first records are the ones in memory, and only point to each other.
const stems: List<Text> = ["id", "flags", "nr_pages", "lock", "start_time", "rcu", "last_wakeup_at"]

// What happens to a field after version 0.
type Fate = kept | renamed | removed

data Field { name: Text, type: Type, is_bit_field: Bool, fate: Fate }

fn name_of(record: Int) -> Text { "struct_{record}" }

fn with_width(type: Type, width: Int) -> Type {
  if type is :signed(_) { :signed(width) } else { :unsigned(width) }
}

fn any_integer(edit rng: Rng) -> Type {
  width = 8 << rng.below(4)
  if rng.chance(0.4) { :signed(width) } else { :unsigned(width) }
}

fn any_field(edit rng: Rng, record: Int, number: Int) -> Field {
  // Each record in memory starts with an integer and a pointer, so a path can always go on or end.
  roll = if record < live_count and number < 2 { 99 * (1 - number) } else { rng.below(100) }
  type: Type = match roll {
    0..=11 =>
      :pointer(name_of(rng.below(if record < live_count { live_count } else { record_count })))
    12..=19 => :array(any_integer(edit rng), 2 + rng.below(if record == 0 { 24 } else { 6 }))
    20..=21 => :float32
    22..=23 => :float64
    24..=29 => :unsigned(1 + rng.below(7))
    else => any_integer(edit rng)
  }

  Field {
    name: "{stems[rng.below(stems.size)]}_{number}",
    type,
    is_bit_field: 24 <= roll <= 29,
    fate: if number < 2 or roll < 12 {
      :kept
    } else {
      [Fate.renamed, :removed].get(rng.below(8)) else :kept
    },
  }
}

fn Field.resized(self, edit rng: Rng) -> Type {
  match @type {
    :signed(width) | :unsigned(width) => if @is_bit_field {
      with_width(@type, 1 + (width + rng.below(6)) % 7)
    } else {
      with_width(@type, 8 << ((width.trailing_zeros() - 2 + rng.below(3)) % 4))
    }
    :float32 => :float64
    :float64 => :float32
    else => @type
  }
}

// Each rebuild resizes a quarter of the fields. That changes a fifth, since it skips pointers and
// arrays.
fn fields_of(record: Int, version: Int) -> List<Field> {
  var rng = random.new(u64(record))
  count = if record == 0 { 200 } else { 2 + rng.below(39) }
  var fields = List.filled_by(count, number => any_field(edit rng, record, number))
  for _ in 0..version {
    for edit field in fields {
      if rng.chance(0.25) { field.type = field.resized(edit rng) }
    }
  }

  fields
}

fn bits_in(type: Type) -> Int {
  match type {
    :signed(width) | :unsigned(width) => width
    :float32 => 32
    :array(element, count) => count * bits_in(element)
    else => 64
  }
}

// A number or a pointer in memory. Its usual values have no more than `usual_bits` bits.
data Cell { bit_offset: Int, type: Type, usual_bits: Int }

// Places fields as a C compiler would. The offsets are in bits, from the start of the record.
type Placer { rng: Rng, version: Int, end: Int = 0, cells: List<Cell> = [] }

// Each field comes with the type that it had in version 0.
fn Placer.place(edit self, fields: [(Field, Type)], depth: Int) -> List<Member> {
  decreases 3 - depth

  start = @end
  var members = List<Member>(), at = 0
  while at < fields.size {
    if depth < 3
        and @rng.chance(if depth > 0 { 0.2 } else if fields.size > 40 { 0.07 } else { 0.01 }) {
      inner = fields[at..].first_items(2 + @rng.below(10))
      @end = @end.round_up(64)
      offset = (@end - start) / 8

      // allow(deep-input): the depth stops at 3.
      members.push(:anonymous(offset, @place(inner, depth + 1)))
      at += inner.size
    } else {
      members.push(@place_one(fields[at].0, fields[at].1, start))
      at += 1
    }
  }

  members
}

fn Placer.place_one(edit self, field: Field, original: Type, start: Int) -> Member {
  (item, count) = if field.type is :array(element, length) {
    (copy element, length)
  } else {
    (copy field.type, 1)
  }

  width = bits_in(item)
  offset = if field.is_bit_field { @end } else { @end.round_up(width) }
  usual_bits = min(width, bits_in(original)) - Int(item is :signed(_))
  for n in 0..count {
    @cells.push(Cell { bit_offset: offset + n * width, type: item, usual_bits })
  }

  @end = offset + count * width

  name = if field.fate is :renamed and @version > 0 { "new_{field.name}" } else { field.name }
  if field.is_bit_field {
    :bit_field(name, offset - start, field.type)
  } else {
    :field(name, (offset - start) / 8, field.type)
  }
}

fn lay_out(record: Int, version: Int) -> (Record, List<Cell>) {
  var rng = random.new(u64(version * record_count + record + record_count))
  originals = fields_of(record, 0)
  var fields = List<(Field, Type)>()
  for number, field in fields_of(record, version) {
    if version == 0 or field.fate is not :removed { fields.push((field, originals[number].type)) }
  }

  rng.shuffle(edit fields)
  var placer = Placer { rng, version }
  members = placer.place(fields, 0)
  (Record { name: name_of(record), size: placer.end.round_up(64) / 8, members }, placer.cells)
}

pub fn describe(version: Int) -> List<Record> {
  List.filled_by(record_count, record => lay_out(record, version).0)
}

fn number_of(record: Str) -> Int {
  record.trim_prefix("struct_").to_int() else panic("name_of wrote it")
}

// Fills the memory with records in a random order, and returns the addresses of the root ones.
pub fn fill(edit bytes: [u8], version: Int) -> List<u64> {
  var rng = random.new(u64(version))
  layouts = List.filled_by(live_count, record => lay_out(record, version))
  var kinds = List.filled(root_count, u8(0)), used = root_count * layouts[0].0.size
  while used < bytes.size - 4096 {
    kinds.push(u8(1 + rng.below(live_count - 1)))
    used += layouts[Int(kinds[kinds.size - 1])].0.size
  }

  rng.shuffle(edit kinds)
  var addresses = List.filled(live_count, List<u64>()), at = 0
  for kind in kinds {
    addresses[Int(kind)].push(base + u64(at))
    at += layouts[Int(kind)].0.size
  }

  bytes.fill(0)
  for kind, (_, cells) in layouts {
    for address in addresses[kind] {
      for cell in cells {
        word = Int(address - base) + cell.bit_offset / 8
        bits = any_bits(edit rng, cell, addresses) << (cell.bit_offset % 8)
        bytes.store_le64(word, bytes.load_le64(word) | bits)
      }
    }
  }

  rng.shuffle(edit addresses[0])
  addresses[0]
}

// One pointer in 20 is null and one in 200 is wild. One number in 50 uses all of its bits.
fn any_bits(edit rng: Rng, cell: Cell, addresses: [List<u64>]) -> u64 {
  roll = rng.below(200)
  match cell.type {
    :pointer(record) => match roll {
      0..=9 => 0
      10 => rng.next()
      else => rng.choice(addresses[number_of(record)]) else 0
    }
    :float32 => u64(F32(rng.float()).bits())
    :float64 => if roll < 4 { rng.float().bits() } else { F64(F32(rng.float())).bits() }
    else => rng.next() >> (64 - if roll < 4 { bits_in(cell.type) } else { cell.usual_bits })
  }
}

// A third of the paths are behind pointers, a tenth need an alias and a tenth are absent.
pub fn any_probe(edit rng: Rng) -> (List<Request>, List<Alias>) {
  var requests = List<Request>(), aliases = List<Alias>()
  for _ in 0..8 + rng.below(57) {
    var path = "", record = 0
    for _ in 0..if rng.below(3) == 0 { 1 + rng.below(3) } else { 0 } {
      pointers = fields_of(record, 0).filter(field => field.type is :pointer(_))
      pointer = pointers[rng.below(pointers.size)]
      path.add("{pointer.name}->")
      if pointer.type is :pointer(target) { record = number_of(target) }
    }

    fields = fields_of(record, 0)
    fate = [Fate.renamed, :removed].get(rng.below(10)) else :kept
    field = rng.choice(fields.filter(each => each.fate == fate)) else fields[0]
    path.add(field.name)
    if field.type is :array(_, count) { path.add("[{rng.below(count)}]") }
    if field.fate is :renamed {
      aliases.push(:field(name_of(record), field.name, "new_{field.name}"))
    }

    requests.push(if field.fate is :removed { :optional(path) } else { :required(path) })
  }

  (requests, aliases)
}
