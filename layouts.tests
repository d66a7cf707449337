import random { Rng }

fn layout_of(take members: List<Member>, size: Size = 16) -> Layout {
  Layout.new([Record { name: "task", size, members }])
}

fn offsets(layout: Layout, name: Str) -> List<Int> {
  layout.fields_named("task", name).map(field => field.bit_offset).sorted()
}

test "fields are found inside anonymous records, at any depth" {
  layout = layout_of([
    :field("pid", 0, :signed(32)),
    :anonymous(4, [
      :field("uid", 2, :unsigned(16)),
      :anonymous(8, [:bit_field("frozen", 3, :unsigned(1)), :field("pid", 2, :signed(16))]),
    ]),
  ])

  expect offsets(layout, "uid") == [48]
  expect offsets(layout, "frozen") == [99]
  expect offsets(layout, "pid") == [0, 112]
  expect offsets(layout, "gid").is_empty()
  expect layout.fields_named("thread", "pid").is_empty()
}

test "a record may refer to a later one, or point to itself" {
  layout = Layout.new(
    [
      Record {
        name: "task",
        size: 28,
        members: [
          :field("next", 0, :pointer("task")),
          :field("times", 4, :array(:record("time"), 2)),
        ],
      },
      Record { name: "time", size: 12, members: [] },
    ],
    32,
  )

  expect layout.bit_size(:pointer("task")) == 32
  expect layout.bit_size(:array(:record("time"), 2)) == 192
}

test "a field may reach the end of its record, but not pass it" {
  expect layout_of([:field("a", 8, :float64), :bit_field("b", 125, :signed(3))]) succeeds
  member = each(
    Member.field("a", 9, :float64),
    :field("a", 13, :float32),
    :field("a", 9, :opaque_pointer),
    :field("a", 1, :record("task")),
    :bit_field("a", 126, :signed(3)),
    :field("a", 0, :array(:unsigned(8), 17)),
    :field("a", 0, :array(:array(:unsigned(64), 1 << 56), 1 << 56)),
    :field("a", 1 << 56, :unsigned(8)),
    :anonymous(8, [:field("a", 8, :unsigned(8))]),
  )

  expect layout_of([member]) fails BadLayout { record: "task", field: "a", flaw: :outside_record }
}

fn complaint(records: [Record]) -> Text {
  _ = Layout.new(records) catch e { return "{e}" }
  "accepted"
}

fn complaint_about(take member: Member) -> Text {
  complaint([Record { name: "task", size: 16, members: [member] }])
}

test complaint_about {
  :field("mm", 0, :pointer("mm"))       => "task.mm refers to record mm, which isn't described"
  :field("mm", 0, :record("mm"))        => "task.mm refers to record mm, which isn't described"
  :anonymous(17, [])                    => "record task goes past the end of the record"
  :bit_field("load", 0, :float32)       => "task.load is a bit field, but not an integer"
  :field("a", 0, :array(:signed(4), 2)) => "task.a is an array whose elements aren't whole bytes"
}

test "two records can't share a name" {
  record = Record { name: "task", size: 0, members: [] }
  expect complaint([record, record]) == "record task is described twice"
}

test "a record can't hold itself, but it can point to itself" {
  pid = Member.field("pid", 0, :signed(32))
  task = Record { name: "task", size: 8, members: [pid, :field("self", 0, :record("task"))] }
  expect complaint([task]) == "record task holds itself"
  expect complaint([Record { ..task, members: [pid, :field("self", 0, :pointer("task"))] }])
    == "accepted"
}

fn empty_and_task(pid_at: Size) -> List<Record> {
  [
    Record { name: "empty", size: 0, members: [:field("again", 0, :record("empty"))] },
    Record { name: "task", size: 8, members: [:field("pid", pid_at, :signed(32))] },
  ]
}

test "a record of no size can't hold itself, but any other flaw is reported first" {
  expect complaint(empty_and_task(0)) == "record empty holds itself"
  expect complaint(empty_and_task(5)) == "task.pid goes past the end of the record"
}

fn a_and_b(length: Size) -> List<Record> {
  [
    Record { name: "task", size: 8, members: [:field("pid", 0, :signed(32))] },
    Record { name: "a", size: 8, members: [:anonymous(0, [:field("b", 0, :record("b"))])] },
    Record { name: "b", size: 8, members: [:field("a", 0, :array(:record("a"), length))] },
  ]
}

test "a record can't hold itself through others, but an empty array holds nothing" {
  expect complaint(a_and_b(1)) is ("record a holds itself" | "record b holds itself")
  expect complaint(a_and_b(0)) == "accepted"
}

// The plain way to check a description, with a Map of the fields in each record.
fn plain_fields(records: [Record]) -> Map<Text, Map<Text, List<Field>>> {
  var sizes = Map<Text, Size>()
  for record in records {
    if sizes.has(record.name) {
      fail BadLayout { record: record.name, field: none, flaw: :duplicate_record }
    }

    sizes[record.name] = record.size
  }

  Map.of(records, record => (record.name, plain_index(sizes, record)))
}

fn plain_index(sizes: Map<Text, Size>, record: Record) -> Map<Text, List<Field>> {
  var fields = Map<Text, List<Field>>()
  var pending: List<(Int, [Member])> = [(0, record.members[..])]
  while pending.pop() is some((start, members)) {
    for member in members {
      (name, field) = match member {
        :field(name, offset, type) => (name, Field { bit_offset: 8 * (start + offset), type })
        :bit_field(name, offset, type) => {
          if type is not (:signed(_) | :unsigned(_)) {
            fail BadLayout { record: record.name, field: name, flaw: :bit_field_not_integer }
          }

          (name, Field { bit_offset: 8 * start + offset, type })
        }
        :anonymous(offset, inner) => {
          if start + offset > record.size {
            fail BadLayout { record: record.name, field: none, flaw: :outside_record }
          }

          pending.push((start + offset, inner[..]))
          continue
        }
      }

      plain_check(sizes, field, record.size) catch flaw {
        fail BadLayout { record: record.name, field: name, flaw }
      }

      fields.get_or_insert(name, []).push(field)
    }
  }

  fields
}

fn plain_check(sizes: Map<Text, Size>, field: Field, record_size: Size) {
  if plain_bit_size(sizes, field.type) > 8 * record_size - field.bit_offset {
    fail Flaw.outside_record
  }
}

fn plain_bit_size(sizes: Map<Text, Size>, type: Type) -> Int {
  match type {
    :signed(width) | :unsigned(width) => width
    :float32 => 32
    :float64 | :opaque_pointer => 64
    :pointer(name) => if sizes.has(name) { 64 } else { fail Flaw.unknown_record(name) }
    :record(name) => 8 * (sizes.get(name) else fail Flaw.unknown_record(name))
    :array(element, count) => {
      stride = plain_bit_size(sizes, element)
      if stride % 8 != 0 { fail Flaw.partial_byte_element }
      stride.checked_mul(count) else fail Flaw.outside_record
    }
  }
}

// Everything that a record holds, at any depth.
fn plain_contents(fields: Map<Text, Map<Text, List<Field>>>, record: Text) -> Set<Type> {
  var contents = Set<Type>(), pending: List<Type> = [:record(record)]
  while pending.pop() is some(type) {
    parts: List<Type> = match type {
      :record(name) => fields[name].values().join([]).map(field => field.type)
      :array(element, count) if count > 0 => [element]
      else => []
    }

    for part in parts {
      if not contents.has(part) { pending.push(part) }
      contents.add(part)
    }
  }

  contents
}

// Both versions find the same first flaw, or a record that holds itself, or else the same fields in
// the same order.
fn expect_plain_answers(records: [Record]) {
  plain = plain_fields(records) catch problem {
    _ = Layout.new(records) catch actual {
      expect actual == problem
      return
    }

    panic("it should have been refused")
  }

  endless = plain.keys().filter(name => plain_contents(plain, name).has(:record(name)))
  if not endless.is_empty() {
    expect endless.map(name => "record {name} holds itself").has(complaint(records))
    return
  }

  layout = Layout.new(records)
  for record in records {
    for name in plain[record.name].keys() + names {
      fields = layout.fields_named(record.name, name)
      expect fields == (plain[record.name].get(name) else [])
      expect fields.all(field => field.bit_offset + layout.bit_size(field.type) <= 8 * record.size)
    }
  }
}

test "any description is either accepted or refused" (members: List<Member>, size: Size) {
  expect_plain_answers([Record { name: "task", size, members }])
}

const names: List<Text> = ["", "a", "ab", "b", "größe", "long".repeat(40)]

// Record 0 is small enough to be a field of any other.
fn any_type(edit rng: Rng, record_count: Int) -> Type {
  match rng.below(9) {
    0 => :signed(1 + rng.below(64))
    1 => :unsigned(1 + rng.below(64))
    2 => :float32
    3 => :float64
    4 => :opaque_pointer
    5 => :pointer("r{rng.below(record_count)}")
    6 => :record("r0")
    7 => :array(:array(:pointer("r0"), rng.below(300)), 134)
    else => :array(:signed(8), rng.below(300))
  }
}

fn any_member(edit rng: Rng, record_count: Int, flaw_chance: F64) -> Member {
  name = if rng.chance(0.5) { names[rng.below(names.size)] } else { "field{rng.below(50)}" }
  offset = rng.below(1 << rng.below(50))
  if rng.chance(flaw_chance) { return :bit_field(name, offset, :float32) }
  if rng.chance(flaw_chance) { return :field(name, offset, :pointer("nowhere")) }
  match rng.below(8) {
    0 => :anonymous(
      offset,
      List.filled_by(rng.below(5), _ => any_member(edit rng, record_count, flaw_chance)),
    )
    1 => :bit_field(name, offset, :signed(1 + rng.below(64)))
    else => :field(name, offset, any_type(edit rng, record_count))
  }
}

test "descriptions that fill several shelves give the plain version's answers" (seed: u64) {
  var rng = random.new(seed)
  count = if rng.chance(0.1) { 2 * shelf_size - 1 + rng.below(3) } else { 1 + rng.below(9) }
  flaw_chance = if rng.chance(0.3) { 0.002 } else { 0.0 }
  expect_plain_answers(List.filled_by(count, n => {
    if n == 0 { return Record { name: "r0", size: 3, members: [] } }
    size = if rng.below(count) < 2 { 40 + rng.below(60) } else { rng.below(4) }
    members = List.filled_by(size, _ => any_member(edit rng, count, flaw_chance))
    Record { name: "r{n}", size: 1 << 56, members }
  }))
}

// It has a record of any size, or a pointer to one, in up to three arrays or anonymous records.
fn any_holder(edit rng: Rng, record_count: Int) -> Member {
  name = "r{rng.below(record_count)}"
  var type: Type = if rng.chance(0.2) { :pointer(name) } else { :record(name) }
  for _ in 0..rng.below(3) { type = :array(type, [0, 1, 1, 1, 2][rng.below(5)]) }
  field = Member.field("a", 0, type)
  if rng.chance(0.3) { :anonymous(0, [field]) } else { field }
}

test "just the descriptions in which a record holds itself are refused for that" (seed: u64) {
  var rng = random.new(seed)
  for _ in 0..10 {
    count = 1 + rng.below(6)
    sizes = Map.of_pairs(List.filled_by(count, n => ("r{n}", Size([0, 8, 8, 8, 16][rng.below(5)]))))
    var records = sizes.map((name, size) => {
      var members = List.filled_by(rng.below(4), _ => any_holder(edit rng, count))
      members.retain(member => {
        _ = plain_index(sizes, Record { name, size, members: [member] }) catch _ { return false }
        true
      })

      Record { name, size, members }
    })

    // Sometimes they're on two shelves.
    if rng.chance(0.05) {
      records.append(List.filled_by(shelf_size, n => Record { name: "s{n}", size: 0, members: [] }))
    }

    rng.shuffle(edit records)
    expect_plain_answers(records)
  }
}
