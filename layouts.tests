fn layout_of(take members: List<Member>, size: Size = 16) -> Layout {
  Layout.new([Record { name: "task", size, members }])
}

fn offsets(layout: Layout, name: Str) -> List<Int> {
  layout.fields_named("task", name).map(field => field.bit_offset).sorted()
}

test "fields are found inside anonymous records, at any depth" {
  layout = layout_of([
    :field("pid", 0, :signed(32)),
    :anonymous(4, [
      :field("uid", 2, :unsigned(16)),
      :anonymous(8, [:bit_field("frozen", 3, :unsigned(1)), :field("pid", 2, :signed(16))]),
    ]),
  ])

  expect offsets(layout, "uid") == [48]
  expect offsets(layout, "frozen") == [99]
  expect offsets(layout, "pid") == [0, 112]
  expect offsets(layout, "gid").is_empty()
  expect layout.fields_named("thread", "pid").is_empty()
}

test "a record may refer to a later one, or point to itself" {
  layout = Layout.new(
    [
      Record {
        name: "task",
        size: 28,
        members: [
          :field("next", 0, :pointer("task")),
          :field("times", 4, :array(:record("time"), 2)),
        ],
      },
      Record { name: "time", size: 12, members: [] },
    ],
    32,
  )

  expect layout.bit_size(:pointer("task")) == 32
  expect layout.bit_size(:array(:record("time"), 2)) == 192
}

test "a field may reach the end of its record, but not pass it" {
  expect layout_of([:field("a", 8, :float64), :bit_field("b", 125, :signed(3))]) succeeds
  member = each(
    Member.field("a", 9, :float64),
    :field("a", 13, :float32),
    :field("a", 9, :opaque_pointer),
    :field("a", 1, :record("task")),
    :bit_field("a", 126, :signed(3)),
    :field("a", 0, :array(:unsigned(8), 17)),
    :field("a", 0, :array(:array(:unsigned(64), 1 << 56), 1 << 56)),
    :field("a", 1 << 56, :unsigned(8)),
    :anonymous(8, [:field("a", 8, :unsigned(8))]),
  )

  expect layout_of([member]) fails BadLayout { record: "task", field: "a", flaw: :outside_record }
}

fn complaint(records: [Record]) -> Text {
  _ = Layout.new(records) catch e { return "{e}" }
  "accepted"
}

fn complaint_about(take member: Member) -> Text {
  complaint([Record { name: "task", size: 16, members: [member] }])
}

test complaint_about {
  :field("mm", 0, :pointer("mm"))       => "task.mm refers to record mm, which isn't described"
  :field("mm", 0, :record("mm"))        => "task.mm refers to record mm, which isn't described"
  :anonymous(17, [])                    => "record task goes past the end of the record"
  :bit_field("load", 0, :float32)       => "task.load is a bit field, but not an integer"
  :field("a", 0, :array(:signed(4), 2)) => "task.a is an array whose elements aren't whole bytes"
}

test "two records can't share a name" {
  record = Record { name: "task", size: 0, members: [] }
  expect complaint([record, record]) == "record task is described twice"
}

test "any description is either accepted or refused" (members: List<Member>, size: Size) {
  layout = layout_of(members, size) catch _ { return }
  for _, fields in (try layout.records.get("task")).fields {
    expect fields.all(field => field.bit_offset + layout.bit_size(field.type) <= 8 * size)
  }
}
