// Binds random probes to random versions, and compares the package with the model.
import random { Rng }

import ../probes { Alias, Binding, Layout, Member, Memory, Probe, Reading, Record, Request, Type }
import ./draws { pick }
import ./model { Move, Program, Rename, Spot, Verdict, written }
import ./plain { exactly }

// Those of numbers and pointers come first.
const names: List<Text> = [
  "count", "total", "load", "next", "cookie", "part", "parts", "items", "grid",
]

const value_names = 5

fn any_integer(edit rng: Rng) -> Type {
  width = if rng.chance(0.5) { pick(edit rng, [8, 16, 32, 64]) } else { 1 + rng.below(64) }
  if rng.chance(0.5) { :signed(width) } else { :unsigned(width) }
}

fn any_float(edit rng: Rng) -> Type {
  if rng.chance(0.5) { :float32 } else { :float64 }
}

fn any_element(edit rng: Rng) -> Type {
  width = pick(edit rng, [8, 16, 24, 32, 64])
  if rng.chance(0.5) { :signed(width) } else { :unsigned(width) }
}

// A part can't hold a part, or anything else that's larger than 8 bytes.
fn usual_type(edit rng: Rng, root: Str, name: Str, is_in_part: Bool) -> Type {
  match name {
    "load" => any_float(edit rng)
    "next" => if rng.chance(0.1) { :opaque_pointer } else { :pointer(root) }
    "cookie" => if rng.chance(0.7) { :opaque_pointer } else { :pointer("part") }
    "part" => if is_in_part or rng.chance(0.2) { :pointer("part") } else { :record("part") }
    "parts" if not is_in_part => :array(:record("part"), 1 + rng.below(2))
    "items" if is_in_part => :array(:unsigned(16), rng.below(4))
    "items" => :array(any_element(edit rng), 1 + rng.below(4))
    "grid" if not is_in_part =>
      :array(:array(any_element(edit rng), 2 + rng.below(2)), 1 + rng.below(3))
    else => any_integer(edit rng)
  }
}

fn any_members(edit rng: Rng, root: Str, is_in_part: Bool, depth: Int) -> List<Member> {
  var members = List<Member>()
  for usual_name in names {
    if rng.chance(if depth == 0 { 0.2 } else { 0.8 }) { continue }
    name = if rng.chance(0.15) { pick(edit rng, names) } else { usual_name }
    like = if rng.chance(0.05) { pick(edit rng, names) } else { name }
    type = usual_type(edit rng, root, like, is_in_part)
    member: Member = if depth < 2 and rng.chance(0.2) {
      :anonymous(8 * rng.below(2), any_members(edit rng, root, is_in_part, depth + 1))
    } else if type is (:signed(_) | :unsigned(_)) and rng.chance(0.3) {
      :bit_field(name, rng.below(128), type)
    } else {
      :field(name, if rng.chance(0.1) { rng.below(17) } else { 8 * rng.below(3) }, type)
    }

    members.push(member)
  }

  members
}

fn program(edit rng: Rng, root: Str, take node: List<Member>, take part: List<Member>) -> Program {
  Program {
    records: [
      Record { name: root, size: 112, members: node },
      Record { name: "part", size: 40, members: part },
    ],
    pointer_width: pick(edit rng, [32, 64]),
    root,
  }
}

// The root may have been renamed, and another record may have one of its names.
fn any_running(edit rng: Rng) -> Program {
  root = pick(edit rng, ["node", "node", "node", "vertex"])
  node = any_members(edit rng, root, false, 0)
  part = any_members(edit rng, root, true, 0)
  var running = program(edit rng, root, node, part)
  if rng.chance(0.15) {
    name = if root == "node" { "vertex" } else { "node" }
    running.records.push(Record { name, size: 112, members: any_members(edit rng, root, false, 0) })
  }

  running
}

fn any_expected(edit rng: Rng) -> Program {
  part: List<Member> = [
    :field("count", 0, any_integer(edit rng)),
    :field("total", 0, any_integer(edit rng)),
    :field("load", 0, any_float(edit rng)),
    :field("next", 0, :pointer("node")),
    :field("cookie", 0, usual_type(edit rng, "node", "cookie", true)),
    :field("items", 0, :array(any_element(edit rng), 3)),
  ]

  var node = part + [
    :field("part", 0, :record("part")),
    :field("parts", 0, :array(:record("part"), 2)),
    :field("grid", 0, :array(:array(any_element(edit rng), 3), 2)),
  ]

  // A name may be repeated. A path can go a little way into a stub, but few can end there.
  for name in names {
    if rng.chance(0.9) { continue }
    stub = Type.record("stub")
    like: List<Type> = match name {
      "part" => [stub]
      "parts" => [:array(stub, 2)]
      else => [:pointer("stub"), :opaque_pointer, any_integer(edit rng)]
    }

    node.push(:field(name, pick(edit rng, [0, 0, 8]), pick(edit rng, like)))
  }

  var expected = program(edit rng, "node", node, part)
  stub_members: List<Member> = [:field("next", 0, :signed(8)), :field("items", 0, :signed(8))]
  expected.records.push(Record { name: "stub", size: 8, members: stub_members })
  expected
}

fn any_path(edit rng: Rng) -> List<Move> {
  var path = List<Move>()
  loop {
    if rng.chance(0.1) {
      return path + [:name("grid"), :item(rng.below(2)), :item(rng.below(3))]
    }

    if rng.chance(0.15) {
      path.push(:name("part"))
    } else if rng.chance(0.15) {
      path.append([:name("parts"), :item(rng.below(2))])
    }

    if path.size > 6 or rng.chance(0.7) { break }
    path.append([:name("next"), :arrow])
  }

  if rng.chance(0.15) { return path + [:name("items"), :item(rng.below(3))] }
  path + [:name(pick(edit rng, names[..value_names]))]
}

const known_renames: List<Rename> = [
  Rename { record: "node", from: [:name("count")], to: [:name("total")] },
  Rename { record: "part", from: [:name("total")], to: [:name("count")] },
  Rename { record: "node", from: [:name("load")], to: [:name("part"), :name("load")] },
  Rename { record: "node", from: [:name("total")], to: [:name("next"), :arrow, :name("total")] },
  Rename { record: "node", from: [:name("next")], to: [:name("part"), :name("next")] },
  Rename { record: "node", from: [:name("part")], to: [:name("parts"), :item(0)] },
  Rename { record: "node", from: [:name("part"), :name("count")], to: [:name("count")] },
  Rename { record: "node", from: [:name("items")], to: [:name("grid"), :item(1)] },
  Rename { record: "node", from: [:name("items"), :item(0)], to: [:name("count")] },
  Rename { record: "part", from: [:name("cookie")], to: [:name("next")] },
  Rename { record: "stub", from: [:name("next")], to: [:name("cookie")] },
  Rename { record: "stub", from: [:name("items")], to: [:name("grid"), :item(0)] },
  // These allow a second kind for a field, on the way or at the end.
  Rename {
    record: "node",
    from: [:name("part"), :name("total")],
    to: [:name("part"), :arrow, :name("total")],
  },
  Rename {
    record: "node",
    from: [:name("next"), :arrow, :name("part"), :name("load")],
    to: [:name("next"), :arrow, :name("part"), :arrow, :name("load")],
  },
  Rename { record: "node", from: [:name("parts"), :item(1)], to: [:name("parts")] },
  Rename { record: "part", from: [:name("items"), :item(2)], to: [:name("items")] },
  Rename { record: "node", from: [:name("count")], to: [:name("count"), :name("total")] },
]

fn alias_of(rename: Rename) -> Alias {
  :field(rename.record, written(rename.from), written(rename.to))
}

const top = u64.max_value()

// The memory may start at address 0, or cross the last address of either pointer width.
const bases: List<u64> = [0, 1, 0x1000, 0x1000, (1 << 32) - 128, 1 << 40, top - 255, top - 127]

// Most words are addresses in or near the memory, so that pointers lead somewhere.
fn any_bytes(edit rng: Rng, base: u64) -> List<u8> {
  var bytes = List<u8>()
  for _ in 0..32 {
    bytes.put_le64(match rng.below(9) {
      0 => 0
      1 => rng.next()
      2 => u64.wrap(-rng.below(300))
      3 => F64(F32.from_bits(u32.wrap(rng.next()))).bits() ^ (u64(rng.below(2)) << rng.below(30))
      4 => base +% u64.wrap(rng.below(280) - 16)
      else => base +% 8 * u64(rng.below(32))
    })
  }

  bytes
}

fn layout_of(program: Program) -> Layout { Layout(program.records, program.pointer_width) }

// Two versions, and the aliases and paths to try on them.
data Case {
  expected: Program,
  running: Program,
  root_aliases: List<Text>,
  roots: List<Text>,  // The running records that the probe could take for its root.
  renames: List<Rename>,
  bad_renames: List<Rename>,  // These have two meanings in the expected types.
  questions: List<Question>,
}

data Question { path: List<Move>, is_optional: Bool }

fn Question.request(self) -> Request {
  if @is_optional { :optional(written(@path)) } else { :required(written(@path)) }
}

fn any_case(edit rng: Rng) -> Case {
  expected = any_expected(edit rng)
  var running = any_running(edit rng)
  chosen = known_renames.filter(_ => rng.chance(0.25))
  renames = chosen.filter(rename => model.has_one_meaning(expected, rename.record, rename.from))
  bad_renames = chosen.filter(rename => not renames.has(rename))
  root_aliases = List<Text>.filled(rng.below(3), "vertex")
  roots = model.possible_roots(running, root_aliases + ["node"])
  if roots is [only] { running.root = only }
  questions =
    List.filled_by(12, _ => Question { path: any_path(edit rng), is_optional: rng.chance(0.5) })
  Case { expected, running, root_aliases, roots, renames, bad_renames, questions }
}

fn Case.probe(self, requests: [Request]) -> Probe {
  aliases = @root_aliases.map(name => Alias.root(name)) + @renames.map(alias_of)
  Probe(layout_of(@expected), "node", requests, aliases)
}

// What the model says of a question.
type Fate = mistake | refused(Verdict) | found(Spot) | absent

fn Case.fate_of(self, question: Question) -> Fate {
  if not model.has_one_meaning(@expected, "node", question.path) { return :mistake }
  verdict: Verdict = if @roots.is_empty() {
    :missing
  } else {
    model.judge(@expected, @running, question.path, @renames)
  }

  match verdict {
    :found(spot) => :found(spot)
    :missing if question.is_optional => :absent
    else => :refused(verdict)
  }
}

// Returns the name of each outcome that came up, and of each rare input that a path was found with.
fn compare_once(edit rng: Rng) -> List<Text> {
  case = any_case(edit rng)
  for rename in case.bad_renames {
    expect Probe(layout_of(case.expected), "node", [], [alias_of(rename)]) fails :ambiguous_path(_)
  }

  if case.roots.size > 1 {
    probe = case.probe([:optional("parts[0].count")])
    expect probe.bind(layout_of(case.running)) fails :ambiguous_root("node", "vertex")
    return ["ambiguous root"]
  }

  judged = case.questions.map(question => (question, case.fate_of(question)))
  binding = compare_binding(case, judged)
  readings = compare_readings(edit rng, case, judged, binding)
  judged.flat_map(((question, fate)) => outcome_names(case, question, fate)) + readings
}

// Each path that should be refused is tried after all those so far that shouldn't. Returns the
// binding of all that shouldn't.
fn compare_binding(case: Case, judged: [(Question, Fate)]) -> Binding {
  running = layout_of(case.running)
  var accepted = List<Request>()
  for (question, fate) in judged {
    request = question.request()
    match fate {
      :found(_) | :absent => accepted.push(request)
      :mistake => {
        expect Probe(layout_of(case.expected), "node", [request]) fails :ambiguous_path(_)
      }
      :refused(verdict) => {
        probe = case.probe(accepted + [request])
        expect refusal(probe, running) == (verdict, written(question.path))
      }
    }
  }

  case.probe(accepted).bind(running)
}

// Reads three records from a random memory. Returns the names of the first one's readings.
fn compare_readings(
  edit rng: Rng,
  case: Case,
  judged: [(Question, Fate)],
  binding: Binding,
) -> List<Text> {
  base = pick(edit rng, bases)
  bytes = any_bytes(edit rng, base)
  memory = Memory { base, bytes }
  addresses = List.filled_by(3, _ => base +% u64.wrap(8 * rng.below(34) - 8))
  rows = addresses.map(address => judged.filter_map(((question, fate)) => match fate {
    :found(spot) => {
      wanted = model.type_at(case.expected, question.path)
      some(exactly(model.read(case.expected, wanted, case.running, spot, memory, address)))
    }
    :absent => some(exactly(:absent))
    :mistake | :refused(_) => none
  }))

  expect_rows(binding, case.running.pointer_width, memory, addresses, rows)
  rows[0].map(reading => reading.0)
}

// These are only counted, to show how wide the random cases are.
fn outcome_names(case: Case, question: Question, fate: Fate) -> List<Text> {
  match fate {
    :mistake => ["ambiguous probe"]
    :refused(verdict) => ["{verdict}"]
    :found(_) => {
      rare: List<Text> = ["cookie", "items", "grid"]
      rare.filter(name => written(question.path).contains(name))
        + if case.running.root == "node" { [] } else { ["renamed root"] }
    }
    :absent => {
      has_second_kind = not case.roots.is_empty()
        and model.trips_a_spelling(case.expected, case.running, question.path, case.renames)
      if has_second_kind { ["second kind"] } else { [] }
    }
  }
}

// Every way to read gives these rows, one for each address.
fn expect_rows(
  binding: Binding,
  pointer_width: Int,
  memory: Memory,
  addresses: [u64],
  rows: [List<(Text, i128)>],
) {
  for at, address in addresses {
    expect binding.read(memory, address).map(exactly) == rows[at]
    expect plain.read_by_hand(binding, memory, address, pointer_width).map(exactly) == rows[at]
  }

  // There are enough of these to be read in a block.
  many = List.filled_by(33, at => addresses[at % addresses.size])
  binding.read_each(memory, many, (at, row) => { expect row.map(exactly) == rows[at % rows.size] })
  right_count = binding.fold(
    memory,
    many,
    0,
    (edit count, at, row) => if row.map(exactly) == rows[at % rows.size] { count += 1 },
    (edit count, take later) => { count += later },
  )

  expect right_count == many.size
}

fn refusal(probe: Probe, running: Layout) -> (Verdict, Text) {
  _ = probe.bind(running) catch e {
    return match e {
      :missing(path) => (:missing, path)
      :wrong_kind(path) => (:wrong_kind, path)
      :ambiguous(path, _, _) => (:ambiguous, path)
      :ambiguous_root(_, _) => panic("only one record has a name of the root")
    }
  }

  panic("it should have been refused")
}

test "binding and reading agree with the model" (seed: u64) {
  var rng = random.new(seed)
  for _ in 0..10 { _ = compare_once(edit rng) }
}

test "the random cases reach all four refusals, all eight readings and the rarer inputs" {
  var rng = random.new(1), counts = Map<Text, Int>()
  for _ in 0..500 {
    for outcome in compare_once(edit rng) { counts.increment(outcome) }
  }

  refusals = ["missing", "wrong_kind", "ambiguous", "ambiguous root"]
  values = ["signed", "unsigned", "float", "pointer"]
  others = ["absent", "cannot fit", "behind a null pointer", "unreadable"]
  inputs = ["cookie", "items", "grid", "renamed root", "second kind", "ambiguous probe"]
  wanted = refusals[..] + values + others + inputs
  expect counts.size == wanted.size
  for name in wanted { expect counts[name] >= 10 }
}

fn with_some_opaque(edit rng: Rng, members: [Member]) -> List<Member> {
  members.map(member => match member {
    :field(name, offset, :pointer(_)) if rng.chance(0.3) => :field(name, offset, :opaque_pointer)
    :anonymous(offset, inner) => :anonymous(offset, with_some_opaque(edit rng, inner))
    else => member
  })
}

// This needs no model. A description that says less can't be a reason to be sure of more.
test "a path that's bound without some pointers' types is bound in the same way with them" (
  seed: u64,
) {
  var rng = random.new(seed)
  (expected, running) = (any_expected(edit rng), any_running(edit rng))
  records = running.records.map(record => Record {
    ..record,
    members: with_some_opaque(edit rng, record.members),
  })

  (full, vague) = (layout_of(running), layout_of(Program { ..running, records }))
  renames = known_renames.filter(
    rename => rng.chance(0.5) and model.has_one_meaning(expected, rename.record, rename.from)
  )
  for _ in 0..30 {
    path = any_path(edit rng)
    if not model.has_one_meaning(expected, "node", path) { continue }
    probe = Probe(layout_of(expected), "node", [:optional(written(path))], renames.map(alias_of))
    binding = probe.bind(vague) catch _ { continue }
    expect probe.bind(full).groups == binding.groups
  }
}
