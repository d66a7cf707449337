// Binds random probes to random versions, and compares the package with the model.
import random { Rng }

import ../probes { Alias, Layout, Member, Memory, Probe, Reading, Record, Request, Type }
import ./model { Move, Program, Rename, Verdict }
import ./plain { exactly }

const names: List<Text> = ["count", "count", "total", "load", "next", "next", "part", "parts"]
const base: u64 = 0x1000

fn pick<T: Copy>(edit rng: Rng, items: [T]) -> T { items[rng.below(items.size)] }

fn any_integer(edit rng: Rng) -> Type {
  width = if rng.chance(0.5) { pick(edit rng, [8, 16, 32, 64]) } else { 1 + rng.below(64) }
  if rng.chance(0.5) { :signed(width) } else { :unsigned(width) }
}

// A part can't hold a part.
fn usual_type(edit rng: Rng, name: Str, is_in_part: Bool) -> Type {
  match name {
    "load" => if rng.chance(0.5) { :float32 } else { :float64 }
    "next" => :pointer("node")
    "part" => if is_in_part { :pointer("part") } else { :record("part") }
    "parts" if not is_in_part => :array(:record("part"), 1 + rng.below(2))
    else => any_integer(edit rng)
  }
}

fn any_members(edit rng: Rng, is_in_part: Bool, depth: Int) -> List<Member> {
  var members = List<Member>()
  for _ in 0..rng.below(7 - 2 * depth) {
    name = pick(edit rng, names)
    like = if rng.chance(0.05) { pick(edit rng, names) } else { name }
    type = usual_type(edit rng, like, is_in_part)
    member: Member = if depth < 2 and rng.chance(0.2) {
      :anonymous(8 * rng.below(2), any_members(edit rng, is_in_part, depth + 1))
    } else if type is (:signed(_) | :unsigned(_)) and rng.chance(0.3) {
      :bit_field(name, rng.below(128), type)
    } else {
      :field(name, 8 * rng.below(3), type)
    }

    members.push(member)
  }

  members
}

fn program(edit rng: Rng, take node: List<Member>, take part: List<Member>) -> Program {
  Program {
    records: [
      Record { name: "node", size: 112, members: node },
      Record { name: "part", size: 40, members: part },
    ],
    pointer_width: pick(edit rng, [32, 64]),
  }
}

fn any_expected(edit rng: Rng) -> Program {
  part = ["count", "total", "load", "next"].map(name => {
    Member.field(name, 0, usual_type(edit rng, name, true))
  })

  node = part + [:field("part", 0, :record("part")), :field("parts", 0, :array(:record("part"), 2))]
  program(edit rng, node, part)
}

fn any_path(edit rng: Rng) -> List<Move> {
  var path = List<Move>()
  loop {
    if rng.chance(0.15) {
      path.push(:name("part"))
    } else if rng.chance(0.15) {
      path.append([:name("parts"), :item(rng.below(2))])
    }

    if path.size > 6 or rng.chance(0.7) { break }
    path.append([:name("next"), :arrow])
  }

  path + [:name(pick(edit rng, names[..5]))]
}

const known_renames: List<Rename> = [
  Rename { record: "node", from: [:name("count")], to: [:name("total")] },
  Rename { record: "part", from: [:name("total")], to: [:name("count")] },
  Rename { record: "node", from: [:name("load")], to: [:name("part"), :name("load")] },
  Rename { record: "node", from: [:name("total")], to: [:name("next"), :arrow, :name("total")] },
  Rename { record: "node", from: [:name("next")], to: [:name("part"), :name("next")] },
  Rename { record: "node", from: [:name("part")], to: [:name("parts"), :item(0)] },
  Rename { record: "node", from: [:name("part"), :name("count")], to: [:name("count")] },
]

fn written(path: [Move]) -> Text {
  pieces = path.map(move => match move {
    :name(name) => ".{name}"
    :item(index) => "[{index}]"
    :arrow => "->"
  })

  pieces.join("")[1..].replace("->.", "->")
}

// Most words are addresses in or near the memory, so that pointers lead somewhere.
fn any_bytes(edit rng: Rng) -> List<u8> {
  var bytes = List<u8>()
  for _ in 0..32 {
    bytes.put_le64(match rng.below(8) {
      0 => 0
      1 => rng.next()
      2 => u64.wrap(-rng.below(300))
      3 => base - 16 + u64(rng.below(280))
      else => base + 8 * u64(rng.below(32))
    })
  }

  bytes
}

fn layout_of(program: Program) -> Layout { Layout(program.records, program.pointer_width) }

// Returns the name of each outcome that came up.
fn compare_once(edit rng: Rng) -> List<Text> {
  expected = any_expected(edit rng)
  node = any_members(edit rng, false, 0)
  part = any_members(edit rng, true, 0)
  running = program(edit rng, node, part)
  renames = known_renames.filter(_ => rng.chance(0.25))
  aliases = renames.map(each => Alias.field(each.record, written(each.from), written(each.to)))
  bytes = any_bytes(edit rng)
  memory = Memory { base, bytes }
  root = base - 8 + 8 * u64(rng.below(34))

  // Each path that should be refused is tried after all those so far that shouldn't.
  var requests = List<Request>(), readings = List<Reading>(), outcomes = List<Text>()
  for _ in 0..12 {
    path = any_path(edit rng)
    text = written(path)
    request: Request = if rng.chance(0.5) { :optional(text) } else { :required(text) }
    verdict = model.judge(expected, running, path, renames)
    if verdict is :found(spot) {
      requests.push(request)
      readings.push(
        model.read(expected, model.type_at(expected, path), running, spot, memory, root)
      )
    } else if verdict is :missing and request is :optional(_) {
      requests.push(request)
      readings.push(:absent)
    } else {
      probe = Probe(layout_of(expected), "node", requests + [request], aliases)
      expect refusal(probe, layout_of(running)) == (verdict, text)
      outcomes.push("{verdict}")
    }
  }

  binding = Probe(layout_of(expected), "node", requests, aliases).bind(layout_of(running))
  expect binding.read(memory, root).map(exactly) == readings.map(exactly)
  expect plain.read_by_hand(binding, memory, root, running.pointer_width).map(exactly)
    == readings.map(exactly)

  // There are enough of these to be read in a block.
  binding.read_each(memory, List.filled(33, root), (_, row) => {
    expect row.map(exactly) == readings.map(exactly)
  })

  outcomes + readings.map(reading => exactly(reading).0)
}

fn refusal(probe: Probe, running: Layout) -> (Verdict, Text) {
  _ = probe.bind(running) catch e {
    return match e {
      :missing(path) => (:missing, path)
      :wrong_kind(path) => (:wrong_kind, path)
      :ambiguous(path, _, _) => (:ambiguous, path)
      :ambiguous_root(_, _) => panic("the root has no alias")
    }
  }

  panic("it should have been refused")
}

test "binding and reading agree with the model" (seed: u64) {
  var rng = random.new(seed)
  for _ in 0..10 { _ = compare_once(edit rng) }
}

test "the random cases reach all three refusals and all eight readings" {
  var rng = random.new(1), counts = Map<Text, Int>()
  for _ in 0..300 {
    for outcome in compare_once(edit rng) { counts.increment(outcome) }
  }

  expect counts.size == 11 and counts.all((_, count) => count >= 10)
}
