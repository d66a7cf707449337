// Binds random walks to random versions, walks random memory, and compares that with the model.
import random { Rng }

import ../probes {
  BoundWalk, Ending, Layout, Member, Record, Type, Walk, WalkAlias, WalkRefusal, WalkRequest,
}
import ./draws { pick }
import ./lists { Image, batch, walked }
import ./model { Move, Program, Rename, Verdict, written }
import ./walk_model { Case, Judgment, Plan }

// Each record's fields, with their usual types, for the names that a version gives two records.
fn usual_fields(group: Text, task: Text) -> List<(Text, Size, List<(Text, Type)>)> {
  node = Type.record("node")
  lists: List<(Text, Type)> = [("kids", node), ("peer", node), ("next", :pointer(task))]
  [
    ("node", 24, [("next", :pointer("node"))]),
    ("other", 24, [("next", :pointer("other"))]),
    ("extra", 48, lists),
    (task, 48, lists + [("extra", :pointer("extra"))]),
    (
      group,
      72,
      lists + [("extra", :pointer("extra")), ("idle", :record(task)), ("own", :record("extra"))],
    ),
  ]
}

fn expected_program() -> Program {
  records = usual_fields("group", "task").map(((name, size, fields)) => {
    Record { name, size, members: fields.map(field => Member.field(field.0, 0, field.1)) }
  })

  Program { records, pointer_width: 64, root: "group" }
}

// A field may be gone, renamed, repeated or of another type.
fn any_running(edit rng: Rng) -> Program {
  (group, task) =
    (pick(edit rng, ["group", "group", "team"]), pick(edit rng, ["task", "task", "lwp"]))
  odd: List<Type> = [
    :pointer("node"),
    :pointer("other"),
    :opaque_pointer,
    :signed(64),
    :record("other"),
  ]
  var records = List<Record>()
  for (name, size, fields) in usual_fields(group, task) {
    var members = List<Member>()
    for (field, usual) in fields {
      offset = 8 * rng.below(3)
      for _ in 0..pick(edit rng, [0, 1, 1, 1, 1, 1, 1, 1, 1, 1, 1, 2, 2]) {
        type = if rng.chance(0.12) {
          pick(edit rng, odd[..if size > 24 { 5 } else { 4 }])
        } else {
          usual
        }

        at = if rng.chance(0.3) { 8 * rng.below(3) } else { offset }
        members.push(:field(if rng.chance(0.05) { "{field}2" } else { field }, at, type))
      }
    }

    records.push(Record { name, size, members })
  }

  Program { records, pointer_width: pick(edit rng, [32, 64]), root: group }
}

fn path_of(text: Str) -> List<Move> {
  if text.is_empty() { return [] }
  text.replace("->", ".>.")
    .split('.')
    .map(name => if name == ">" { Move.arrow } else { :name(name) })
}

// The types of each of these agree in the expected version, but some mix two lists.
fn any_plan(edit rng: Rng) -> Plan {
  owner = pick<Text>(edit rng, ["group", "task"])
  (in_owner, in_item) =
    (pick<Text>(edit rng, ["", "", "extra->"]), pick<Text>(edit rng, ["", "", "extra->"]))
  is_ring = rng.chance(0.6)
  (first, next, link, head): (Text, Text, Text?, Text?) = if rng.chance(0.25) {
    // The head has first as a field, and may be the owner, or a record of another type.
    holder = if owner == "group" { pick<Text>(edit rng, ["", "idle", "own", "own"]) } else { "" }
    ("{holder}.next".trim_prefix("."), "{in_item}next", none, holder)
  } else if rng.chance(0.6) {
    (
      "{in_owner}kids.next",
      "{in_item}peer.next",
      "peer",
      if is_ring { "{in_owner}kids" } else { none },
    )
  } else {
    (
      "{in_owner}next",
      "{in_item}next",
      none,
      if is_ring and owner == "group" { "idle" } else { none },
    )
  }

  Plan {
    owner,
    item: "task",
    first: path_of(first),
    next: path_of(next),
    link: link.map(text => path_of(text)),
    head: head.map(text => path_of(text)),
    is_optional: rng.chance(0.5),
  }
}

const known_renames: List<(Text, Text, Text)> = [
  ("task", "peer", "peer2"),
  ("task", "peer", "extra->peer"),
  ("task", "peer", "peer->next"),
  ("task", "peer.next", "peer->next"),
  ("task", "peer.next", "extra->peer.next"),
  ("task", "next", "peer.next"),
  ("group", "kids", "kids2"),
  ("group", "kids", "extra->kids"),
  ("group", "idle", "kids"),
  ("group", "own", "idle"),
  ("node", "next", "next2"),
]

// The aliases are the case's renames, and one more name each for the owner and the item.
fn any_case(edit rng: Rng) -> (Case, List<WalkAlias>) {
  (expected, running, plan) = (expected_program(), any_running(edit rng), any_plan(edit rng))
  chosen = known_renames.filter(_ => rng.chance(0.15))
  owner_alias: Text = if rng.chance(0.1) {
    "none"
  } else if plan.owner == "task" {
    "lwp"
  } else {
    "team"
  }

  item_alias: Text = if rng.chance(0.1) { "none" } else { "lwp" }
  aliases = chosen.map(((record, from, to)) => WalkAlias.field(record, from, to))
    + [:owner(owner_alias), :item(item_alias)]
  renames =
    chosen.map(((record, from, to)) => Rename { record, from: path_of(from), to: path_of(to) })
  owner: Text? = model.possible_roots(running, [plan.owner, owner_alias]).first()
  item: Text? = model.possible_roots(running, [plan.item, item_alias]).first()
  (Case { plan, expected, running, owner, item, renames }, aliases)
}

fn request_of(plan: Plan) -> WalkRequest {
  WalkRequest {
    owner: plan.owner,
    item: plan.item,
    first: written(plan.first),
    next: written(plan.next),
    link: plan.link.map(path => written(path)),
    head: plan.head.map(path => written(path)),
    is_optional: plan.is_optional,
  }
}

// Nearly all of the pointers lead into the memory, so that lists are long, loop and reach heads.
fn any_bytes(edit rng: Rng, base: u64, width: Int) -> List<u8> {
  var bytes = List<u8>()
  for _ in 0..24 {
    pointer: u64 = match rng.below(16) {
      0 => 0
      1 => u64(rng.below(24))
      else => base +% 8 * u64(rng.below(22))
    }

    bytes.put_le64(
      if width == 32 { (pointer & 0xffff_ffff) | (rng.next() <<% 32) } else { pointer }
    )
  }

  bytes
}

fn any_limit(edit rng: Rng) -> Size {
  pick<Size>(edit rng, [0, 1, 2, 3, 5, Size.largest(), Size.largest()])
}

fn judgment_of(refusal: WalkRefusal) -> Judgment {
  match refusal {
    :missing(path) => :refused(:missing, path)
    :wrong_kind(path) => :refused(:wrong_kind, path)
    :ambiguous(path, _, _) => :refused(:ambiguous, path)
    :ambiguous_root(_, _) => panic("no version has two names of a root")
  }
}

// Returns the mistake or the refusal, or the ending of each walk.
fn compare_once(edit rng: Rng) -> List<Text> {
  (case, aliases) = any_case(edit rng)
  (expected, request) = (Layout(case.expected.records), request_of(case.plan))
  if walk_model.mixes_lists(case.plan) {
    expect Walk(expected, request, aliases) fails :other_list(_, _)
    return ["other_list"]
  }

  judgment = walk_model.judge(case)
  walk = Walk(expected, request, aliases)
  running = Layout(case.running.records, case.running.pointer_width)
  bound = walk.bind(running) catch refusal {
    expect judgment_of(refusal) == judgment
    return [refusal.name]
  }

  expect judgment is not :refused(_, _)
  List.filled_by(8, _ => {
    ending = compare_walks(edit rng, bound, judgment, case.running.pointer_width)
    if ending is :complete and request.head is not none { "ring" } else { Text(ending.name) }
  })
}

// Walks a random memory, in one call and in batches. Returns the one call's ending.
fn compare_walks(edit rng: Rng, bound: BoundWalk, judgment: Judgment, width: Int) -> Ending {
  base = pick<u64>(edit rng, [0, 8, 0x1000, (1 << 32) - 96, u64.max_value() - 127])
  image = Image { base, bytes: any_bytes(edit rng, base, width) }
  owner = base +% 8 * u64(rng.below(20))
  (limit, limits) = (any_limit(edit rng), List.filled_by(6, _ => any_limit(edit rng)))

  var walker = bound.start(owner)
  whole = walked(bound, image, limit, owner)
  batches = limits.map(size => batch(edit walker, image, size))
  if judgment is :bound(offsets) {
    expect whole == walk_model.walk(offsets, width, image.memory(), owner, limit)
    expect batches == walk_model.batches(offsets, width, image.memory(), owner, limits)
  } else {
    expect whole == ([], :absent) and batches.all(each => each == ([], :absent))
  }

  whole.1
}

test "binding and walking agree with the model" (seed: u64) {
  var rng = random.new(seed)
  for _ in 0..13 { _ = compare_once(edit rng) }
}

test "the random walks reach each refusal of a path, each ending and the head of a ring" {
  var rng = random.new(1), counts = Map<Text, Int>()
  for _ in 0..1000 {
    for outcome in compare_once(edit rng) { counts.increment(outcome) }
  }

  refusals = ["other_list", "missing", "wrong_kind", "ambiguous"]
  endings = ["absent", "complete", "ring", "null", "unreadable", "looped", "limited"]
  expect counts.size == refusals.size + endings.size
  for name in refusals[..] + endings { expect counts[name] >= 30 }
}
