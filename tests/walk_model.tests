// A slow and plain version of walks, written from the rules in NOTES.md and README.md. It lists
// every candidate for a path, and compares each item with all of those before it.
import ../probes { Ending, Memory, Type }
import ./model { Move, Program, Rename, Spot, Verdict, written }
import ./plain

// The paths are first, next, link and head. Only the last two can be none, and head is empty if
// it's the owner.
pub data Plan { owner: Text, item: Text, paths: List<List<Move>?>, is_optional: Bool }

// The offsets of each of a plan's paths, as in a Spot.
pub type Judgment = bound(List<List<Int>?>) | absent | refused(Verdict, Text)

pub fn mixes_lists(plan: Plan) -> Bool {
  [some(first), some(next), link, head] = plan.paths else panic("first and next are needed")
  not next.starts_with(link else []) or not first.starts_with(head else [])
}

// `owner` and `item` are the running version's names for those records, if it has them.
pub fn judge(
  plan: Plan,
  expected: Program,
  running: Program,
  owner: Text?,
  item: Text?,
  renames: [Rename],
) -> Judgment {
  var found = List.filled(4, List<Spot>()), is_absent = false
  head = other_head(plan, expected, owner else "")
  for role, maybe in plan.paths {
    path = maybe else continue
    (old_root, new_root) = if role is (0 | 3) { (plan.owner, owner) } else { (plan.item, item) }
    var verdict = Verdict.missing, follows_opaque = false
    if new_root is some(root) {
      (before, after) = (Program { ..expected, root: old_root }, Program { ..running, root })
      found[role] = model.matches(before, after, path, renames)
      follows_opaque = model.follows_opaque(before, after, path, renames)
      if found[role].is_empty() { verdict = model.judge(before, after, path, renames) }
    }

    if role >= 2 and pointed_at(found[0]) is [record] and pointed_at(found[1]) == [record] {
      right = if role == 3 { head else record } else { record }
      if found[role].any(spot => spot.type == right) {
        found[role].retain(spot => spot.type == right)
      }
    }

    if Set.of(found[role].map(spot => spot.offsets)).size > 1 {
      return :refused(:ambiguous, written(path))
    }

    if follows_opaque { return :refused(:wrong_kind, written(path)) }
    if found[role].is_empty() {
      if not (plan.is_optional and verdict is :missing) { return :refused(verdict, written(path)) }
      is_absent = true
    }
  }

  if is_absent { return :absent }
  if misfit(found, item else "", head) is some(role) {
    return :refused(:wrong_kind, written(plan.paths[role] else []))
  }

  :bound(found.map(spots => spots.first().map(spot => spot.offsets)))
}

// The type that the head has to have, if it isn't the pointers' record in the expected types.
fn other_head(plan: Plan, expected: Program, owner: Text) -> Type? {
  [some(first), _, _, some(head)] = plan.paths else return none
  from_owner = Program { ..expected, root: plan.owner }
  type = model.type_at(from_owner, head)
  if type is :record(name) and model.type_at(from_owner, first) == :pointer(name) { return none }
  if head.is_empty() { :record(owner) } else { type }
}

// The position of the first path whose type doesn't agree.
fn misfit(found: [List<Spot>], item: Text, head: Type?) -> Int? {
  links: List<Type> = if found[2].is_empty() {
    [:record(item)]
  } else {
    found[2].map(spot => spot.type)
  }

  [record] = pointed_at(found[0]) else return 0
  if not links.has(record) { return 0 }
  if pointed_at(found[1]) != [record] { return 1 }
  if found[2].any(spot => spot.offsets.size > 1) { return 2 }
  if not found[3].is_empty() and found[3].all(spot => spot.type != (head else record)) { return 3 }
  none
}

fn pointed_at(spots: [Spot]) -> List<Type> {
  Set.of(spots.filter_map(spot => if spot.type is :pointer(name) {
    some(Type.record(name))
  } else {
    none
  })).keys()
}

// Finds the whole list, and only then applies the limit.
pub fn walk(
  offsets: [List<Int>?],
  width: Int,
  memory: Memory,
  owner: u64,
  limit: Size,
) -> (List<u64>, Ending) {
  var items = List<u64>()
  ending = find_all(offsets, width, memory, owner, edit items) catch damage { damage }
  if items.size > limit { (items[..limit], :limited) } else { (items, ending) }
}

// Finds the whole list, and hands it out a batch at a time.
pub fn batches(
  offsets: [List<Int>?],
  width: Int,
  memory: Memory,
  owner: u64,
  limits: [Size],
) -> List<(List<u64>, Ending)> {
  var left = List<u64>()
  ending = find_all(offsets, width, memory, owner, edit left) catch damage { damage }
  limits.map(limit => {
    batch = copy left.first_items(limit)
    left.remove_range(0, batch.size)
    (batch, if left.is_empty() { ending } else { :limited })
  })
}

fn find_all(
  offsets: [List<Int>?],
  width: Int,
  memory: Memory,
  owner: u64,
  edit items: List<u64>,
) -> Ending {
  [some(first), some(next), link, head_offsets] = offsets else panic("first and next are needed")
  var pointer = load(memory, width, address_of(memory, width, owner, first))
  head = head_offsets.map(each => address_of(memory, width, owner, each))
  while pointer != 0 {
    if head == pointer { return :complete }
    item = u64.of(pointer - (link else [0])[0] / 8) else return :unreadable
    if items.has(item) { return :looped }
    pointer = load(memory, width, address_of(memory, width, item, next))
    items.push(item)
  }

  if head is none { :complete } else { :null }
}

fn address_of(memory: Memory, width: Int, root: u64, offsets: [Int]) -> i128 {
  var address = i128(root) + offsets[0] / 8
  for offset in offsets[1..] {
    record = load(memory, width, address)
    if record == 0 { fail Ending.null }
    address = record + offset / 8
  }

  address
}

fn load(memory: Memory, width: Int, address: i128) -> i128 {
  plain.number_at(memory, 8 * address, width) else fail Ending.unreadable
}
