// A slow and plain version of walks, written from the rules in NOTES.md and README.md. It lists
// every candidate for a path, and compares each item with all of those before it.
import ../probes { Ending, Memory, Type }
import ./model { Move, Program, Rename, Spot, Verdict, written }
import ./plain

// The head's path is empty if it's the owner.
pub data Plan {
  owner: Text,
  item: Text,
  first: List<Move>,
  next: List<Move>,
  link: List<Move>?,
  head: List<Move>?,
  is_optional: Bool,
}

// The offsets of each of a plan's paths, as in a Spot.
pub data Offsets { first: List<Int>, next: List<Int>, link: List<Int>?, head: List<Int>? }

pub type Judgment = bound(Offsets) | absent | refused(Verdict, Text)

// A plan and two versions. `owner` and `item` are the running version's names for those records, if
// it has them.
pub data Case {
  plan: Plan,
  expected: Program,
  running: Program,
  owner: Text?,
  item: Text?,
  renames: List<Rename>,
}

pub fn mixes_lists(plan: Plan) -> Bool {
  not plan.next.starts_with(plan.link else []) or not plan.first.starts_with(plan.head else [])
}

pub fn judge(case: Case) -> Judgment {
  found = find_paths(case)
  for finding in found.in_order() {
    if finding.refusal(case.plan.is_optional) is some(verdict) {
      return :refused(verdict, written(finding.path))
    }
  }

  if found.in_order().any(finding => finding.spots.is_empty()) { return :absent }
  if misfit(case, found) is some(finding) { return :refused(:wrong_kind, written(finding.path)) }
  :bound(Offsets {
    first: found.first.offsets(),
    next: found.next.offsets(),
    link: found.link?.offsets(),
    head: found.head?.offsets(),
  })
}

// Everywhere that a path leads in the running version, with the kind that it should have.
data Finding {
  path: List<Move>,
  spots: List<Spot> = [],
  follows_opaque: Bool = false,
  has_changed_kind: Bool = false,
}

data Findings { first: Finding, next: Finding, link: Finding?, head: Finding? }

fn Findings.in_order(self) -> List<Finding> {
  [some(@first), some(@next), @link, @head].filter_map(finding => finding)
}

fn find_paths(case: Case) -> Findings {
  plan = case.plan
  first = find(case, plan.first, plan.owner, case.owner)
  next = find(case, plan.next, plan.item, case.item)
  var link = plan.link.map(path => find(case, path, plan.item, case.item))
  var head = plan.head.map(path => find(case, path, plan.owner, case.owner))
  if pointed_at(first.spots) is [record] and pointed_at(next.spots) == [record] {
    link = link?.preferring(record)
    head = head?.preferring(head_type(case, record))
  }

  Findings { first, next, link, head }
}

fn find(case: Case, path: [Move], expected_root: Text, running_root: Text?) -> Finding {
  root = running_root else return Finding { path }
  expected = Program { ..case.expected, root: expected_root }
  running = Program { ..case.running, root }
  spots = model.matches(expected, running, path, case.renames)
  Finding {
    path,
    spots,
    follows_opaque: model.follows_opaque(expected, running, path, case.renames),
    has_changed_kind: spots.is_empty()
      and model.judge(expected, running, path, case.renames) is :wrong_kind,
  }
}

// Records of other types are ignored, if there's one of the right type.
fn Finding.preferring(self, right: Type) -> Finding {
  spots = @spots.filter(spot => spot.type == right)
  if spots.is_empty() { self } else { Finding { ..self, spots } }
}

fn Finding.refusal(self, is_optional: Bool) -> Verdict? {
  if Set.of(@spots.map(spot => spot.offsets)).size > 1 { return :ambiguous }
  if @follows_opaque or @has_changed_kind { return :wrong_kind }
  if @spots.is_empty() and not is_optional { :missing } else { none }
}

fn Finding.has(self, type: Type) -> Bool { @spots.any(spot => spot.type == type) }
fn Finding.offsets(self) -> List<Int> { @spots[0].offsets }

// A head that's the pointers' record in the expected types has to stay so. Any other keeps its
// name, or has the owner's if it's the owner.
fn head_type(case: Case, pointed_to: Type) -> Type {
  head = case.plan.head else panic("the plan has no head")
  expected = Program { ..case.expected, root: case.plan.owner }
  type = model.type_at(expected, head)
  if type is :record(name) and model.type_at(expected, case.plan.first) == :pointer(name) {
    return pointed_to
  }

  if head.is_empty() { :record(case.owner else "") } else { type }
}

// The first path whose type doesn't agree, once all of them are found.
fn misfit(case: Case, found: Findings) -> Finding? {
  Findings { first, next, link, head } = found
  [record] = pointed_at(first.spots) else return first
  if not (link?.has(record) else (record == :record(case.item else ""))) { return first }
  if pointed_at(next.spots) != [record] { return next }
  if link is some(finding) and finding.offsets().size > 1 { return link }
  if head is some(finding) and not finding.has(head_type(case, record)) { return head }
  none
}

fn pointed_at(spots: [Spot]) -> List<Type> {
  Set.of(spots.filter_map(spot => if spot.type is :pointer(name) {
    some(Type.record(name))
  } else {
    none
  })).keys()
}

// Finds the whole list, and only then applies the limit.
pub fn walk(
  offsets: Offsets,
  width: Int,
  memory: Memory,
  owner: u64,
  limit: Size,
) -> (List<u64>, Ending) {
  var items = List<u64>()
  ending = find_all(offsets, width, memory, owner, edit items) catch damage { damage }
  if items.size > limit { (items[..limit], :limited) } else { (items, ending) }
}

// Finds the whole list, and hands it out a batch at a time.
pub fn batches(
  offsets: Offsets,
  width: Int,
  memory: Memory,
  owner: u64,
  limits: [Size],
) -> List<(List<u64>, Ending)> {
  var left = List<u64>()
  ending = find_all(offsets, width, memory, owner, edit left) catch damage { damage }
  limits.map(limit => {
    batch = copy left.first_items(limit)
    left.remove_range(0, batch.size)
    (batch, if left.is_empty() { ending } else { :limited })
  })
}

fn find_all(
  offsets: Offsets,
  width: Int,
  memory: Memory,
  owner: u64,
  edit items: List<u64>,
) -> Ending {
  var pointer = load(memory, width, address_of(memory, width, owner, offsets.first))
  head = offsets.head.map(each => address_of(memory, width, owner, each))
  link_at = if offsets.link is some([bits]) { bits / 8 } else { 0 }
  while pointer != 0 {
    if head == pointer { return :complete }
    item = u64.of(pointer - link_at) else return :unreadable
    if items.has(item) { return :looped }
    pointer = load(memory, width, address_of(memory, width, item, offsets.next))
    items.push(item)
  }

  if head is none { :complete } else { :null }
}

fn address_of(memory: Memory, width: Int, root: u64, offsets: [Int]) -> i128 {
  var address = i128(root) + offsets[0] / 8
  for offset in offsets[1..] {
    record = load(memory, width, address)
    if record == 0 { fail Ending.null }
    address = record + offset / 8
  }

  address
}

fn load(memory: Memory, width: Int, address: i128) -> i128 {
  plain.number_at(memory, 8 * address, width) else fail Ending.unreadable
}
