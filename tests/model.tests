// A slow and plain version of the package, written from SPEC.md and NOTES.md. It lists every
// candidate for a path, and reads memory one bit at a time. It only shares the package's types.
import ../probes { Location, Member, Memory, Reading, Record, Scalar, Type }
import ./plain

pub type Move = name(Text) | item(Size) | arrow

pub data Program { records: List<Record>, pointer_width: Int, root: Text }
pub data Rename { record: Text, from: List<Move>, to: List<Move> }

// The offsets are in bits. All but the last are of pointers to follow.
pub data Spot { offsets: List<Int>, type: Type }

pub type Verdict = found(Spot) | ambiguous | wrong_kind | missing

pub fn written(path: [Move]) -> Text {
  pieces = path.map(move => match move {
    :name(name) => ".{name}"
    :item(index) => "[{index}]"
    :arrow => "->"
  })

  pieces.join("").trim_prefix(".").replace("->.", "->")
}

// Returns the records that the probe could take for its root.
pub fn possible_roots(running: Program, names: [Text]) -> List<Text> {
  running.records.map(record => record.name).filter(name => names.has(name))
}

pub fn judge(expected: Program, running: Program, path: [Move], renames: [Rename]) -> Verdict {
  wanted = kind(type_at(expected, path))
  all = spellings(expected, path, 0, renames)
  match without_repeats(matches(expected, running, path, renames)) {
    [] => if has_changed_kind(running, all, wanted) { :wrong_kind } else { :missing }
    [only] => if follows_opaque(expected, running, path, renames) {
      :wrong_kind
    } else {
      :found(only)
    }
    else => :ambiguous
  }
}

// Whether some spelling has an arrow straight after an opaque pointer.
pub fn follows_opaque(
  expected: Program,
  running: Program,
  path: [Move],
  renames: [Rename],
) -> Bool {
  for spelling in spellings(expected, path, 0, renames) {
    for at, move in spelling {
      if move is :arrow
          and walk(running, spelling[..at]).any(spot => spot.type is :opaque_pointer) {
        return true
      }
    }
  }

  false
}

// Everywhere that a path could lead, with the kind that it has in the expected types.
pub fn matches(expected: Program, running: Program, path: [Move], renames: [Rename]) -> List<Spot> {
  spots = spellings(expected, path, 0, renames).flat_map(spelling => walk(running, spelling))
  spots.filter(spot => kind(spot.type) == kind(type_at(expected, path)))
}

// What a pointer points to makes no difference to its value.
fn without_repeats(spots: [Spot]) -> List<Spot> {
  Set.of(spots.map(spot => {
    if spot.type is :pointer(_) { Spot { ..spot, type: :opaque_pointer } } else { spot }
  })).keys()
}

// Whether the start of a spelling names a field that no spelling with that start has a use for.
fn has_changed_kind(running: Program, all: [List<Move>], wanted: Str) -> Bool {
  for spelling in all {
    for size in 1..=spelling.size {
      alike = all.filter(other => other.first_items(size) == spelling[..size])
      for spot in walk(running, spelling[..size]) {
        is_usable = alike.any(other => match other.get(size) {
          none => kind(spot.type) == wanted
          some(:name(_)) => spot.type is :record(_)
          some(:item(_)) => spot.type is :array(_, _)
          some(:arrow) => spot.type is :pointer(_)
        })

        if not is_usable { return true }
      }
    }
  }

  false
}

// Whether some spelling meets a field that it can't use, whatever the others make of it.
pub fn trips_a_spelling(
  expected: Program,
  running: Program,
  path: [Move],
  renames: [Rename],
) -> Bool {
  wanted = kind(type_at(expected, path))
  spellings(expected, path, 0, renames).any(each => has_changed_kind(running, [each], wanted))
}

pub fn has_one_meaning(expected: Program, root: Text, path: [Move]) -> Bool {
  without_repeats(walk(Program { ..expected, root }, path)).size == 1
}

pub fn type_at(expected: Program, path: [Move]) -> Type { walk(expected, path)[0].type }

fn kind(type: Type) -> Str {
  match type {
    :signed(_) | :unsigned(_) => "integer"
    :float32 | :float64 => "float"
    :pointer(_) | :opaque_pointer => "pointer"
    :array(_, _) => "array"
    :record(_) => "record"
  }
}

// Returns every way to write path[at..].
fn spellings(expected: Program, path: [Move], at: Int, renames: [Rename]) -> List<List<Move>> {
  if at == path.size { return [[]] }
  var all = spellings(expected, path, at + 1, renames).map(rest => path[at..at + 1] + rest)
  for rename in renames {
    end = at + rename.from.size
    if end > path.size or path[at..end] != rename.from { continue }
    if not goes_through(expected, path, at, rename.record) { continue }
    all.append(spellings(expected, path, end, renames).map(rest => rename.to + rest))
  }

  all
}

// Whether the whole path can be followed by way of a record, which it's in after `at` moves.
fn goes_through(expected: Program, path: [Move], at: Int, record: Text) -> Bool {
  walk(expected, path[..at]).any(spot => spot.type == :record(record))
    and not walk(Program { ..expected, root: record }, path[at..]).is_empty()
}

fn walk(program: Program, path: [Move]) -> List<Spot> {
  var spots: List<Spot> = [Spot { offsets: [0], type: :record(program.root) }]
  for move in path {
    var next = List<Spot>()
    for spot in spots {
      match (move, spot.type) {
        (:name(name), :record(record)) => {
          next.append(lookup(record_named(program, record).members, name, spot))
        }
        (:item(index), :array(element, count)) => if index < count {
          next.push(moved(spot, index * bit_size(program, element), element))
        }
        (:arrow, :pointer(record)) => {
          next.push(Spot { offsets: spot.offsets + [0], type: :record(record) })
        }
        else => {}
      }
    }

    spots = next
  }

  spots
}

fn lookup(members: [Member], wanted: Str, spot: Spot) -> List<Spot> {
  var spots = List<Spot>()
  for member in members {
    match member {
      :field(name, bytes, type) => if name == wanted { spots.push(moved(spot, 8 * bytes, type)) }
      :bit_field(name, bits, type) => if name == wanted { spots.push(moved(spot, bits, type)) }
      :anonymous(bytes, inner) =>
        spots.append(lookup(inner, wanted, moved(spot, 8 * bytes, spot.type)))
    }
  }

  spots
}

fn moved(spot: Spot, bits: Int, type: Type) -> Spot {
  var offsets = spot.offsets
  offsets[offsets.size - 1] += bits
  Spot { offsets, type }
}

fn record_named(program: Program, name: Str) -> Record {
  program.records.first_where(record => record.name == name) else panic("no record {name}")
}

fn bit_size(program: Program, type: Type) -> Int {
  match type {
    :signed(width) | :unsigned(width) => width
    :float32 => 32
    :float64 => 64
    :pointer(_) | :opaque_pointer => program.pointer_width
    :array(element, count) => count * bit_size(program, element)
    :record(name) => 8 * record_named(program, name).size
  }
}

pub fn read(
  expected: Program,
  wanted: Type,
  running: Program,
  spot: Spot,
  memory: Memory,
  root: u64,
) -> Reading {
  last = spot.offsets.size - 1
  pointers: List<Size> = spot.offsets[..last].map(bits => bits / 8)
  location = Location {
    pointers,
    bit_offset: spot.offsets[last],
    scalar: scalar(running, spot.type),
  }

  plain.read(memory, root, running.pointer_width, location, scalar(expected, wanted))
}

fn scalar(program: Program, type: Type) -> Scalar {
  match type {
    :signed(width) => :signed(width)
    :unsigned(width) => :unsigned(width)
    :float32 => :float32
    :float64 => :float64
    :pointer(_) | :opaque_pointer => :pointer(program.pointer_width)
    :array(_, _) | :record(_) => panic("a path ends at a number or a pointer")
  }
}
