// Finds where a path leads in one version's types.

import ./layouts { Layout, Type }
import ./paths { Step }
import ./scalars { Kind, Scalar, scalar_of }

// To reach a field, start at the root record and follow the pointer at each of these byte offsets
// in turn. The field's own offset counts from where the last of them points.
pub data Location { pointers: List<Size>, bit_offset: Int, scalar: Scalar }

Location is Shown {
  fn text(self) -> Text {
    route = @pointers.map(offset => "byte {offset} -> ").join("")
    bit = if @bit_offset % 8 == 0 { "" } else { " bit {@bit_offset % 8}" }
    "{route}byte {@bit_offset / 8}{bit} as {@scalar}"
  }
}

// Where a part of a path leads.
data Place { pointers: List<Size>, bit_offset: Int, type: Type }

// The places that the steps so far could mean. A step that's ambiguous isn't an error yet, since
// the rest of the path may only match in one of them.
pub type Candidates { places: Map<Type, List<Place>> = Map(), saw_wrong_kind: Bool = false }

pub type Outcome = found(Location) | ambiguous(Location, Location) | wrong_kind | missing

pub fn Candidates.empty() -> Candidates { Candidates {} }

pub fn Candidates.at_root(record: Str) -> Candidates {
  var candidates = Candidates {}
  candidates.add(Place { pointers: [], bit_offset: 0, type: :record(record) })
  candidates
}

// Two places of a type are enough to keep. The rest of the path matches in all places of a type or
// in none, so a third can't change the outcome, and keeping them all could take exponential time.
fn Candidates.add(edit self, take place: Place) {
  edit same_type = @places.get_or_insert(place.type, [])
  if same_type.size < 2 { same_type.push_unique(place) }
}

pub fn Candidates.merge(edit self, other: Candidates) {
  @saw_wrong_kind = @saw_wrong_kind or other.saw_wrong_kind
  for _, places in other.places {
    for place in places { @add(place) }
  }
}

pub fn Candidates.after(self, layout: Layout, steps: [Step]) -> Candidates {
  var current = copy self
  for step in steps {
    var next = Candidates { saw_wrong_kind: current.saw_wrong_kind }
    for _, places in current.places {
      for place in places { next.add_step(layout, place, step) }
    }

    current = next
  }

  current
}

fn Candidates.add_step(edit self, layout: Layout, from: Place, step: Step) {
  match (step, from.type) {
    (:field(name), :record(record)) => for field in layout.fields_named(record, name) {
      @add(Place { ..from, bit_offset: from.bit_offset + field.bit_offset, type: field.type })
    }
    (:index(index), :array(element, count)) => if index < count {
      bit_offset = from.bit_offset + index * layout.bit_size(element)
      @add(Place { ..from, bit_offset, type: element })
    }
    (:follow, :pointer(record)) => {
      pointers = from.pointers + [from.bit_offset / 8]
      @add(Place { pointers, bit_offset: 0, type: :record(record) })
    }
    else => @saw_wrong_kind = true
  }
}

// Returns the type of each candidate. It has more than one item if there's more than one candidate.
pub fn Candidates.types(self) -> List<Type> {
  @places.values().flat_map(places => places.map(place => place.type))
}

// Ends the search, for a path that should lead to a value of this kind.
pub fn Candidates.outcome(self, layout: Layout, kind: Kind) -> Outcome {
  var matches = List<Location>(), saw_wrong_kind = @saw_wrong_kind
  for type, places in @places {
    if scalar_of(type, layout.pointer_width) is some(scalar) and scalar.kind() == kind {
      for place in places {
        matches.push(Location { pointers: place.pointers, bit_offset: place.bit_offset, scalar })
      }
    } else {
      saw_wrong_kind = true
    }
  }

  choose(matches, saw_wrong_kind)
}

fn choose(matches: [Location], saw_wrong_kind: Bool) -> Outcome {
  // Nothing is guessed: a location is only chosen if every match agrees with it.
  claim if result is :found(chosen) { matches.has(chosen) and matches.all(each => each == chosen) }
  claim if result is :ambiguous(a, b) { a != b and matches.has(a) and matches.has(b) }
  claim (result is :missing) == (matches.is_empty() and not saw_wrong_kind)
  claim (result is :wrong_kind) == (matches.is_empty() and saw_wrong_kind)

  first = matches.first() else return if saw_wrong_kind { :wrong_kind } else { :missing }
  other = matches.first_where(each => each != first) else return :found(first)
  :ambiguous(first, other)
}
