// Finds where a path leads in one version's types.

part proofs/search

import ./layouts { Layout, Type }
import ./paths { Step }
import ./scalars { Kind, Scalar, scalar_of }
import ./spots { Spot, arrival, next_spots, parts, root_spot, spots_after, suits }

// To reach a field, start at the root record and follow the pointer at each of these byte offsets
// in turn. The field's own offset counts from where the last of them points.
pub data Location { pointers: List<Size>, bit_offset: Int, scalar: Scalar }

Location is Shown {
  fn text(self) -> Text {
    route = @pointers.map(offset => "byte {offset} -> ").join("")
    bit = if @bit_offset % 8 == 0 { "" } else { " bit {@bit_offset % 8}" }
    "{route}byte {@bit_offset / 8}{bit} as {@scalar}"
  }
}

// Where a part of a path leads.
data Place { pointers: List<Size>, bit_offset: Int, type: Type }

// The places that the steps so far could mean. A step that's ambiguous isn't an error yet, since
// the rest of the path may only match in one of them. `spots` has them all, but only for proofs.
pub type Candidates { kept: Sample, pub readonly spots: ProofOnly<List<Spot?>> }
  claim @kept.stands_for(@spots)

pub type Outcome = found(Location) | ambiguous(Location, Location) | wrong_kind | missing

// Whether it's the outcome for a path that could lead to all of these spots.
pub spec fn Outcome.is_right_for(self, layout: Layout, kind: Kind, spots: [Spot?]) -> Bool {
  match self {
    :found(location) => is_among(layout, kind, location, spots) and every each in spots {
      if each is some(spot) and spot.has_kind(layout, kind) { spot.is_at(layout, location) }
    }
    :ambiguous(one, other) =>
      one != other and is_among(layout, kind, one, spots) and is_among(layout, kind, other, spots)
    :wrong_kind => not spots.is_empty() and every each in spots {
      if each is some(spot) { not spot.has_kind(layout, kind) }
    }
    :missing => spots.is_empty()
  }
}

spec fn is_among(layout: Layout, kind: Kind, location: Location, spots: [Spot?]) -> Bool {
  location.scalar.kind() == kind
    and any each in spots { each is some(spot) and spot.is_at(layout, location) }
}

pub fn Candidates.empty() -> Candidates {
  claim result.spots.is_empty()

  Candidates { kept: Sample {}, spots: proof_only([]) }
}

pub fn Candidates.at_root(record: Str) -> Candidates {
  claim result.spots == [some(root_spot(record))]

  var kept = Sample {}
  kept.add(Place { pointers: [], bit_offset: 0, type: :record(record) })
  Candidates { kept, spots: proof_only([some(root_spot(record))]) }
}

pub fn Candidates.merge(edit self, other: Candidates) {
  claim @spots == old @spots + other.spots

  @kept.merge(other.kept)
  @spots = proof_only(@spots + other.spots)
}

pub fn Candidates.after(self, layout: Layout, steps: [Step]) -> Candidates {
  claim result.spots == spots_after(layout, @spots, steps)

  var kept = copy @kept
  for at, step in steps {
    invariant kept.stands_for(spots_after(layout, @spots, steps[..at]))

    kept = kept.after(layout, step)
  }

  Candidates { kept, spots: proof_only(spots_after(layout, @spots, steps)) }
}

// Returns the type of each candidate. It has more than one item if there's more than one candidate.
pub fn Candidates.types(self) -> List<Type> { @kept.all_places().map(place => place.type) }

// Ends the search, for a path that should lead to a value of this kind.
pub fn Candidates.outcome(self, layout: Layout, kind: Kind) -> Outcome {
  claim result.is_right_for(layout, kind, @spots)

  var matches = List<Location>(), saw_wrong_kind = @kept.saw_wrong_kind
  places = @kept.all_places()
  prove @kept.has(none) == saw_wrong_kind
  for at, place in places {
    invariant every location in matches { is_among(layout, kind, location, @spots) }
    invariant if saw_wrong_kind { not @spots.is_empty() }
    invariant saw_wrong_kind or (not @kept.saw_wrong_kind and matches.size == at)
    invariant every done in places[..at] {
      if done.spot().has_kind(layout, kind) {
        any location in matches { done.spot().is_at(layout, location) }
      }
    }

    prove @spots.has(place.spot())
    if scalar_of(place.type, layout.pointer_width) is some(scalar) and scalar.kind() == kind {
      matches.push(Location { pointers: place.pointers, bit_offset: place.bit_offset, scalar })
    } else {
      saw_wrong_kind = true
    }
  }

  // If a match was dropped, two others were kept, and they differ.
  prove every each in @spots {
    if each is some(spot) and spot.has_kind(layout, kind) {
      (any location in matches { spot.is_at(layout, location) }) or any one in matches {
        any other in matches { one != other }
      }
    }
  } by {
    if each is some(spot) and @kept.places.get(spot.type) is some(two) and two.size == 2 {
      prove places.has(two[0]) and places.has(two[1])
      prove two[0].spot().has_kind(layout, kind) and two[1].spot().has_kind(layout, kind)
    }
  }

  choose(matches, saw_wrong_kind)
}

fn choose(matches: [Location], saw_wrong_kind: Bool) -> Outcome {
  // Nothing is guessed: a location is only chosen if every match agrees with it.
  claim if result is :found(chosen) { matches.has(chosen) and matches.all(each => each == chosen) }
  claim if result is :ambiguous(a, b) { a != b and matches.has(a) and matches.has(b) }
  claim (result is :missing) == (matches.is_empty() and not saw_wrong_kind)
  claim (result is :wrong_kind) == (matches.is_empty() and saw_wrong_kind)

  first = matches.first() else return if saw_wrong_kind { :wrong_kind } else { :missing }
  other = matches.first_where(each => each != first) else return :found(first)
  :ambiguous(first, other)
}

// Two places of a type are enough to keep, and keeping them all could take exponential time. A
// sample *covers* a spot if it has that spot, or two others of its type.
type Sample { places: Map<Type, List<Place>> = Map(), saw_wrong_kind: Bool = false }
  claim every type, places in @places {
    0 < places.size <= 2
      and (every place in places { place.type == type })
      and (places.size < 2 or places[0] != places[1])
  }

fn Sample.add(edit self, take place: Place) {
  claim @covers(place.spot())
  claim every spot: Spot? {
    if (old self).covers(spot) { @covers(spot) }
  }

  claim every spot: Spot? {
    if @has(spot) { (old self).has(spot) or spot == place.spot() }
  }

  edit same_type = @places.get_or_insert(place.type, [])
  if same_type.size < 2 { same_type.push_unique(place) }
}

fn Sample.merge(edit self, other: Sample) {
  claim every spot: Spot? {
    if (old self).covers(spot) or other.covers(spot) { @covers(spot) }
  }

  claim every spot: Spot? {
    if @has(spot) { (old self).has(spot) or other.has(spot) }
  }

  @saw_wrong_kind = @saw_wrong_kind or other.saw_wrong_kind
  for place in other.all_places() { @add(place) }
}

fn Sample.all_places(self) -> List<Place> {
  claim every place in result { @has(place.spot()) }
  claim every _, places in @places {
    every place in places { result.has(place) }
  }

  var all = List<Place>()
  for _, places in @places { all.extend(places) }
  all
}

fn Sample.after(self, layout: Layout, step: Step) -> Sample {
  claim every from: Spot?, to: Spot? {
    if @covers(from) and next_spots(layout, from, step).has(to) { result.covers(to) }
  }

  claim every to: Spot? {
    if result.has(to) {
      any from: Spot? { @has(from) and next_spots(layout, from, step).has(to) }
    }
  }

  var next = Sample { saw_wrong_kind: @saw_wrong_kind }
  places = @all_places()
  for at, place in places {
    invariant if @saw_wrong_kind { next.saw_wrong_kind }
    invariant every done in places[..at] { next.covers_step(layout, done.spot(), step) }
    invariant every to: Spot? {
      if next.has(to) {
        any from: Spot? { @has(from) and next_spots(layout, from, step).has(to) }
      }
    }

    next.add_step(layout, place, step)
  }

  prove every from: Spot?, to: Spot? {
    if @covers(from) and next_spots(layout, from, step).has(to) { next.covers(to) }
  } by {
    two_are_enough(self, next, layout, from, step, to)
  }

  next
}

fn Sample.add_step(edit self, layout: Layout, from: Place, step: Step) {
  claim @covers_step(layout, from.spot(), step)
  claim every spot: Spot? {
    if (old self).covers(spot) { @covers(spot) }
  }

  claim every spot: Spot? {
    if @has(spot) {
      (old self).has(spot) or next_spots(layout, from.spot(), step).has(spot)
    }
  }

  match (step, from.type) {
    (:field(name), :record(record)) => for at, field in layout.fields_named(record, name) {
      invariant every part in parts(layout, from.type, step)[..at] {
        @covers(arrival(from.spot(), step, part))
      }

      @add(Place { ..from, bit_offset: from.bit_offset + field.bit_offset, type: field.type })
    }
    (:index(index), :array(element, count)) => if index < count {
      bit_offset = from.bit_offset + index * layout.bit_size(element)
      @add(Place { ..from, bit_offset, type: element })
    }
    (:follow, :pointer(record)) => {
      // Otherwise two places could lead to one, and it would matter that a third was dropped.
      if from.bit_offset % 8 != 0 { panic("only an integer can be a bit field") }
      pointers = from.pointers + [from.bit_offset / 8]
      @add(Place { pointers, bit_offset: 0, type: :record(record) })
    }
    else => @saw_wrong_kind = true
  }
}
