// Finds where a path leads in one version's types.

part proofs/search

import ./layouts { BitOffset, Layout, Type }
import ./paths { Step }
import ./scalars { Kind, Scalar, scalar_of }
import ./spots { Spot, Spots, arrival, leads_to, names, next_spots, parts, root_spot, suits }

// To reach a field, start at the root record and follow the pointer at each of these byte offsets
// in turn. The field's own offset counts from where the last of them points.
pub data Location { pointers: List<Size>, bit_offset: BitOffset, scalar: Scalar }

Location is Shown {
  fn text(self) -> Text {
    "{Site { pointers: @pointers, bit_offset: @bit_offset }} as {@scalar}"
  }
}

// Like a Location, but for one of a walk's pointers or nested records.
pub data Site { pointers: List<Size>, bit_offset: BitOffset }

Site is Shown {
  fn text(self) -> Text {
    route = @pointers.map(offset => "byte {offset} -> ").join("")
    bit = if @bit_offset % 8 == 0 { "" } else { " bit {@bit_offset % 8}" }
    "{route}byte {@bit_offset / 8}{bit}"
  }
}

// Where a part of a path leads.
data Place { pointers: List<Size>, bit_offset: BitOffset, type: Type }

inline fn Place.part(self, offset: i128, type: Type) -> Place {
  bit_offset = BitOffset.of(@bit_offset + offset) else panic("each field is inside its record")
  Place { pointers: @pointers, bit_offset, type }
}

// The places that the steps so far could mean. A step that's ambiguous isn't an error yet, since
// the rest of the path may only match in one of them.
pub type Candidates {
  places: Map<Type, List<Place>> = Map(),
  saw_wrong_kind: Bool = false,
  pub readonly would_follow_opaque: Bool = false,  // If so, there may be more behind it.
}
  claim every type, places in @places {
    0 < places.size <= 2
      and (every place in places { place.type == type })
      and (places.size < 2 or places[0] != places[1])
  }

spec fn Place.spot(self) -> Spot {
  Spot { pointers: @pointers, bit_offset: @bit_offset, type: @type }
}

pub spec fn Candidates.has(self, spot: Spot?) -> Bool {
  wanted = spot else return @saw_wrong_kind
  @places.get(wanted.type) is some(places) and any place in places { place.spot() == wanted }
}

// A spot is covered if it's kept, or if two others of its type are.
pub spec fn Candidates.covers(self, spot: Spot?) -> Bool {
  @has(spot)
    or (spot is some(wanted) and @places.get(wanted.type) is some(places) and places.size == 2)
}

// The candidates are some of these spots, and cover the rest.
pub spec fn Candidates.stands_for(self, spots: Spots) -> Bool {
  @would_follow_opaque == spots.would_follow_opaque
    and (every spot in spots.all { @covers(spot) })
    and every spot: Spot? {
      if @has(spot) { spots.all.has(spot) }
    }
}

pub fn Candidates.empty() -> Candidates {
  claim result.stands_for(Spots { all: [] })

  Candidates {}
}

pub fn Candidates.at_root(record: Str) -> Candidates {
  claim result.stands_for(Spots { all: [root_spot(record)] })

  var candidates = Candidates {}
  candidates.add(Place { pointers: [], bit_offset: 0, type: :record(record) })
  candidates
}

pub fn Candidates.after(self, layout: Layout, steps: [Step]) -> Candidates {
  claim every spots: Spots {
    if @stands_for(spots) { result.stands_for(spots.after(layout, steps)) }
  }

  var current = copy self
  for at, step in steps {
    invariant every spots: Spots {
      if @stands_for(spots) { current.stands_for(spots.after(layout, steps[..at])) }
    }

    current = current.after_step(layout, step)
  }

  current
}

// Returns the type of each candidate. It has more than one item if there's more than one candidate.
pub fn Candidates.types(self) -> List<Type> { @all_places().map(place => place.type) }

// The types that a step leads to from a value of this type, or none if that's of the wrong kind.
pub fn types_after(layout: Layout, type: Type, step: Step) -> List<Type>? {
  claim (result is not none) == suits(step, type)
  claim if result is some(types) {
    every to: Type { types.has(to) == leads_to(layout, type, step, to) }
  }

  var next = Candidates {}
  next.add_step(layout, Place { pointers: [], bit_offset: 0, type }, step)
  prove next.saw_wrong_kind == next.has(none)
  prove every to, places in next.places { leads_to(layout, type, step, to) } by {
    prove next.has(places[0].spot())
  }

  if next.saw_wrong_kind { none } else { next.places.keys() }
}

// The types that a path goes through, before each step and after the last. Where a name is
// repeated, that leaves out the fields in which the rest of the path doesn't match.
pub fn types_along(layout: Layout, root: Str, steps: [Step]) -> List<Set<Type>> {
  claim result.size == steps.size + 1

  var along: List<Set<Type>> = [Set.of([Type.record(root)])]
  for at, step in steps {
    along.push(Set.of(along[at].keys().flat_map(type => types_after(layout, type, step) else [])))
  }

  for at, step in reverse steps {
    ahead = copy along[at + 1]
    along[at].retain(type => (types_after(layout, type, step) else []).any(next => ahead.has(next)))
  }

  along
}

// Whether the steps lead nowhere, not even to a field of the wrong kind.
pub fn Candidates.is_empty(self) -> Bool {
  claim every spots: Spots {
    if @stands_for(spots) { result == spots.all.is_empty() }
  }

  prove @has(none) == @saw_wrong_kind
  prove every _, places in @places { @has(places[0].spot()) }
  @places.is_empty() and not @saw_wrong_kind
}

// A probe's matches: the different values of this kind, up to two of them.
pub fn Candidates.locations(self, layout: Layout, kind: Kind) -> List<Location> {
  claim if result is [only] { only.scalar.kind() == kind }
  claim every spots: Spots {
    if @stands_for(spots) {
      match result {
        [] => spots.never_have(layout, kind)
        [only] => spots.are_only_at(layout, kind, only)
        [one, other, ..] =>
          one != other and spots.have(layout, kind, one) and spots.have(layout, kind, other)
      }
    }
  }

  var matches = List<Location>()
  places = @all_places()
  for at, place in places {
    invariant every location in matches {
      location.scalar.kind() == kind and any done in places { done.spot().is_at(layout, location) }
    }

    invariant every done in places[..at] {
      if done.spot().has_kind(layout, kind) {
        any location in matches { done.spot().is_at(layout, location) }
      }
    }

    if scalar_of(place.type, layout.pointer_width) is some(scalar) and scalar.kind() == kind {
      matches.push(Location { pointers: place.pointers, bit_offset: place.bit_offset, scalar })
    }
  }

  // If a match was dropped, two others were kept, and they differ.
  prove every spot: Spot {
    if @covers(spot) and spot.has_kind(layout, kind) {
      (any location in matches { spot.is_at(layout, location) }) or any one in matches {
        any other in matches { one != other }
      }
    }
  }

  first_two_different(matches)
}

// Matches that are the same count as one, and two that differ are enough to refuse a path.
fn first_two_different<Match: Equal + Copy>(take matches: List<Match>) -> List<Match> {
  // Nothing is guessed: a match is only given alone if every other agrees with it.
  claim match result {
    [] => matches.is_empty()
    [only] => matches.has(only) and matches.all(each => each == only)
    [one, other, ..] => one != other and matches.has(one) and matches.has(other)
  }

  if matches.size < 2 { return matches }
  first = matches[0]
  other = matches.first_where(each => each != first) else return [first]
  [first, other]
}

// What one of a walk's paths should lead to: a pointer, a record of one name, or else any record.
pub type Goal = pointer | record(Text?)

// Records of other names only count if there's none of the one that's wanted.
pub fn Candidates.goal_given(self, wanted: Goal) -> Goal {
  claim every spots: Spots {
    if @stands_for(spots) { result == spots.goal_given(wanted) }
  }

  :record(some(name)) = wanted else return wanted
  prove if @places.get(:record(name)) is some(places) { @has(places[0].spot()) }
  if @places.has(:record(name)) { wanted } else { :record(none) }
}

// A walk's matches: the different sites that meet its goal, up to two of them.
pub fn Candidates.sites(self, goal: Goal) -> List<Site> {
  claim every spots: Spots {
    if @stands_for(spots) {
      match result {
        [] => spots.never_meet(goal)
        [only] => spots.are_only_on(goal, only)
        [one, other, ..] => one != other and spots.reach(goal, one) and spots.reach(goal, other)
      }
    }
  }

  places = @all_places()
  matches =
    places.filter_map(place => if goal.is_met_by(place.type) { some(place.site()) } else { none })
  prove every site in matches {
    any place in places { place.spot().meets(goal) and place.spot().is_on(site) }
  }

  // If a match was dropped, two others were kept, and they differ.
  prove every spot: Spot {
    if @covers(spot) and spot.meets(goal) {
      (any site in matches { spot.is_on(site) }) or any one in matches {
        any other in matches { one != other }
      }
    }
  }

  first_two_different(matches)
}

// The names of the records that meet the goal, or that its pointers point to. A union can have
// several at one site, and an opaque pointer has none.
pub fn Candidates.records(self, goal: Goal) -> List<Text> {
  claim every spots: Spots, record: Text {
    if @stands_for(spots) { result.has(record) == spots.name(goal, record) }
  }

  prove every _, places in @places { @has(places[0].spot()) }
  @places.filter_map((type, _) => match type {
    :pointer(record) | :record(record) if goal.is_met_by(type) => some(Text(record))
    else => none
  })
}

fn Goal.is_met_by(self, type: Type) -> Bool {
  match self {
    :pointer => type is (:pointer(_) | :opaque_pointer)
    :record(wanted) => type is :record(name) and (wanted is none or wanted == name)
  }
}

fn Place.site(self) -> Site { Site { pointers: @pointers, bit_offset: @bit_offset } }

// Two places of a type are enough to keep, and keeping them all could take exponential time.
fn Candidates.add(edit self, take place: Place) {
  claim @covers(place.spot())
  claim every spot: Spot? {
    if (old self).covers(spot) { @covers(spot) }
  }

  claim every spot: Spot? {
    if @has(spot) { (old self).has(spot) or spot == place.spot() }
  }

  edit same_type = @places.get_or_insert(place.type, [])
  if same_type.size < 2 { same_type.push_unique(place) }
}

pub fn Candidates.merge(edit self, other: Candidates) {
  claim @would_follow_opaque == (old @would_follow_opaque or other.would_follow_opaque)
  claim every spot: Spot? {
    if (old self).covers(spot) or other.covers(spot) { @covers(spot) }
  }

  claim every spot: Spot? {
    if @has(spot) { (old self).has(spot) or other.has(spot) }
  }

  @saw_wrong_kind = @saw_wrong_kind or other.saw_wrong_kind
  @would_follow_opaque = @would_follow_opaque or other.would_follow_opaque
  places = other.all_places()
  for at, place in places {
    invariant every done in places[..at] { @covers(done.spot()) }

    @add(place)
  }

  prove every spot: Spot? {
    if other.covers(spot) { @covers(spot) }
  }
}

fn Candidates.all_places(self) -> List<Place> {
  claim every place in result { @has(place.spot()) }
  claim every _, places in @places {
    every place in places { result.has(place) }
  }

  var all = List<Place>()
  for _, places in @places { all.extend(places) }
  all
}

fn Candidates.after_step(self, layout: Layout, step: Step) -> Candidates {
  claim every from: Spot?, to: Spot? {
    if @covers(from) and next_spots(layout, from, step).has(to) { result.covers(to) }
  }

  claim every to: Spot? {
    if result.has(to) {
      any from: Spot? { @has(from) and next_spots(layout, from, step).has(to) }
    }
  }

  claim every spots: Spots {
    if @stands_for(spots) {
      result.would_follow_opaque == spots.would_follow_opaque_by(step)
    }
  }

  prove if @places.get(:opaque_pointer) is some(opaque) { @has(opaque[0].spot()) }
  would_follow_opaque = @would_follow_opaque or (step is :follow and @places.has(:opaque_pointer))
  var next = Candidates { saw_wrong_kind: @saw_wrong_kind, would_follow_opaque }
  places = @all_places()
  for at, place in places {
    invariant every done in places[..at] { next.covers_step(layout, done.spot(), step) }
    invariant every to: Spot? {
      if next.has(to) {
        any from: Spot? { @has(from) and next_spots(layout, from, step).has(to) }
      }
    }

    prove @has(place.spot())
    next.add_step(layout, place, step)
  }

  prove every _, same_type in @places {
    every place in same_type { next.covers_step(layout, place.spot(), step) }
  }

  prove every from: Spot?, to: Spot? {
    if @covers(from) and next_spots(layout, from, step).has(to) { next.covers(to) }
  } by {
    two_are_enough(self, next, layout, from, step, to)
  }

  next
}

fn Candidates.add_step(edit self, layout: Layout, from: Place, step: Step) {
  claim @covers_step(layout, from.spot(), step)
  claim every spot: Spot? {
    if (old self).covers(spot) { @covers(spot) }
  }

  claim every spot: Spot? {
    if @has(spot) {
      (old self).has(spot) or next_spots(layout, from.spot(), step).has(spot)
    }
  }

  match (step, from.type) {
    (:field(name), :record(record)) => for at, field in layout.fields_named(record, name) {
      invariant every part in parts(layout, from.type, step)[..at] {
        @covers(arrival(from.spot(), step, part))
      }

      @add(from.part(field.bit_offset, field.type))
    }
    (:index(index), :array(element, count)) => if index < count {
      @add(from.part(i128(index) * layout.bit_size(element), element))
    }
    (:follow, :pointer(record)) => {
      // Otherwise two places could lead to one, and it would matter that a third was dropped.
      if from.bit_offset % 8 != 0 { panic("only an integer can be a bit field") }
      pointers = from.pointers + [from.bit_offset / 8]
      @add(Place { pointers, bit_offset: 0, type: :record(record) })
    }
    else => @saw_wrong_kind = true
  }
}
