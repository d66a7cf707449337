// Finds where a path leads in one version's types.

part proofs/search

import ./layouts { BitOffset, Layout, Type }
import ./paths { Step }
import ./scalars { Kind, Scalar, scalar_of }
import ./spots { Spot, Spots, arrival, leads_to, names, next_spots, parts, root_spot, suits }

// To reach a field, start at the root record and follow the pointer at each of these byte offsets
// in turn. The field's own offset counts from where the last of them points.
pub data Location { pointers: List<Size>, bit_offset: BitOffset, scalar: Scalar }

Location is Shown {
  fn text(self) -> Text {
    "{Site { pointers: @pointers, bit_offset: @bit_offset }} as {@scalar}"
  }
}

// Like a Location, but for one of a walk's pointers or nested records.
pub data Site { pointers: List<Size>, bit_offset: BitOffset }

Site is Shown {
  fn text(self) -> Text {
    route = @pointers.map(offset => "byte {offset} -> ").join("")
    bit = if @bit_offset % 8 == 0 { "" } else { " bit {@bit_offset % 8}" }
    "{route}byte {@bit_offset / 8}{bit}"
  }
}

// Where a part of a path leads.
data Place { pointers: List<Size>, bit_offset: BitOffset, type: Type }

inline fn Place.part(self, offset: i128, type: Type) -> Place {
  bit_offset = BitOffset.of(@bit_offset + offset) else panic("each field is inside its record")
  Place { pointers: @pointers, bit_offset, type }
}

// The places that the steps so far could mean. A step that's ambiguous isn't an error yet, since
// the rest of the path may only match in one of them.
pub type Candidates {
  places: Map<Type, List<Place>> = Map(),
  saw_wrong_kind: Bool = false,
  pub readonly would_follow_opaque: Bool = false,  // If so, there may be more behind it.
}
  claim every type, places in @places {
    0 < places.size <= 2
      and (every place in places { place.type == type })
      and (places.size < 2 or places[0] != places[1])
  }

spec fn Place.spot(self) -> Spot {
  Spot { pointers: @pointers, bit_offset: @bit_offset, type: @type }
}

pub spec fn Candidates.has(self, spot: Spot?) -> Bool {
  wanted = spot else return @saw_wrong_kind
  @places.get(wanted.type) is some(places) and any place in places { place.spot() == wanted }
}

// A spot is covered if it's kept, or if two others of its type are.
pub spec fn Candidates.covers(self, spot: Spot?) -> Bool {
  @has(spot)
    or (spot is some(wanted) and @places.get(wanted.type) is some(places) and places.size == 2)
}

// The candidates are some of these spots, and cover the rest.
pub spec fn Candidates.stands_for(self, spots: Spots) -> Bool {
  @would_follow_opaque == spots.would_follow_opaque
    and (every spot in spots.all { @covers(spot) })
    and every spot: Spot? {
      if @has(spot) { spots.all.has(spot) }
    }
}

pub type Outcome = found(Location) | ambiguous(Location, Location) | wrong_kind | missing

// Whether it's the outcome for a path that could lead to all of these spots.
pub spec fn Outcome.is_right_for(self, layout: Layout, kind: Kind, spots: [Spot?]) -> Bool {
  match self {
    :found(location) => is_among(layout, kind, location, spots) and every each in spots {
      if each is some(spot) and spot.has_kind(layout, kind) { spot.is_at(layout, location) }
    }
    :ambiguous(one, other) =>
      one != other and is_among(layout, kind, one, spots) and is_among(layout, kind, other, spots)
    :wrong_kind => not spots.is_empty() and every each in spots {
      if each is some(spot) { not spot.has_kind(layout, kind) }
    }
    :missing => spots.is_empty()
  }
}

spec fn is_among(layout: Layout, kind: Kind, location: Location, spots: [Spot?]) -> Bool {
  location.scalar.kind() == kind
    and any each in spots { each is some(spot) and spot.is_at(layout, location) }
}

pub fn Candidates.empty() -> Candidates {
  claim result.stands_for(Spots { all: [] })

  Candidates {}
}

pub fn Candidates.at_root(record: Str) -> Candidates {
  claim result.stands_for(Spots { all: [root_spot(record)] })

  var candidates = Candidates {}
  candidates.add(Place { pointers: [], bit_offset: 0, type: :record(record) })
  candidates
}

pub fn Candidates.after(self, layout: Layout, steps: [Step]) -> Candidates {
  claim every spots: Spots {
    if @stands_for(spots) { result.stands_for(spots.after(layout, steps)) }
  }

  var current = copy self
  for at, step in steps {
    invariant every spots: Spots {
      if @stands_for(spots) { current.stands_for(spots.after(layout, steps[..at])) }
    }

    current = current.after_step(layout, step)
  }

  current
}

// Returns the type of each candidate. It has more than one item if there's more than one candidate.
pub fn Candidates.types(self) -> List<Type> { @all_places().map(place => place.type) }

// The types that a step leads to from a value of this type, or none if that's of the wrong kind.
pub fn types_after(layout: Layout, type: Type, step: Step) -> List<Type>? {
  claim (result is not none) == suits(step, type)
  claim if result is some(types) {
    every to: Type { types.has(to) == leads_to(layout, type, step, to) }
  }

  var next = Candidates {}
  next.add_step(layout, Place { pointers: [], bit_offset: 0, type }, step)
  prove next.saw_wrong_kind == next.has(none)
  prove every to, places in next.places { leads_to(layout, type, step, to) } by {
    prove next.has(places[0].spot())
  }

  if next.saw_wrong_kind { none } else { next.places.keys() }
}

// The types that a path goes through, before each step and after the last. Where a name is
// repeated, that leaves out the fields in which the rest of the path doesn't match.
pub fn types_along(layout: Layout, root: Str, steps: [Step]) -> List<Set<Type>> {
  claim result.size == steps.size + 1

  var along: List<Set<Type>> = [Set.of([Type.record(root)])]
  for at, step in steps {
    along.push(Set.of(along[at].keys().flat_map(type => types_after(layout, type, step) else [])))
  }

  for at, step in reverse steps {
    ahead = copy along[at + 1]
    along[at].retain(type => (types_after(layout, type, step) else []).any(next => ahead.has(next)))
  }

  along
}

// Ends the search, for a path that should lead to a value of this kind.
pub fn Candidates.outcome(self, layout: Layout, kind: Kind) -> Outcome {
  claim if result is :found(location) { location.scalar.kind() == kind }
  claim every spots: Spots {
    if @stands_for(spots) { result.is_right_for(layout, kind, spots.all) }
  }

  var matches = List<Location>(), saw_wrong_kind = @saw_wrong_kind
  places = @all_places()
  for at, place in places {
    invariant every location in matches {
      location.scalar.kind() == kind and any done in places { done.spot().is_at(layout, location) }
    }

    invariant if saw_wrong_kind { @saw_wrong_kind or at > 0 }
    invariant saw_wrong_kind or (not @saw_wrong_kind and matches.size == at)
    invariant every done in places[..at] {
      if done.spot().has_kind(layout, kind) {
        any location in matches { done.spot().is_at(layout, location) }
      }
    }

    if scalar_of(place.type, layout.pointer_width) is some(scalar) and scalar.kind() == kind {
      matches.push(Location { pointers: place.pointers, bit_offset: place.bit_offset, scalar })
    } else {
      saw_wrong_kind = true
    }
  }

  // If a match was dropped, two others were kept, and they differ.
  prove every spot: Spot {
    if @covers(spot) and spot.has_kind(layout, kind) {
      (any location in matches { spot.is_at(layout, location) }) or any one in matches {
        any other in matches { one != other }
      }
    }
  }

  prove @has(none) == @saw_wrong_kind and if places.size > 0 { @has(places[0].spot()) }
  prove every spots: Spots {
    if @stands_for(spots) {
      every location in matches { is_among(layout, kind, location, spots.all) }
    }
  }

  choose(matches, saw_wrong_kind)
}

fn choose(matches: [Location], saw_wrong_kind: Bool) -> Outcome {
  // Nothing is guessed: a location is only chosen if every match agrees with it.
  claim if result is :found(chosen) { matches.has(chosen) and matches.all(each => each == chosen) }
  claim if result is :ambiguous(a, b) { a != b and matches.has(a) and matches.has(b) }
  claim (result is :missing) == (matches.is_empty() and not saw_wrong_kind)
  claim (result is :wrong_kind) == (matches.is_empty() and saw_wrong_kind)

  first = matches.first() else return if saw_wrong_kind { :wrong_kind } else { :missing }
  other = matches.first_where(each => each != first) else return :found(first)
  :ambiguous(first, other)
}

// What one of a walk's paths should lead to: a pointer, a record of one name, or else any record.
pub type Goal = pointer | record(Text?)

// Records of other names only count if there's none of the one that's wanted.
pub fn Candidates.goal_given(self, wanted: Goal) -> Goal {
  claim every spots: Spots {
    if @stands_for(spots) { result == spots.goal_given(wanted) }
  }

  :record(some(name)) = wanted else return wanted
  prove if @places.get(:record(name)) is some(places) { @has(places[0].spot()) }
  if @places.has(:record(name)) { wanted } else { :record(none) }
}

// With a site come the names of the records that are there, or are pointed to from there. A union
// can have several, and an opaque pointer has none.
pub type WalkOutcome = found(Site, List<Text>) | ambiguous(Site, Site) | wrong_kind | missing

pub spec fn WalkOutcome.is_right_for(self, goal: Goal, spots: Spots) -> Bool {
  match self {
    :found(site, records) => spots.are_only_on(goal, site)
      and every record: Text { records.has(record) == spots.name(goal, record) }
    :ambiguous(one, other) => one != other and spots.reach(goal, one) and spots.reach(goal, other)
    :wrong_kind => not spots.all.is_empty() and spots.never_meet(goal)
    :missing => spots.all.is_empty()
  }
}

// Like outcome, for one of a walk's paths.
pub fn Candidates.walk_outcome(self, goal: Goal) -> WalkOutcome {
  claim every spots: Spots {
    if @stands_for(spots) { result.is_right_for(goal, spots) }
  }

  places = @all_places()
  matches = places.filter(place => match goal {
    :pointer => place.type is (:pointer(_) | :opaque_pointer)
    :record(wanted) => place.type is :record(name) and (wanted is none or wanted == name)
  })

  prove every place in matches { @has(place.spot()) and place.spot().meets(goal) }
  prove @has(none) == @saw_wrong_kind and if places.size > 0 { @has(places[0].spot()) }

  // If a match was dropped, two others were kept, and they differ.
  prove every spot: Spot {
    if @covers(spot) and spot.meets(goal) {
      (any place in matches { place.spot() == spot }) or any one in matches {
        any other in matches { one.site() != other.site() }
      }
    }
  }

  first = matches.first() else {
    return if @saw_wrong_kind or not places.is_empty() { :wrong_kind } else { :missing }
  }

  site = first.site()
  if matches.first_where(place => place.site() != site) is some(other) {
    return :ambiguous(site, other.site())
  }

  records = matches.filter_map(place => match place.type {
    :pointer(record) | :record(record) => some(Text(record))
    else => none
  })

  prove every record: Text {
    records.has(record) == any place in matches { names(place.type, goal, record) }
  }

  :found(site, records)
}

fn Place.site(self) -> Site { Site { pointers: @pointers, bit_offset: @bit_offset } }

// Two places of a type are enough to keep, and keeping them all could take exponential time.
fn Candidates.add(edit self, take place: Place) {
  claim @covers(place.spot())
  claim every spot: Spot? {
    if (old self).covers(spot) { @covers(spot) }
  }

  claim every spot: Spot? {
    if @has(spot) { (old self).has(spot) or spot == place.spot() }
  }

  edit same_type = @places.get_or_insert(place.type, [])
  if same_type.size < 2 { same_type.push_unique(place) }
}

pub fn Candidates.merge(edit self, other: Candidates) {
  claim @would_follow_opaque == (old @would_follow_opaque or other.would_follow_opaque)
  claim every spot: Spot? {
    if (old self).covers(spot) or other.covers(spot) { @covers(spot) }
  }

  claim every spot: Spot? {
    if @has(spot) { (old self).has(spot) or other.has(spot) }
  }

  @saw_wrong_kind = @saw_wrong_kind or other.saw_wrong_kind
  @would_follow_opaque = @would_follow_opaque or other.would_follow_opaque
  places = other.all_places()
  for at, place in places {
    invariant every done in places[..at] { @covers(done.spot()) }

    @add(place)
  }

  prove every spot: Spot? {
    if other.covers(spot) { @covers(spot) }
  }
}

fn Candidates.all_places(self) -> List<Place> {
  claim every place in result { @has(place.spot()) }
  claim every _, places in @places {
    every place in places { result.has(place) }
  }

  var all = List<Place>()
  for _, places in @places { all.extend(places) }
  all
}

fn Candidates.after_step(self, layout: Layout, step: Step) -> Candidates {
  claim every from: Spot?, to: Spot? {
    if @covers(from) and next_spots(layout, from, step).has(to) { result.covers(to) }
  }

  claim every to: Spot? {
    if result.has(to) {
      any from: Spot? { @has(from) and next_spots(layout, from, step).has(to) }
    }
  }

  claim every spots: Spots {
    if @stands_for(spots) {
      result.would_follow_opaque == spots.would_follow_opaque_by(step)
    }
  }

  prove if @places.get(:opaque_pointer) is some(opaque) { @has(opaque[0].spot()) }
  would_follow_opaque = @would_follow_opaque or (step is :follow and @places.has(:opaque_pointer))
  var next = Candidates { saw_wrong_kind: @saw_wrong_kind, would_follow_opaque }
  places = @all_places()
  for at, place in places {
    invariant every done in places[..at] { next.covers_step(layout, done.spot(), step) }
    invariant every to: Spot? {
      if next.has(to) {
        any from: Spot? { @has(from) and next_spots(layout, from, step).has(to) }
      }
    }

    prove @has(place.spot())
    next.add_step(layout, place, step)
  }

  prove every _, same_type in @places {
    every place in same_type { next.covers_step(layout, place.spot(), step) }
  }

  prove every from: Spot?, to: Spot? {
    if @covers(from) and next_spots(layout, from, step).has(to) { next.covers(to) }
  } by {
    two_are_enough(self, next, layout, from, step, to)
  }

  next
}

fn Candidates.add_step(edit self, layout: Layout, from: Place, step: Step) {
  claim @covers_step(layout, from.spot(), step)
  claim every spot: Spot? {
    if (old self).covers(spot) { @covers(spot) }
  }

  claim every spot: Spot? {
    if @has(spot) {
      (old self).has(spot) or next_spots(layout, from.spot(), step).has(spot)
    }
  }

  match (step, from.type) {
    (:field(name), :record(record)) => for at, field in layout.fields_named(record, name) {
      invariant every part in parts(layout, from.type, step)[..at] {
        @covers(arrival(from.spot(), step, part))
      }

      @add(from.part(field.bit_offset, field.type))
    }
    (:index(index), :array(element, count)) => if index < count {
      @add(from.part(i128(index) * layout.bit_size(element), element))
    }
    (:follow, :pointer(record)) => {
      // Otherwise two places could lead to one, and it would matter that a third was dropped.
      if from.bit_offset % 8 != 0 { panic("only an integer can be a bit field") }
      pointers = from.pointers + [from.bit_offset / 8]
      @add(Place { pointers, bit_offset: 0, type: :record(record) })
    }
    else => @saw_wrong_kind = true
  }
}
