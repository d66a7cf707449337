// Everywhere that a path could lead, with nothing left out to save time. The claims about the
// search use these words, and none of this is ever run.

import ./layouts { Layout, Type }
import ./paths { Step }
import ./scalars { Kind, scalar_of }
import ./search { Goal, Location, Site }

// Where some steps lead. A `Spot?` is none if one of them met a field of the wrong kind.
pub spec data Spot { pointers: List<Int>, bit_offset: Int, type: Type }

pub spec fn root_spot(record: Text) -> Spot {
  Spot { pointers: [], bit_offset: 0, type: :record(record) }
}

// Unlike a list in code, this can be of any size. If a step would have had to follow an opaque
// pointer, there may be more spots behind that.
pub spec data Spots { all: List<Spot?>, would_follow_opaque: Bool = false }

pub spec fn Spots.after(self, layout: Layout, steps: [Step]) -> Spots {
  last = steps.last() else return self
  before = @after(layout, steps[..steps.size - 1])
  Spots {
    all: before.all.flat_map(spot => next_spots(layout, spot, last)),
    would_follow_opaque: before.would_follow_opaque_by(last),
  }
}

pub spec fn Spots.would_follow_opaque_by(self, step: Step) -> Bool {
  @would_follow_opaque
    or (step is :follow
      and any each in @all { each is some(spot) and spot.type is :opaque_pointer })
}

pub spec fn next_spots(layout: Layout, from: Spot?, step: Step) -> [Spot?] {
  start = from else return [none]
  if not suits(step, start.type) { return [none] }
  parts(layout, start.type, step).map(part => some(arrival(start, step, part)))
}

pub spec fn suits(step: Step, type: Type) -> Bool {
  (step, type) is ((:field(_), :record(_)) | (:index(_), :array(_, _)) | (:follow, :pointer(_)))
}

pub spec data Part { bit_offset: Int, type: Type }

// The parts of a value, or of what it points to, that a step names.
pub spec fn parts(layout: Layout, type: Type, step: Step) -> [Part] {
  match (step, type) {
    (:field(name), :record(record)) => layout.fields_named(record, name)
      .map(field => Part { bit_offset: field.bit_offset, type: field.type })
    (:index(index), :array(element, count)) if index < count => [
      Part { bit_offset: index * layout.bit_size(element), type: element },
    ]
    (:follow, :pointer(record)) => [Part { bit_offset: 0, type: :record(record) }]
    else => []
  }
}

pub spec fn leads_to(layout: Layout, from: Type, step: Step, to: Type) -> Bool {
  any part in parts(layout, from, step) { part.type == to }
}

pub spec fn arrival(from: Spot, step: Step, part: Part) -> Spot {
  if step is :follow {
    Spot {
      pointers: from.pointers + [from.bit_offset / 8],
      bit_offset: part.bit_offset,
      type: part.type,
    }
  } else {
    Spot { pointers: from.pointers, bit_offset: from.bit_offset + part.bit_offset, type: part.type }
  }
}

pub spec fn Spot.has_kind(self, layout: Layout, kind: Kind) -> Bool {
  scalar_of(@type, layout.pointer_width) is some(scalar) and scalar.kind() == kind
}

pub spec fn Spot.is_at(self, layout: Layout, location: Location) -> Bool {
  @pointers == location.pointers
    and @bit_offset == location.bit_offset
    and scalar_of(@type, layout.pointer_width) == location.scalar
}

// Some spot has the kind, and all that do are at the location.
pub spec fn Spots.are_only_at(self, layout: Layout, kind: Kind, location: Location) -> Bool {
  @have(layout, kind, location) and every each in @all {
    if each is some(spot) and spot.has_kind(layout, kind) { spot.is_at(layout, location) }
  }
}

pub spec fn Spots.have(self, layout: Layout, kind: Kind, location: Location) -> Bool {
  location.scalar.kind() == kind
    and any each in @all { each is some(spot) and spot.is_at(layout, location) }
}

pub spec fn Spots.never_have(self, layout: Layout, kind: Kind) -> Bool {
  every each in @all {
    if each is some(spot) { not spot.has_kind(layout, kind) }
  }
}

pub spec fn Spot.meets(self, goal: Goal) -> Bool {
  match (goal, @type) {
    (:pointer, :pointer(_) | :opaque_pointer) | (:record(none), :record(_)) => true
    (:record(some(wanted)), :record(name)) => name == wanted
    else => false
  }
}

pub spec fn Spots.goal_given(self, wanted: Goal) -> Goal {
  if wanted is :record(_) and @never_meet(wanted) { :record(none) } else { wanted }
}

pub spec fn Spot.is_on(self, site: Site) -> Bool {
  @pointers == site.pointers and @bit_offset == site.bit_offset
}

// Some spot meets the goal, and all that do are at the site.
pub spec fn Spots.are_only_on(self, goal: Goal, site: Site) -> Bool {
  @reach(goal, site) and every each in @all {
    if each is some(spot) and spot.meets(goal) { spot.is_on(site) }
  }
}

// The same, and no other could be behind an opaque pointer.
pub spec fn Spots.settle_on(self, goal: Goal, site: Site) -> Bool {
  not @would_follow_opaque and @are_only_on(goal, site)
}

pub spec fn Spots.reach(self, goal: Goal, site: Site) -> Bool {
  any each in @all { each is some(spot) and spot.meets(goal) and spot.is_on(site) }
}

pub spec fn Spots.never_meet(self, goal: Goal) -> Bool {
  every each in @all {
    if each is some(spot) { not spot.meets(goal) }
  }
}

// Whether some spot that meets the goal is a record of this name, or a pointer to one.
pub spec fn Spots.name(self, goal: Goal, record: Text) -> Bool {
  any each in @all { each is some(spot) and names(spot.type, goal, record) }
}

pub spec fn names(type: Type, goal: Goal, record: Text) -> Bool {
  match (goal, type) {
    (:pointer, :pointer(name)) | (:record(none), :record(name)) => name == record
    (:record(some(wanted)), :record(name)) => name == record and name == wanted
    else => false
  }
}
