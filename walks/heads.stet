// Which record a ring's head has to be. That's decided once, from the expected types, and then
// holds in every version.

part of walks

// The route has no steps if the head is the owner.
type Head { route: Route, record: HeadRecord }

type HeadRecord =
  | pointed_to   // The record that the list's pointers point to, as with a kernel's list_head.
  | owner        // The owner's, under any of its names, as with a queue that owns its items.
  | named(Text)  // The record of just this name, as with a queue that's nested in the owner.

// A head that the pointers don't point to can only be told by its having first as a field. Any
// other has to be their record, and is a mistake in the walk if it isn't.
fn HeadRecord.new(head: CheckedPath, first: CheckedPath) -> HeadRecord {
  [name] = head.landing.records else return :pointed_to
  if first.landing.is_only(name) or not is_field_of(first.steps, head.steps) { return :pointed_to }
  if head.steps.is_empty() { :owner } else { :named(name) }
}

fn is_field_of(inner: [Step], outer: [Step]) -> Bool {
  inner.starts_with(outer) and inner[outer.size..] is [:field(_)]
}

// The head's record in one version, given that version's names for the other two.
fn Head.record_given(self, pointed_to: Str, owner: Str) -> Text {
  match @record {
    :pointed_to => pointed_to
    :owner => owner
    :named(name) => name
  }
}
