// Which record a ring's head has to be.

part of walks

// Which record a head has to be in any version: the one that the list's pointers point to, the
// owner's, or the one of this name.
type HeadRecord = pointed_to | owner | named(Text)

fn HeadRecord.name_given(self, pointed_to: Str, owner: Str) -> Text {
  match self {
    :pointed_to => pointed_to
    :owner => owner
    :named(name) => name
  }
}

fn is_field_of(inner: [Step], outer: [Step]) -> Bool {
  inner.starts_with(outer) and inner[outer.size..] is [:field(_)]
}
