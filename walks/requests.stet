// What a caller asks of a walk, and what it's told when that can't be done.

part of walks

pub data WalkRequest {
  owner: Text,
  item: Text,
  first: Text,         // From the owner to the pointer that starts the list.
  next: Text,          // From an item to the pointer that continues it.
  link: Text? = none,  // From an item to the nested record that those pointers point at.
  head: Text? = none,  // From the owner to the record at which a ring ends. "" is the owner.
  is_optional: Bool = false,
}

// The path of a head that's the owner, in a request, a mistake or a refusal. No other may be empty.
const owner_path = ""

// Like a probe's Alias, but a walk has two roots. Each needs its own, even if they're one record.
pub type WalkAlias = owner(Text) | item(Text) | field(Text, Text, Text)

// Which of a walk's paths is meant.
pub type Role = first | next | link | head

// A mistake in the walk itself, whichever version is running.
pub type BadWalk =
  | bad_path(BadProbe)
  | wrong_kind(Role, Text)
  | other_list(Role, Text)  // Next doesn't go through this link, or first through this head.

table need(role: Role) -> Str {
  :first or :next => "a pointer to the link's record, or to the item if there's no link"
  :link           => "a nested record that isn't behind a pointer"
  :head           => "a record of the type that the list's pointers point to, or has first as a field"
}

BadWalk is Shown {
  fn text(self) -> Text {
    match self {
      :bad_path(mistake) => "{mistake}"
      :wrong_kind(role, path) => {
        subject = if path == owner_path { "the owner" } else { path }
        "{subject} can't be the walk's {role.name}, which is {need(role)}"
      }
      :other_list(role, path) => {
        pointer = if role is :link { "next" } else { "first" }
        "{path} can't be the walk's {role.name}, since {pointer}'s path doesn't begin with it"
      }
    }
  }
}

// Like a probe's Refusal, but what's ambiguous may be a record, which has no Location.
pub type WalkRefusal =
  | missing(Text)
  | wrong_kind(Text)
  | ambiguous(Text, Site, Site)
  | ambiguous_root(Text, Text)

WalkRefusal is Shown {
  fn text(self) -> Text {
    match self {
      :missing(path) => "{Refusal.missing(path)}"
      :wrong_kind(walks.owner_path) =>
        "the owner isn't the record that the list's pointers point to"
      :wrong_kind(path) => "{Refusal.wrong_kind(path)}"
      :ambiguous(path, one, other) => "{path} is ambiguous: it could be {one}, or {other}"
      :ambiguous_root(one, other) => "{Refusal.ambiguous_root(one, other)}"
    }
  }
}
