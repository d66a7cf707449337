// Mistakes in a walk. heads.tests has those about which record a head is.
import ../tests/lists {
  both, children, expected_kernel, family, holding, list_head, optional_family, sibling, task_types,
  walked,
}

fn mistake(expected: Layout, request: WalkRequest, aliases: [WalkAlias] = []) -> Text {
  _ = Walk(expected, request, aliases) catch e { return "{e}" }
  "accepted"
}

test "a misspelled record, path or alias is a mistake, even in an optional walk" {
  types = expected_kernel()
  expect Walk(types, WalkRequest { ..optional_family, item: "tsak" }) fails :bad_path(
    :unknown_record("tsak")
  )
  expect Walk(types, WalkRequest { ..optional_family, head: "kids" }) fails :bad_path(
    :unknown_path("kids")
  )
  expect Walk(types, WalkRequest { ..optional_family, link: "" }) fails :bad_path(:bad_syntax(_))
  expect Walk(types, optional_family, [:field("task", "sibing", "peers")]) fails :bad_path(
    :unknown_path("sibing")
  )
}

test "a walk whose expected types don't agree is a mistake" {
  types = expected_kernel()
  expect Walk(types, WalkRequest { ..family, link: none }) fails :wrong_kind(
    :first,
    "children.next",
  )
  expect Walk(types, WalkRequest { ..family, next: "pid" }) fails :wrong_kind(:next, "pid")
  expect Walk(types, WalkRequest { ..family, link: "pid" }) fails :wrong_kind(:link, "pid")
  expect Walk(types, WalkRequest { ..family, head: "children.next" }) fails :wrong_kind(
    :head,
    "children.next",
  )
  expect "{BadWalk.wrong_kind(:link, "pid")}"
    == "pid can't be the walk's link, which is a nested record that isn't behind a pointer"
}

test "a link or a head of another list is a mistake, even if its name starts the same" {
  types = task_types([children, sibling, :field("sib", 40, list_head)])
  link = each<Text>("children", "sib")
  expect mistake(types, WalkRequest { ..family, link })
    == "{link} can't be the walk's link, since next's path doesn't begin with it"
  expect mistake(types, WalkRequest { ..family, head: "sibling" })
    == "sibling can't be the walk's head, since first's path doesn't begin with it"
}

test "an alias doesn't make two lists one" {
  aliases: List<WalkAlias> = [
    :field("task", "sibling", "children"),
    :field("task", "children", "sibling"),
  ]
  expect Walk(
    task_types([children, sibling]),
    WalkRequest { ..family, link: "children" },
    aliases,
  ) fails :other_list(:link, "children")
}

test "lists in an array are told apart by the values of their indexes" {
  types = task_types([:field("lists", 8, :array(list_head, 2))])
  request = WalkRequest {
    ..family,
    first: "lists[0].next",
    next: "lists[1].next",
    link: "lists[01]",
    head: "lists[0]",
  }

  pointers: List<(Int, u64)> = [(0x1008, 0x1058), (0x1058, 0x1098), (0x1098, 0x1008)]
  expect walked(Walk(types, request).bind(types), holding(pointers)) == (both, :complete)
  expect mistake(types, WalkRequest { ..request, link: "lists[0]" })
    == "lists[0] can't be the walk's link, since next's path doesn't begin with it"
}

test "a bad alias is reported before a wrong type, and that before a link of another list" {
  types = task_types([children, sibling])
  request = WalkRequest { ..family, link: "children", head: "" }
  expect mistake(types, WalkRequest { ..request, head: "sibling" })
    == "children can't be the walk's link, since next's path doesn't begin with it"
  expect mistake(types, request)
    == "the owner can't be the walk's head, which is a record of the type that the list's pointers point to, or has first as a field"
  expect mistake(types, request, [:field("task", "kids", "children")])
    == "kids isn't in the expected types"
}
