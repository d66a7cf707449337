// Builds rings as a program would, from a list of their items, so the right answer is known without
// any of the rules for binding or walking.
import random { Rng }

import ../probes {
  BoundWalk, Layout, Member, Memory, PointerWidth, Record, Type, Walk, WalkAlias, WalkRequest,
}

// What stays the same in every version. A head that isn't a queue is a link, or a dummy item.
data Style { has_link: Bool, is_queue: Bool, is_own_head: Bool }

// An item can be in two rings, and an owner has a head for each, unless it's a head itself.
data Build {
  style: Style,
  pointer_width: PointerWidth,
  owner: Text,
  pointer_at: Size,          // In a node or a queue.
  links_at: List<Size>,      // In an item. They're plain pointers if the style has no link.
  heads_at: List<Size>,      // In an owner.
  link_inset: Size? = none,  // Each link has moved this far into a record that took its name.
  head_inset: Size? = none,  // So has each head.
}

const links: List<Text> = ["link", "link2"]
const heads: List<Text> = ["head", "head2"]
const base: u64 = 0x1000
const item_size = 128
const owner_size = 512

fn any_style(edit rng: Rng) -> Style {
  Style { has_link: rng.chance(0.5), is_queue: rng.chance(0.5), is_own_head: rng.chance(0.5) }
}

fn any_build(edit rng: Rng, style: Style) -> Build {
  Build {
    style,
    pointer_width: if rng.chance(0.5) { 32 } else { 64 },
    owner: if rng.chance(0.5) { "owner" } else { "holder" },
    pointer_at: 8 * rng.below(3),
    links_at: two_offsets(edit rng, item_size),
    heads_at: two_offsets(edit rng, owner_size),
  }
}

fn any_rebuild(edit rng: Rng, style: Style) -> Build {
  var build = any_build(edit rng, style)
  if style.has_link and rng.chance(0.5) { build.link_inset = 8 * rng.below(3) }
  if not style.is_own_head and rng.chance(0.5) { build.head_inset = 8 * rng.below(3) }
  build
}

// There's one near the start of each half of a record.
fn two_offsets(edit rng: Rng, size: Size) -> List<Size> {
  var offsets: List<Size> = [8 * rng.below(3), size / 2 + 8 * rng.below(3)]
  rng.shuffle(edit offsets)
  offsets
}

fn Build.pointed_to(self) -> Text {
  if @style.has_link { "node" } else { "item" }
}

fn Build.head_record(self) -> Text {
  if not @style.is_queue { return @pointed_to() }
  if @style.is_own_head { "{@owner}_queue" } else { "queue" }
}

fn Build.owner_record(self) -> Text {
  if @style.is_own_head { @head_record() } else { @owner }
}

fn Build.layout(self) -> Layout {
  pointer = Type.pointer(@pointed_to())
  link: Type = if @link_inset is not none {
    :record("link_wrap")
  } else if @style.has_link {
    :record("node")
  } else {
    pointer
  }

  head = Type.record(if @head_inset is not none { "head_wrap" } else { @head_record() })
  var records: List<Record> = [
    Record { name: "node", size: 24, members: [:field("next", @pointer_at, pointer)] },
    Record { name: "item", size: item_size, members: pair(links, @links_at, link) },
    Record { name: @owner, size: owner_size, members: pair(heads, @heads_at, head) },
    Record {
      name: "link_wrap",
      size: 40,
      members: [:field("inner", @link_inset else 0, :record("node"))],
    },
    Record {
      name: "head_wrap",
      size: 144,
      members: [:field("inner", @head_inset else 0, :record(@head_record()))],
    },
  ]

  if @style.is_queue {
    members: List<Member> = [:field("first", @pointer_at, pointer)]
    records.push(Record { name: @head_record(), size: 24, members })
  }

  Layout(records, @pointer_width)
}

fn pair(names: [Text], offsets: [Size], type: Type) -> List<Member> {
  List.filled_by(2, ring => Member.field(names[ring], offsets[ring], type))
}

fn Build.request(self, ring: Size) -> WalkRequest {
  field: Text = if @style.is_queue {
    "first"
  } else if @style.has_link {
    "next"
  } else {
    links[ring]
  }

  WalkRequest {
    owner: @owner_record(),
    item: "item",
    first: if @style.is_own_head { field } else { "{heads[ring]}.{field}" },
    next: if @style.has_link { "{links[ring]}.next" } else { links[ring] },
    link: if @style.has_link { links[ring] } else { none },
    head: if @style.is_own_head { "" } else { heads[ring] },
  }
}

// These are all that a walk needs to follow a rebuild.
fn Build.aliases(self, running: Build) -> List<WalkAlias> {
  [WalkAlias.owner(running.owner_record())]
    + links.map(link => WalkAlias.field("item", link, "{link}.inner"))
    + heads.map(head => WalkAlias.field(@owner, head, "{head}.inner"))
}

// The owner is at the base, and the items come after it.
fn any_items(edit rng: Rng) -> List<u64> {
  var items = List.filled_by(rng.below(6), at => base + u64(owner_size + item_size * at))
  rng.shuffle(edit items)
  items
}

fn Build.bytes(self, ring: Size, items: [u64]) -> List<u8> {
  head = base + if @style.is_own_head { 0 } else { u64(@heads_at[ring] + (@head_inset else 0)) }
  link_at = u64(if @style.has_link { @links_at[ring] + (@link_inset else 0) } else { 0 })
  next_at = if @style.has_link { link_at + u64(@pointer_at) } else { u64(@links_at[ring]) }
  var bytes = List.filled(owner_size + item_size * items.size, u8(0))
  var end = head + if @style.is_queue or @style.has_link { u64(@pointer_at) } else { next_at }
  for item in items {
    bytes.store_le32(Int(end - base), u32(item + link_at))
    end = item + next_at
  }

  bytes.store_le32(Int(end - base), u32(head))
  bytes
}

fn expect_items(bound: BoundWalk, bytes: [u8], items: [u64]) {
  memory = Memory { base, bytes }
  walked = bound.walk(memory, base, 100)
  expect walked.addresses == items and walked.ending == :complete

  var walker = bound.start(base)
  for item in items { expect walker.next_batch(memory, 1).addresses == [item] }
  rest = walker.next_batch(memory, 1)
  expect rest.addresses.is_empty() and rest.ending == :complete
}

test "a ring of any style gives just its items, in any version" (seed: u64) {
  var rng = random.new(seed)
  style = any_style(edit rng)
  (expected, running) = (any_build(edit rng, style), any_rebuild(edit rng, style))
  (ring, items) = (rng.below(2), any_items(edit rng))
  walk = Walk(expected.layout(), expected.request(ring), expected.aliases(running))
  expect_items(walk.bind(running.layout()), running.bytes(ring, items), items)
}

test "a walk with any link and head is a mistake, or else gives just its ring's items" (seed: u64) {
  var rng = random.new(seed)
  build = any_build(edit rng, any_style(edit rng))
  (ring, items) = (rng.below(2), any_items(edit rng))
  right = build.request(ring)
  for link in links.map(path => some(path)) + [none] {
    for head in heads + [""] {
      request = WalkRequest { ..right, link, head }
      walk = Walk(build.layout(), request) catch _ {
        expect request != right
        continue
      }

      expect_items(walk.bind(build.layout()), build.bytes(ring, items), items)
    }
  }
}
