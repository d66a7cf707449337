// Orders a binding's work for speed. Most of a read's time goes on waiting for memory, so a plan
// follows all of the chains of pointers side by side, a level at a time, and their waits overlap.
// A pointer that several paths go through is only followed once.
//
// A record's address has to be kept from one level to the next. It's kept in a *cursor*, which is
// the slot of one of the paths that go through that record, so reading needs no room of its own.
// The last step that needs a cursor is the one that overwrites it.

import ./loads { Group, Load }

// Follows the pointer at an offset in the record at the cursor `from`, and sets the cursor `to`.
// The lines are offsets that cover the cache lines that will be read in the record it leads to.
pub data Hop { from: Size, to: Size, offset: Size, first_line: Size, other_lines: List<Size> }

// Makes a group's loads, in the record at the cursor `from`.
pub data Visit { from: Size, loads: List<Load> }

// The steps in the records that are a certain number of pointers from the root. Hops go first.
pub data Level { hops: List<Hop> = [], visits: List<Visit> = [] }

pub data Plan { root_lines: List<Size>, root_cursor: Size, root: Level, deeper: List<Level> }

// Whether every step keeps to the first `size` slots.
pub fn Plan.fits(self, size: Size) -> Bool {
  @root_cursor < max(size, 1) and @root.fits(size) and @deeper.all(level => level.fits(size))
}

pub fn Level.fits(self, size: Size) -> Bool {
  @hops.all(hop => hop.from < size and hop.to < size)
    and @visits.all(visit => visit.from < size and visit.loads.all(load => load.slot < size))
}

// A record that some paths go through, and the pointer in its parent that leads to it.
data Node {
  parent: Size = 0,
  pointer: Size = 0,
  depth: Size = 0,
  height: Size = 0,  // The most pointers that a path still has to follow from here.
  loads: List<Load> = [],
  offsets: List<Size> = [],  // Those of the pointers and the words that are read here.
}

pub fn Plan.new(groups: [Group]) -> Plan {
  nodes = tree_of(groups)

  // Within a level, the longest chains are started first.
  order = List.filled_by(nodes.size, n => n).sorted_by(n => (nodes[n].depth, -nodes[n].height))
  cursors = cursors_of(nodes, order)
  var levels = List.filled(nodes[0].height + 1, Level {})
  for n in order {
    node = nodes[n]
    if not node.loads.is_empty() {
      levels[node.depth].visits.push(Visit { from: cursors[n], loads: node.loads })
    }

    if node.depth == 0 { continue }

    var lines = lines_of(node.offsets)
    if lines.is_empty() {
      panic("a group has a load, so something is read in every record")
    }

    first_line = lines.remove(0)
    (from, to) = (cursors[node.parent], cursors[n])
    hop = Hop { from, to, offset: node.pointer, first_line, other_lines: lines }
    levels[node.depth - 1].hops.push(hop)
  }

  // The lines that have pointers are needed soonest.
  root = levels.remove(0)
  pointer_lines = Set.of(root.hops.map(hop => hop.offset / line_size))
  root_lines = lines_of(nodes[0].offsets).sorted_by(line => not pointer_lines.has(line / line_size))
  Plan { root_lines, root_cursor: cursors[0], root, deeper: levels }
}

// Every parent is a node, and the root's height covers every depth.
fn is_tree(nodes: [Node]) -> Bool {
  nodes.size > 0 and nodes.all(node => node.parent < nodes.size and node.depth <= nodes[0].height)
}

// The first node is the root.
fn tree_of(groups: [Group]) -> List<Node> {
  claim is_tree(result)

  var nodes: List<Node> = [Node {}], children = Map<(Size, Size), Size>()
  for group in groups {
    var at: Size = 0
    for depth, pointer in group.pointers {
      invariant is_tree(nodes)
        and at < nodes.size
        and every _, child in children { child < nodes.size }
      invariant if depth == 0 { at == 0 } else { group.pointers.size <= nodes[0].height }

      nodes[at].height = max(nodes[at].height, group.pointers.size - depth)
      child = children.get_or_insert((at, pointer), nodes.size)
      if child == nodes.size {
        nodes[at].offsets.push(pointer)
        nodes.push(Node { parent: at, pointer, depth: depth + 1 })
      }

      at = child
    }

    nodes[at].loads = group.loads
    nodes[at].offsets.append(group.loads.map(load => load.word.offset))
  }

  nodes
}

// A node's cursor is the slot that its last step writes. That's its last load's, or if it has no
// loads, the cursor of its last child in the order.
fn cursors_of(nodes: [Node], order: [Int]) -> List<Size> {
  proved require is_tree(nodes), every n in order { 0 <= n < nodes.size }
  claim result.size == nodes.size

  var cursors = nodes.map(node => node.loads.last()?.slot)
  for n in reverse order {
    parent = nodes[n].parent
    cursors[parent] = cursors[parent] else cursors[n]
  }

  cursors.map(cursor => cursor else 0)  // Only the root of a plan with no steps has none.
}

const line_size = 64

// Picks a few of the offsets, which are in the same cache lines as all of them, wherever the record
// starts. An offset can be left out if its neighbors are no more than a line apart.
fn lines_of(offsets: [Size]) -> List<Size> {
  var sorted = offsets.sorted(), lines = List<Size>()
  sorted.dedup()
  for at, offset in sorted {
    is_covered =
      lines.last() is some(last) and sorted.get(at + 1) is some(next) and next - last <= line_size
    if not is_covered { lines.push(offset) }
  }

  lines
}
