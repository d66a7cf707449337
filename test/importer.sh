#!/bin/sh
# Adds the package to a new program, which then proves claims of its own. An importer has to find
# the package's proofs again, without proofs/found, so a proof that only just passes fails here.
set -eu

package=$(pwd)
folder=$(mktemp -d)
trap 'rm -rf "$folder"' EXIT
cd "$folder"
stet new . tool empty > /dev/null

# A recursion with no limit would show up here as a guard. The loop is the one in Layout.shelve.
stet add "$package" local/probes > added 2>&1 || { cat added; exit 1; }
grep -q 'has 7 calls of `panic` and 1 loop ' added ||
  { cat added; exit 1; }

cat > src/main.stet <<'END'
import local/probes { Binding, BoundWalk, Layout, Memory, Probe, Record, Walker }

fn mark_present(binding: Binding, edit is_present: [Bool]) {
  require is_present.size == binding.size
  claim never panics

  for group in binding.groups {
    for load in group.loads { is_present[load.slot] = true }
  }
}

fn any_unreadable(binding: Binding, memory: Memory, addresses: [u64]) -> Bool {
  claim never panics
  claim terminates

  binding.fold(
    memory,
    addresses,
    false,
    (edit found, _, readings) => if readings.any(each => each is :unreadable) { found = true },
    (edit found, take later) => { found = found or later },
  )
}

pub fn count_items(walk: BoundWalk, memory: Memory, owner: u64, limit: Size) -> Int {
  claim result <= limit
  claim never panics
  claim terminates

  walk.walk(memory, owner, limit).addresses.size
}

pub fn count_batch(edit walker: Walker, memory: Memory, limit: Size) -> Int {
  claim result <= limit
  claim never panics
  claim terminates

  walker.next_batch(memory, limit).addresses.size
}

fn main() {
  layout = Layout([Record { name: "task", size: 1, members: [:field("pid", 0, :signed(8))] }])
  binding = Probe(layout, "task", [:required("pid")]).bind(layout)
  var is_present = List.filled(binding.size, false)
  mark_present(binding, edit is_present)
  Console.print("{is_present} {any_unreadable(binding, Memory { base: 1, bytes: [7] }, [1, 2])}")
}
END
stet prove --thorough
