#!/bin/sh
# A built program walks a million shuffled items in batches of 100, with and without a loop, and
# takes two batches from each of 10,000 walks. Each of those takes no more than two seconds.
set -eu

folder=$(mktemp -d)
trap 'rm -rf "$folder"' EXIT
stet build bench/batches.stet -o "$folder/batches"
"$folder/batches" 1000000 > "$folder/output"
cat "$folder/output"

check() {
  [ "$(sed -n "s/^$1 right batches in \([0-9]*\) ms\$/\1/p" "$folder/output")" -le 2000 ]
}

check 'whole list: 10000'
check 'short walks: 20000'
check 'with a loop: 10000'
