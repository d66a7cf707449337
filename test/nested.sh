#!/bin/sh
# A built program accepts a million records that each hold the following one, and refuses them if
# the last holds the first. Each of those takes no more than ten seconds.
set -eu

folder=$(mktemp -d)
trap 'rm -rf "$folder"' EXIT
stet build bench/nested.stet -o "$folder/nested"
"$folder/nested" 1000000 > "$folder/output"
cat "$folder/output"

check() {
  time=$(sed -n "$1s/^$2 in \([0-9]*\) ms\$/\1/p" "$folder/output")
  [ -n "$time" ]
  [ "$time" -le 10000 ]
}

check 1 'accepted'
check 2 'record r[0-9]* holds itself'
