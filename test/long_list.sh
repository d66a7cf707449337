#!/bin/sh
# A built program walks a million shuffled items that end in a loop, within two seconds.
set -eu

folder=$(mktemp -d)
trap 'rm -rf "$folder"' EXIT
stet build bench/long_list.stet -o "$folder/long_list"
"$folder/long_list" 1000000 > "$folder/output"
cat "$folder/output"
[ "$(head -n 1 "$folder/output")" = '1000000 items, in list order, looped' ]
[ "$(tail -n 1 "$folder/output" | cut -d ' ' -f 1)" -lt 2000 ]
