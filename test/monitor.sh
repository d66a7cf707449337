#!/bin/sh
# Runs the monitor's full-sized load through each call, with real threads. The totals are those
# that the package gave before it was tuned.
set -eu

expected='86300000 readings: Totals { integers: 4721628046929932126, floats: 16258461042395810306, pointers: 5024204012973020017, absent: 8100000, cannot_fit: 260443, null_pointer: 2617483, unreadable: 263402 }'

folder=$(mktemp -d)
trap 'rm -rf "$folder"' EXIT
stet build bench/monitor.stet -o "$folder/monitor"
for call in read_into read_each fold; do
  "$folder/monitor" 1 $call > "$folder/output"
  actual=$(tail -n 1 "$folder/output")
  if [ "$actual" != "$expected" ]; then
    echo "$call gave $actual"
    exit 1
  fi
done
