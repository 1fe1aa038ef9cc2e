#!/bin/sh
# Checks functions that call the package themselves. A refusal is a panic, so this runs a program.
set -e
folder=$(mktemp -d)
trap 'rm -rf "$folder"' EXIT

stet build tests/nested.stet -o "$folder/nested"

# A call for each copy's own number has to work. One that's given all the copies' numbers at once
# has to give the same answers, or be refused.
expect_no_mixing() {
  right=$("$folder/nested" each "$@")
  found=$("$folder/nested" captured "$@" 2>&1) || true
  case $found in
    "$right" | *"would mix copies"*) ;;
    *) echo "for $*, expected $right or a refusal, and found $found"; exit 1 ;;
  esac
}

test "$("$folder/nested" each constant 1)" = "1.000000 2.000000 3.000000"
test "$("$folder/nested" each constant NaN)" = "0.000000 2.000000 3.000000"
for use in constant growing late midway times_state second_copy in_condition in_late_condition \
    in_change; do
  for first in 1 0 2 NaN; do expect_no_mixing "$use" "$first"; done
done
