#!/bin/sh
# Checks 1,000 pucks that each slide along a barrier for 6,000 steps, with the built vector code.
set -e
folder=$(mktemp -d)
trap 'rm -rf "$folder"' EXIT

stet build tests/pucks.stet -o "$folder/pucks"
"$folder/pucks"
