#!/bin/sh
# The other tests run vector code a lane at a time. This checks the widest real instructions, on all
# cores and 20,000 copies. The benchmark fails if any run is wrong.
set -e
folder=$(mktemp -d)
trap 'rm -rf "$folder"' EXIT

stet build bench/main.stet -o "$folder/widest"
"$folder/widest"
