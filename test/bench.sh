#!/bin/sh
# The other tests run vector code a lane at a time. This checks the real instructions, at both
# widths and on one core or all, on 20,000 copies. The benchmark fails if any run is wrong.
set -e
folder=$(mktemp -d)
trap 'rm -rf "$folder"' EXIT

stet build bench/main.stet -o "$folder/widest"
"$folder/widest"
stet build bench/main.stet --no-avx512 -o "$folder/avx2"
STET_CORES=1 "$folder/avx2"
