#!/bin/sh
# Checks copies that blow up, meet a NaN or stall, with the widest real instructions and all cores.
set -e
folder=$(mktemp -d)
trap 'rm -rf "$folder"' EXIT

stet build tests/troubled.stet -o "$folder/widest"
"$folder/widest"
