#!/bin/sh
# Checks three million resets against calling again by hand, with the built vector code.
set -e
folder=$(mktemp -d)
trap 'rm -rf "$folder"' EXIT

stet build bench/neurons.stet -o "$folder/neurons"
"$folder/neurons"
