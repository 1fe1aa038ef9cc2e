#!/bin/sh
# Checks what troubled.sh does, without AVX-512 and on one core.
set -e
folder=$(mktemp -d)
trap 'rm -rf "$folder"' EXIT

stet build tests/troubled.stet --no-avx512 -o "$folder/avx2"
STET_CORES=1 "$folder/avx2"
