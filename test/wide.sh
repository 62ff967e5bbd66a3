#!/bin/sh
# Times encoding and masks on wide schemas, in programs that are built as a user's would be.
set -eu

scratch=$(mktemp -d)
trap 'rm -rf "$scratch"' EXIT

stet build tests/limits/wide.stet -o "$scratch/wide"
"$scratch/wide"

stet build tests/limits/memory.stet -o "$scratch/memory"
for seed in $(seq 100); do "$scratch/memory" "$seed" wide; done
