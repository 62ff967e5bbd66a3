#!/bin/sh
# Runs tests/limits/memory.stet, built as a user's program would be, since it measures time too.
set -eu

scratch=$(mktemp -d)
trap 'rm -rf "$scratch"' EXIT

stet build tests/limits/memory.stet -o "$scratch/memory"
"$scratch/memory"
for seed in $(seq 100); do "$scratch/memory" "$seed"; done
