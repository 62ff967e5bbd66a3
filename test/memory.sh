#!/bin/sh
# Runs bench/memory.stet, built as a user's program would be, since it measures time too.
set -eu

scratch=$(mktemp -d)
trap 'rm -rf "$scratch"' EXIT

stet build bench/memory.stet -o "$scratch/memory"
"$scratch/memory"
for seed in $(seq 100); do "$scratch/memory" "$seed"; done
