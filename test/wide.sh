#!/bin/sh
# Runs bench/wide.stet, built as a user's program would be, since it measures time.
set -eu

scratch=$(mktemp -d)
trap 'rm -rf "$scratch"' EXIT

stet build bench/wide.stet -o "$scratch/wide"
"$scratch/wide"
