#!/bin/sh
# Releases importer.stet from a project of its own, as test/import.sh does the README's example. It
# takes over a minute, so run it by hand, from the package's folder, after you change a claim.
set -eu

package=$PWD
scratch=$(mktemp -d)
trap 'rm -rf "$scratch"' EXIT

stet new "$scratch/app" tool empty
cd "$scratch/app"
stet add "$package" travel/fieldmask

sed 's|^import fieldmask|import travel/fieldmask|' "$package/slow/importer.stet" > src/main.stet
stet release
test "$(out/main)" = '7 5'
