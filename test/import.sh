#!/bin/sh
# Releases programs that import the package, as a user would. A release proves again the claims
# that it relies on, and takes less for granted than the package's own `stet prove` does.
set -eu

package=$PWD
scratch=$(mktemp -d)
trap 'rm -rf "$scratch"' EXIT

stet new "$scratch/app" tool empty
cd "$scratch/app"
stet add "$package" travel/fieldmask

# Every call and every promise.
sed 's|^import fieldmask|import travel/fieldmask|' "$package/tests/importer.stet" > src/main.stet
stet release
test "$(out/main)" = '7 5'

# The README's example.
sed -n '/^```stet$/,/^```$/p' "$package/README.md" | grep -v '^```' > src/main.stet
stet release
test "$(out/main)" = '{price: {amount: 12900}, reviews: [{score: 9}]}'
