#!/bin/sh
# Releases a program that imports the package, as a user would. Its release proves again the claims
# that it relies on, and takes less for granted than the package's own `stet prove` does.
set -eu

package=$PWD
scratch=$(mktemp -d)
trap 'rm -rf "$scratch"' EXIT

stet new "$scratch/app" tool empty
cd "$scratch/app"
stet add "$package" travel/fieldmask

# The README's example.
sed -n '/^```stet$/,/^```$/p' "$package/README.md" | grep -v '^```' > src/main.stet
stet release
test "$(out/main)" = '{price: {amount: 12900}, reviews: [{score: 9}]}'
