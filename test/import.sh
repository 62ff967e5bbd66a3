#!/bin/sh
# Releases the README's example from a project of its own, as a user would. That proves again the
# claims that it relies on, and takes less for granted than the package's own `stet prove` does.
set -eu

package=$PWD
scratch=$(mktemp -d)
trap 'rm -rf "$scratch"' EXIT

stet new "$scratch/app" tool empty
cd "$scratch/app"
stet add "$package" travel/fieldmask

sed -n '/^```stet$/,/^```$/p' "$package/README.md" | grep -v '^```' > src/main.stet
stet release
test "$(out/main)" = '{price: {amount: 12900}, reviews: [{score: 9}]}'
