#!/bin/sh
# A program that adds the package proves some of its claims again, and can assume less as it does.
# So they may hold here, and still stop that program's release.
set -eu

package=$PWD
scratch=$(mktemp -d)
trap 'rm -rf "$scratch"' EXIT

stet new "$scratch/caller" tool empty
cd "$scratch/caller"
stet add "$package" local/nearmiss
rm -f src/*.tests
sed 's|^import nearmiss|import local/nearmiss|' "$package/demo/unknowns.stet" > src/main.stet
stet prove
