#!/bin/sh
# Follows README.md from an empty folder to the first example's output.
set -eu

package=$PWD
scratch=$(mktemp -d)
trap 'rm -rf "$scratch"' EXIT

# Prints a code block, given its language and which of those it is.
block() {
  awk -v fence="\`\`\`$1" -v wanted="$2" '
    /^```/ { is_inside = $0 == fence && ++seen == wanted; next }
    is_inside' "$package/README.md"
}

ln -s "$package" "$scratch/nearmiss"
mkdir "$scratch/flats"
cd "$scratch/flats"

sh -ec "$(block sh 1)"
block stet 1 > src/main.stet
sh -ec "$(block sh 2)" > ../printed
[ -s ../printed ] || { echo "README.md's first example printed nothing"; exit 1; }
block text 1 | diff - ../printed
