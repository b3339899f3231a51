#!/bin/sh
# README.md's first importer runs as it's shown, and prints what it says.
set -eu
work=$(mktemp -d)
trap 'rm -rf "$work"' EXIT

# Prints the README's Nth block of this kind.
block() {
  awk -v kind="$1" -v wanted="$2" '
    /^```/ { is_inside = $0 == "```" kind && ++seen == wanted; next }
    is_inside
  ' "$work/continuity/README.md"
}

mkdir "$work/continuity"
cp -R README.md package.stet continuity.stet continuity.fakes demo filer "$work/continuity"
cd "$work/continuity"

eval "$(block sh 1)"
block stet 1 > src/main.stet
eval "$(block sh 2)" > "$work/printed"
block text 1 > "$work/expected"
test -s "$work/expected"
tail -n "$(wc -l < "$work/expected")" "$work/printed" | diff "$work/expected" -
