#!/bin/sh
# A damaged card can give a photo any size. This one is sparse, so it takes no room on the disk.
set -eu
work=$(mktemp -d)
trap 'rm -rf "$work"' EXIT

cp -R demo/shoot "$work/shoot"
if ! truncate -s 4T "$work/shoot/cards/A/IMG_0002.JPG"; then
  echo "this disk can't hold a sparse file of 4 TiB" > "$SKIP_FILE"
  exit 0
fi

stet run demo/main.stet -- "$work/shoot" "$work/filed" --date 2027-01-07 > "$work/report"
cat "$work/report"
grep -q "^unmatched A/IMG_0002.JPG: it couldn't be read: .*too large" "$work/report"
test "$(grep -c '^filed B/' "$work/report")" = 2
