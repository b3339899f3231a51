#!/bin/sh
# A damaged card can list a file, and then give an I/O error when that name is looked up.
set -eu
work=$(mktemp -d)
trap 'rm -rf "$work"' EXIT

if ! strace -o /dev/null true; then
  echo "it takes strace to make a lookup fail" > "$SKIP_FILE"
  exit 0
fi

stet build demo/main.stet --dev -o "$work/demo"
cp -R demo/shoot "$work/shoot"
cd "$work"
cp shoot/cards/A/IMG_0002.JPG shoot/cards/A/BAD.JPG

demo() {
  strace -f -o /dev/null -P BAD.JPG -e inject=%%stat:error=EIO \
    ./demo shoot "$@" --date 2027-01-07 > report 2>&1
}

# Only the lookup fails here, so these can't count on a failed read to refuse the file.
echo ",A/BAD.JPG,,Anna,," >> shoot/choices.csv
if demo filed --choices shoot/choices.csv; then exit 1; fi
grep "is refused, since A/BAD.JPG couldn't be read" report

mv shoot/slates.csv slates.csv
sed s/IMG_0001/BAD/ slates.csv > shoot/slates.csv
if demo filed; then exit 1; fi
grep '"A/BAD.JPG": the system reported an error' report
mv slates.csv shoot/slates.csv
test ! -e filed

for tree in filed shoot; do
  demo "$tree"
  test "$(grep BAD report)" = "unmatched A/BAD.JPG: it couldn't be read: the system reported an error"
  test "$(grep -c '^filed ' report)" = 3
done
