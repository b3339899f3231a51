#!/bin/sh
# A shared setup of 3,000 photos is one question, and a choice for each photo files them all.
set -eu
work=$(mktemp -d)
trap 'rm -rf "$work"' EXIT

cp -R demo/shoot "$work/shoot"
for number in $(seq 2 3000); do
  cp demo/shoot/cards/A/IMG_0003.JPG "$work/shoot/cards/A/$number.JPG"
  echo ",A/$number.JPG,,Ben,," >> "$work/shoot/choices.csv"
done

demo() { stet run demo/main.stet -- "$work/shoot" "$work/filed" --date 2027-01-07 "$@"; }

demo > "$work/report"
test "$(grep -c '^question' "$work/report")" = 1
test "$(grep '^question' "$work/report" | grep -o '\.JPG' | wc -l)" -eq 3000

demo --choices "$work/shoot/choices.csv" > "$work/report"
test "$(grep -c '^filed A/.* as 13_14/Ben/Suit/2027-01-07_11-45-00_A_' "$work/report")" = 3000
test "$(grep -c '^question' "$work/report")" = 0
