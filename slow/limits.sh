#!/bin/sh
# Runs pi and e to the limits that README.md gives, and checks each against a shorter run.
# It takes up to a minute and 8 GB. Run it as: PROGRAM=tmp/main slow/limits.sh
set -eu

folder=$(mktemp -d)
trap 'rm -r "$folder"' EXIT

expect_places() {
  "$PROGRAM" "$1" -d "$2" -q > "$folder/long"
  "$PROGRAM" "$1" -d 10000000 -q > "$folder/short"
  [ "$(wc -c < "$folder/long")" -eq $(($2 + 3)) ] || { echo "$1: the length is wrong"; exit 1; }
  cmp -n 10000002 "$folder/long" "$folder/short"
}

expect_places pi 382972840
expect_places e 999999963
