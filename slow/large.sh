#!/bin/sh
# Checks 100 million places of pi against their published ending, and against a shorter run.
# It takes about ten seconds and 1.2 GB. Run it as: PROGRAM=tmp/main slow/large.sh
set -eu

folder=$(mktemp -d)
trap 'rm -r "$folder"' EXIT

"$PROGRAM" pi -d 100000000 > "$folder/long"
"$PROGRAM" pi -d 10000000 -q > "$folder/short"
[ "$(tail -c 21 "$folder/long")" = 14970581120187751592 ] || { echo "the last digits are wrong"; exit 1; }
cmp -n 10000002 "$folder/long" "$folder/short"
