#!/bin/sh
# Checks millions of places, where a transform's rounding errors are at their largest. The hashes
# are from an earlier version, which multiplied exactly. Run it as: PROGRAM=tmp/main slow/millions.sh
set -eu

digits=$(mktemp)
trap 'rm "$digits"' EXIT

expect_hash() {
  expected=$1
  shift
  "$PROGRAM" "$@" -q > "$digits"
  [ "$(sha256sum < "$digits" | cut -c 1-32)" = "$expected" ] || { echo "$*: the digits are wrong"; exit 1; }
}

expect_hash 63f5ded65c29a835d72ee90559594b54 pi -d 20000000
expect_hash 5c46a201c23936bd1d7b6fd7a7b633a4 e -d 20000000
expect_hash 5dd16e60f60f64d799638eb874a4ef28 series -d 5000000 --first 3/4 --ratio '-n/(8n+4)'
expect_hash 83d643fe5cb086be83a9c3d38c1f61f0 series -d 5000000 --first 1/64 \
  --ratio '-n^5/(32(2n+1)^5)' --weight '205n^2+250n+77'
