#!/bin/sh
# Checks enough places from the built program, $PROGRAM, to reach the code that cores share.
# The hashes are from an earlier version, which multiplied exactly, modulo three primes.
set -eu

expect_hash() {
  expected=$1
  shift
  "$PROGRAM" "$@" -q > digits
  [ "$(sha256sum < digits | cut -c 1-32)" = "$expected" ] || { echo "$*: the digits are wrong"; exit 1; }
}

expect_hash b50ea720602439dcb8a56265b75fadfa pi -d 1000000
expect_hash f7d28c0133b105920d883ecbe3bc86ed e -d 2000000
expect_hash 488aa7c65db2a02ff4fd0d2e52cf1c8d series -d 500000 --first 3/4 --ratio '-n/(8n+4)'
expect_hash 4569a4d624ea0f000609f73ee7cde369 series -d 500000 --first 1/64 \
  --ratio '-n^5/(32(2n+1)^5)' --weight '205n^2+250n+77'

# This fraction is as long as any can be. Python's decimals added it to the digits of pi.
expect_hash 6d425afef797cbb09b8bf4f27330ea14 pi -d 1000000 --plus '-10^99/3^209'
