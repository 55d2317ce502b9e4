#!/bin/sh
# Runs tests/large_texts.stet with and without AVX-512. A script in Stet would only get a
# development build, which has no vector instructions.
set -eu

folder=$(mktemp -d)
trap 'rm -rf "$folder"' EXIT

stet build tests/large_texts.stet -o "$folder/widest"
"$folder/widest"

stet build tests/large_texts.stet --no-avx512 -o "$folder/narrower"
"$folder/narrower"
