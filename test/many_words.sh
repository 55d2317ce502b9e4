#!/bin/sh
# Runs tests/many_words.stet, whose texts are too large for a development build.
set -eu

folder=$(mktemp -d)
trap 'rm -rf "$folder"' EXIT

stet build tests/many_words.stet -o "$folder/many_words"
"$folder/many_words"
