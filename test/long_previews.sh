#!/bin/sh
# Runs tests/long_previews.stet, whose texts are too large for a development build.
set -eu

folder=$(mktemp -d)
trap 'rm -rf "$folder"' EXIT

stet build tests/long_previews.stet -o "$folder/long_previews"
"$folder/long_previews"
