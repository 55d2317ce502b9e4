#!/bin/sh
# Adds the package to README.md's example, and proves that. That goes without proofs/found/,
# so a proof that only just passes here may fail for someone who imports the package.
set -eu

package=$(cd "$(dirname "$0")/.." && pwd)
folder=$(mktemp -d)
trap 'rm -rf "$folder"' EXIT

cd "$folder"
stet new . tool empty
stet add "$package" books/spoilers
rm -f src/*.tests
sed -n '/^```stet/,/^```$/p' "$package/README.md" | grep -v '^```' > src/main.stet
stet prove --fresh

# A claim that relies on the package's has all of those proved again.
cat >> src/main.stet <<'END'

pub fn stretches(screen: Screen, text: Str) -> List<spoilers.Stretch> {
  claim every stretch in result { stretch.end <= text.size }

  screen.hidden(text, reached: 0)
}

pub fn word_stretches(screen: WordScreen, text: Str) -> List<spoilers.Stretch> {
  claim every stretch in result { stretch.end <= text.size }

  screen.hidden(text, reached: 0)
}
END
stet prove --fresh
