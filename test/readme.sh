#!/bin/sh
# Runs README.md's example in a new project, and checks that it prints what README.md shows.
set -eu

package=$(cd "$(dirname "$0")/.." && pwd)
folder=$(mktemp -d)
trap 'rm -rf "$folder"' EXIT

block() { sed -n "/^\`\`\`$1/,/^\`\`\`\$/p" "$package/README.md" | grep -v '^```'; }

cd "$folder"
stet new . tool empty
stet add "$package" books/spoilers
block stet > src/main.stet
block text > expected
stet run > printed
diff expected printed
