#!/bin/sh
# Releases the README's example as a game of its own, and checks that it prints what the README
# shows. A game's release proves whatever the package leaves to its callers, so the package's own
# proofs can pass while this fails.
set -eu

package=$PWD
game=$(mktemp -d)
trap 'rm -rf "$game"' EXIT

# Prints the README's block in this language.
block() {
  sed -n '/^```'"$1"'$/,/^```$/p' "$package/README.md" | grep -v '^```'
}

cd "$game"
stet new . tool empty
stet add "$package" games/lamps
block stet > src/main.stet
rm -f src/main.tests
stet release

block text > shown
out/main > printed
diff shown printed
