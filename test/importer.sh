#!/bin/sh
# Releases the README's example as a game of its own. A game's release proves whatever the package
# leaves to its callers, so the package's own proofs can pass while this fails.
set -eu

package=$PWD
game=$(mktemp -d)
trap 'rm -rf "$game"' EXIT

cd "$game"
stet new . tool empty
stet add "$package" games/lamps
sed -n '/^```stet$/,/^```$/p' "$package/README.md" | grep -v '^```' > src/main.stet
rm -f src/main.tests
stet release

test "$(out/main | tail -n 2 | tr '\n' ' ')" = "[0, 1] false "
