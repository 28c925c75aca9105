#!/bin/sh
# Releases the README's first example in a new game that says `must not panic`, and runs it.
set -e
package=$PWD
folder=$(mktemp -d)
trap 'rm -rf "$folder"' EXIT
stet new "$folder/game" tool empty
cd "$folder/game"
stet add "$package" game/occlusion

awk '/^```/ { if (seen++) exit; next } /^fn main/ { print "must not panic\n" } seen' \
  "$package/README.md" > src/main.stet
stet release
test "$(out/game)" = "false true"
