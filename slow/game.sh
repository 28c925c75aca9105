#!/bin/sh
# Adds the package to a new game, and proves programs that each use just a part of it, with and
# without `must not panic`. A game's build proves the package's types again, but only from the code
# that the game reaches. Run this from the package's folder.
set -e
package=$PWD
folder=$(mktemp -d)
trap 'rm -rf "$folder"' EXIT
stet new "$folder/game" tool empty
cd "$folder/game"
stet add "$package" game/occlusion

buffer='var buffer = Buffer(8, 8, :zero_to_one)'
for call in \
  "$buffer; buffer.merge(Buffer(8, 8, :zero_to_one))" \
  "$buffer; buffer.add_triangle([Bounds<F32>.empty().low; 3])" \
  "$buffer; buffer.add_mesh([Bounds<F32>.empty().low], [[0, 0, 0]])" \
  "$buffer; if buffer.is_visible(Bounds.empty()) { ids.push(1) }" \
  'scene.clear()' \
  'scene.remove(1)' \
  'Console.print("{scene.get(1) is none}")' \
  'scene.set(1, Bounds.empty())' \
  'scene.list_visible(Buffer(8, 8, :zero_to_one), edit ids)' \
  'scene.set(1, Bounds.empty()); scene.list_visible(Buffer(8, 8, :zero_to_one), edit ids)'
do
  for demand in '' 'must not panic'; do
    cat > src/main.stet <<END
import extra/space { Bounds }
import game/occlusion { Buffer, Scene }

$demand

fn main() {
  var scene = Scene(), ids = List<u32>()
  $call
  Console.print("{scene.count()} {ids}")
}
END
    stet prove
  done
done
