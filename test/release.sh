#!/bin/sh
# Releases and runs new games that say `must not panic`: the README's first example, and one that
# makes every call. A game proves the package again, and can fail where the package's own proof
# passes.
set -e
package=$PWD
folder=$(mktemp -d)
trap 'rm -rf "$folder"' EXIT
stet new "$folder/game" tool empty
cd "$folder/game"
stet add "$package" game/occlusion

awk '/^```/ { if (seen++) exit; next } /^fn main/ { print "must not panic\n" } seen' \
  "$package/README.md" > src/main.stet
stet release
test "$(out/main)" = "false true"

cat > src/main.stet <<'END'
import vectors { vec3 }
import extra/space { Bounds, Mat4 }
import game/occlusion { Buffer, Scene }

must not panic

fn main() {
  var buffer = Buffer(640, 360, :zero_to_one), other = Buffer(640, 360, :zero_to_one)
  camera = Mat4<F32>.perspective(1, 16.0 / 9.0, 0.1, 1000)
  buffer.begin_frame(camera)
  other.begin_frame(camera)
  buffer.add_triangle([vec3(-3, -2, -5), vec3(3, -2, -5), vec3(3, 2, -5)])
  other.add_mesh([vec3(-3, -2, -5), vec3(3, 2, -5), vec3(-3, 2, -5)], [[0, 1, 2]])
  buffer.merge(other)

  sofa = Bounds<F32> { low: vec3(-1, -1, -9), high: vec3(1, 0, -8) }
  lamp = Bounds<F32> { low: vec3(5, -1, -9), high: vec3(6, 1, -8) }
  Console.print("{buffer.is_visible(sofa)} {buffer.is_visible_at(lamp, Mat4.identity())}")
  if buffer.width() > 320 and buffer.height() > 180 {
    Console.print("{buffer.depth_at(320, 180) < 1.0} {buffer.guaranteed_depth(0, 0)}")
  }

  var scene = Scene(), ids = List<u32>()
  scene.set(7, sofa)
  scene.set(3, lamp, Mat4.identity())
  scene.set(5, lamp)
  scene.remove(5)
  scene.list_visible(buffer, edit ids)
  Console.print("{ids} {scene.count()} {scene.get(5) is none}")
  scene.clear()
}
END
stet release
test "$(out/main)" = "false true
true 1
[3] 2 true"
