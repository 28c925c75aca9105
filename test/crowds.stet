// Compares the built scene with a plain Map, in crowds of up to 300,000. An argument sets how many
// crowds to try.
import ../tests/crowd { Crowd }

const sizes = [(640, 360), (97, 61), (32_768, 9), (1, 1), (1920, 1080)]

fn main() -> u8 {
  count = if Env.args() is [arg] { arg.to_int() else panic("it takes a number") } else { 200 }
  for seed in 0..count {
    (width, height) = sizes[seed % sizes.size]
    id_count = if seed % 101 == 0 { 300_000 } else { [200, 3000][seed % 2] }
    var crowd = Crowd(u64(seed), width, height, id_count)
    for step in 0..24 {
      crowd.change(id_count / [1, 4, 20][step % 3])
      if not crowd.lists_agree() {
        Log.line("crowd {seed} has the wrong list after change {step}")
        return 1
      }
    }

    if not crowd.objects_agree() {
      Log.line("crowd {seed} has the wrong objects")
      return 1
    }
  }

  0
}
