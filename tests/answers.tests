// The package's shortcuts mustn't change an answer. test/answers.stet tries larger screens.
import ./twins { Twins }

type Width = Int where 1 <= it <= 150
type Height = Int where 1 <= it <= 70

test "every depth and every answer is the plain version's" (
  seed: u64,
  width: Width,
  height: Height,
) {
  var twins = Twins(seed, width, height)
  for _ in 0..8 { twins.add_blocker() }
  expect twins.differing_pixel() is none
  for _ in 0..12 { expect twins.differing_box() is none }
}
