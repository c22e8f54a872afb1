// A cap never stops a limb for good while a small turn of one joint would clearly bring it closer.
import random
import reach { Options }
import ../helpers/animation { animate, can_step_to, frames_of, total_of, uncapped }
import ../helpers/basics { Puzzle, rope, target }
import ../helpers/figures { random_figure, with_headings }

fn curled(size: Size, bend: F64, x: F64, y: F64, max_turn: F64 = 0.05) -> Puzzle {
  (pose, options) = (List.filled(size, bend), Options { max_turn })
  Puzzle { rig: rope(size), pose, targets: [target(size - 1, x, y)], options }
}

test "a long curled chain sets off in its first solve" {
  expect animate(curled(50, 0.1, 44.0, 19.0), 1).gaps[0].distance < 55.32
}

test "a long curled chain reaches" {
  puzzle = each(
    curled(50, 0.1, 44.0, 19.0),
    curled(50, 0.1, 44.0, 19.0, max_turn: 0.06),
    curled(50, 0.1, 43.0, 19.0),
    curled(50, 0.1, 39.0, 25.0),
    curled(100, 0.2, -66.0, 68.0),
  )
  expect animate(puzzle, 100).is_reached()
}

// Whether some small turn of one joint would clearly narrow the gaps, and keep every rule.
fn could_gain(puzzle: Puzzle) -> Bool {
  total = total_of(puzzle, puzzle.pose)
  for joint in 0..puzzle.pose.size {
    if puzzle.options.locked.has(joint) { continue }

    for share in [1.0, -1.0, 0.1, -0.1] {
      var pose = copy puzzle.pose
      pose[joint] += share * puzzle.options.max_turn
      pose = puzzle.rig.clamp(pose)
      if total_of(puzzle, pose) < total * (1.0 - 1e-4) and can_step_to(puzzle, pose) { return true }
    }
  }

  false
}

// The cap is only to blame if a solve with no cap would gain. And a pause isn't for good: two
// joints at one point may be cut to opposite turns, which gain nothing until one of them arrives.
fn expect_no_stall(puzzle: Puzzle, most_frames: Int) {
  var before = copy puzzle
  for frame in frames_of(puzzle, most_frames) {
    stalled = total_of(puzzle, before.pose) * (1.0 - 1e-12)
    if frame.total_squared_gap >= stalled {
      expect uncapped(before).total_squared_gap >= stalled
        or not could_gain(before)
        or animate(before, 200).total_squared_gap < stalled * (1.0 - 1e-6)
      return
    }

    before.pose = frame.angles
  }
}

// A chain is likeliest to stall if it's coiled, and its target is far out.
test "no curled chain stalls while one joint could gain" (seed: u32) {
  var rng = random.new(seed)
  size = rng.between(30, 60)
  (span, bearing) = (F64(size) * (0.9 + 0.09 * rng.float()), rng.float())
  bend = (4.5 + rng.float()) / F64(size)
  expect_no_stall(curled(size, bend, span * bearing.cos(), span * bearing.sin()), 5)
}

test "no random figure stalls while one joint could gain" (seed: u32) {
  var rng = random.new(seed)
  var puzzle = random_figure(edit rng)
  if rng.chance(0.5) { puzzle = with_headings(puzzle, edit rng) }
  puzzle.options.max_turn = [0.05, 0.3][rng.below(2)]
  expect_no_stall(puzzle, 60)
}
