// Under a cap, a joint that's pressed against its limit ends exactly on it, and is listed.
import math { tau }
import random { Rng }
import reach { Options, Rig, Target }
import ../helpers/animation { animate, can_step_to, frames_of, ordinary_cap, plain_cut, uncapped }
import ../helpers/basics { Puzzle, has_angles, hinge, target }

test "a joint whose limit is a whole number of caps away ends on it" {
  (rig, goal) = (Rig.chain([hinge(1.0, -0.5, 0.5)]), Target.facing(0, 1.0))
  puzzle = Puzzle { rig, pose: [0.0], targets: [goal], options: ordinary_cap }
  expect has_angles(animate(puzzle, 9), [0.45]) and animate(puzzle, 9).at_limit.is_empty()
  expect animate(puzzle, 11).angles == [0.5] and animate(puzzle, 11).at_limit == [0]
}

test "a finger that's a whole number of caps from straight ends exactly straight" {
  (rig, goal) = (Rig.chain(List.filled(3, hinge(1.0, 0.0, 1.5))), target(2, 6.0, 8.0))
  last = animate(Puzzle { rig, pose: [1.0, 1.0, 1.0], targets: [goal], options: ordinary_cap }, 21)
  expect has_angles(last, [0.9273, 0.0, 0.0]) and last.gaps[0].distance.is_near(7.0, 1e-3)
  expect last.angles[1..] == [0.0, 0.0] and last.at_limit == [1, 2]
}

test "an arm that would have to move away first stops exactly on its limits" {
  (rig, goal) = (Rig.chain([hinge(3.0, -2.5, 2.5), hinge(1.0, -0.1, 0.1)]), target(1, -2.95, -2.7))
  last = animate(Puzzle { rig, pose: [2.0, 0.0], targets: [goal], options: ordinary_cap }, 30)
  expect last.gaps[0].distance.is_near(5.0205, 1e-3)
  expect last.angles == [2.5, 0.1] and last.at_limit == [0, 1]
}

test "a joint stops 5e-4 short of its limit, or a tenth of the cap, and then lands on it" {
  (limit, max_turn, on_the_way): (F64, F64, List<F64>) =
    each((0.0502, 0.05, [0.0497]), (0.0041, 0.002, [0.002, 0.0039]))
  (rig, goal) = (Rig.chain([hinge(1.0, -0.5, limit)]), Target.facing(0, 1.0))
  puzzle = Puzzle { rig, pose: [0.0], targets: [goal], options: Options { max_turn } }
  frames = frames_of(puzzle, on_the_way.size + 1)
  for done, angle in on_the_way {
    expect frames[done].angles[0].is_near(angle, 1e-9) and frames[done].at_limit.is_empty()
  }

  last = frames[on_the_way.size]
  expect last.angles == [limit] and last.at_limit == [0]
}

fn tenths(edit rng: Rng, low: Int, high: Int) -> F64 { F64(rng.between(low, high)) / 10.0 }

// Returns a short chain whose target is out of reach. Its limits are round numbers, and so is its
// pose, or nearly.
fn straining(edit rng: Rng) -> Puzzle {
  rig = Rig.chain(List.filled_by(rng.between(1, 4), _ => {
    hinge(tenths(edit rng, 5, 20), tenths(edit rng, -10, 0), tenths(edit rng, 0, 10))
  }))

  blur = [0.0, 0.0, 1e-12, 1e-7, 1e-4][rng.below(5)]
  pose = rig.clamp(rig.links.map(_ => tenths(edit rng, -10, 10) + blur * rng.normal()))
  (span, bearing) = ([10.0, 1e3][rng.below(2)], tau * rng.float())
  var goal = target(pose.size - 1, span * bearing.cos(), span * bearing.sin())
  if rng.chance(0.3) { goal.heading = bearing }

  options = Options { max_turn: [0.025, 0.05, 0.1][rng.below(3)], max_nudges: 2 }
  Puzzle { rig, pose, targets: [goal], options }
}

// Whether the elbow is straight, and could bend either way. Then the rule of the nearer elbow may
// keep the joints beside it just off their limits, as README.md says that it does with no cap.
fn has_loose_elbow(puzzle: Puzzle, angles: [F64]) -> Bool {
  elbow = angles.size - if puzzle.targets[0].heading is none { 1 } else { 2 }
  elbow > 0
    and puzzle.rig.links[elbow].min_angle < 0.0 < puzzle.rig.links[elbow].max_angle
    and angles[elbow].abs() < 1e-3
}

test "no joint of a straining chain comes to rest just short of a limit" (seed: u32) {
  var rng = random.new(seed)
  puzzle = straining(edit rng)
  angles = animate(puzzle, 100).angles
  for joint, angle in angles {
    sliver =
      min(angle - puzzle.rig.links[joint].min_angle, puzzle.rig.links[joint].max_angle - angle)
    expect not 0.0 < sliver < 1e-9 or angle == puzzle.pose[joint] or has_loose_elbow(puzzle, angles)
  }
}

test "a joint that's turned at the cap is listed at most one solve later than that calls for" (
  seed: u32,
) {
  var rng = random.new(seed)
  puzzle = straining(edit rng)
  goal = uncapped(puzzle)
  if has_loose_elbow(puzzle, goal.angles) { return }

  var before = copy puzzle
  for done, frame in frames_of(puzzle, 82) {
    // A detour may take longer, and so may a search that finds another pose to make for.
    if not can_step_to(before, plain_cut(before), rounding: 0.0) { return }
    if not has_angles(uncapped(before), goal.angles) { return }

    for joint in goal.at_limit {
      caps = (goal.angles[joint] - puzzle.pose[joint]).abs() / puzzle.options.max_turn
      if F64(done) >= (caps - 1e-9).ceil() { expect frame.at_limit.has(joint) }
    }

    before.pose = frame.angles
  }
}

test "a detour doesn't lift a joint off its limit for a gain that's only rounding" {
  var rng = random.new(2_009_605)
  puzzle = straining(edit rng)
  expect puzzle.pose == [-0.4, 0.5, 0.4, -0.6]
  expect animate(puzzle, 10).at_limit == [0, 1, 2, 3]
}
