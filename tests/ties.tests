// Arms that are made of round numbers, where poses often tie and only rounding tells them apart.
import math { pi }
import random { Rng }
import reach { Rig, Target, solve }
import vectors { vec2 }
import ./helpers { hinge }

// Returns an arm and its pose. Every angle is in eighths of a turn, from the heading.
fn round_arm(edit rng: Rng, heading: F64) -> (Rig, List<F64>) {
  var rig = Rig.new(), pose = List<F64>(), length = F64(rng.below(4))
  for joint, zero in [heading, 0.0] {
    low = rng.between(-6, 4)
    high = if low < 0 and rng.chance(0.5) { -low } else { low + rng.between(1, 4) }
    angles = [low, rng.between(low, high), high].map(eighths => zero + F64(eighths) * pi / 4.0)
    _ = rig.add(hinge(length, angles[0], angles[2]), if joint == 0 { none } else { 0 })
    pose.push(angles[1])
    if rng.chance(0.5) { length = F64(rng.below(4)) }
  }

  (rig, pose)
}

fn expect_nearest_of_equals(seed: u32) {
  var rng = random.new(seed)
  for _ in 0..30 {
    heading = F64(rng.below(360)).to_radians()
    (rig, pose) = round_arm(edit rng, heading)
    bearing = heading + F64(rng.below(8)) * pi / 4.0
    goal = vec2(bearing.cos(), bearing.sin()) * [0.0, 1.0, 2.0, 4.0, 1e3, 3e3][rng.below(6)]
    solution = solve(rig, pose, [Target { link: 1, at: goal }])
    elbow = rig.positions(pose)[1].start
    travel = (solution.positions[1].start - elbow).length()
    as_good = solution.gaps[0].distance * (1.0 + 1e-15) + 1e-14
    for shoulder_turn in -4..=4 {
      for elbow_turn in -8..=8 {
        angles = [pose[0] + F64(shoulder_turn) * pi / 4.0, pose[1] + F64(elbow_turn) * pi / 4.0]
        forearm = rig.positions(rig.clamp(angles))[1]
        if (forearm.tip - goal).length() <= as_good {
          expect travel <= (forearm.start - elbow).length() + 1e-4
        }
      }
    }
  }
}

test "no pose that's as good has a nearer elbow" (seed: u32) { expect_nearest_of_equals(seed) }

test "a crossing that ties by chance doesn't rule out a nearer elbow that rests on a limit" {
  expect_nearest_of_equals(1_304_623_942)
}
