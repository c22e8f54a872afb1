// Tips that share a spine, when one of them can't reach its target.
import math { pi }
import random { Rng }
import reach { Options, Point, Rig, Target, solve }
import vectors { vec2 }
import ../helpers/basics { free, hinge, target }

// Returns a spine of one link, with two arms of two links, whose hands are links 2 and 4.
fn puppet(length: F64) -> Rig {
  var rig = Rig.new(), spine = rig.add(free(length))
  for _ in 0..2 {
    _ = rig.add(free(length), parent: rig.add(free(length), parent: spine))
  }

  rig
}

test "a hand reaches its target while the other hand can't" {
  targets = [target(2, 400.0, 300.0), target(4, 50.0, -50.0)]
  solution = solve(puppet(100.0), [0.0, 1.0, 0.5, -1.0, -0.5], targets)
  expect solution.gaps[0].distance.is_near(200.0, 1e-6) and solution.gaps[1].is_reached
}

test "a straight arm is nudged loose while the other hand can't reach" {
  (far, near) = each((13.0, 2.995), (1000.0, 2.5))
  solution = solve(puppet(1.0), List.filled(5, 0.0), [target(2, far, 0.0), target(4, near, 0.0)])
  expect solution.gaps[0].distance.is_near(far - 3.0, 1e-6) and solution.gaps[1].is_reached
}

fn random_point(edit rng: Rng, distance: F64) -> Point {
  heading = pi * rng.normal()
  vec2(heading.cos(), heading.sin()) * distance
}

// Hangs two or three equal free links from a parent, and returns the last.
fn add_arm(edit rig: Rig, edit rng: Rng, parent: Int, span: F64) -> Int {
  size = rng.between(2, 3)
  var tip = parent
  for _ in 0..size { tip = rig.add(free(span / F64(size)), parent: tip) }

  tip
}

// The body is so small that an arm can reach an easy target wherever the body ends up. So the least
// total leaves that target no gap, however hard the hopeless ones pull.
fn expect_easy_targets_are_reached(seed: u32, max_sweeps: Size = 2_000) {
  var rng = random.new(seed), rig = Rig.new(), easy = List<Target>(), hopeless = List<Target>()
  body_size = rng.between(1, 3)
  for index in 0..body_size {
    _ = rig.add(hinge(0.15, -2.0, 2.0), if index == 0 { none } else { rng.below(index) })
  }

  for _ in 0..rng.between(1, 2) {
    hand = add_arm(edit rig, edit rng, rng.below(body_size), 2.0)
    hopeless.push(Target { link: hand, at: random_point(edit rng, 3.0 * 1e6.pow(rng.float())) })
  }

  for _ in 0..rng.between(1, 2) {
    hand = add_arm(edit rig, edit rng, rng.below(body_size), 2.0)
    at = random_point(edit rng, 0.7 + 0.6 * rng.float())
    if rng.chance(0.5) {
      easy.push(Target { link: hand, at })
      continue
    }

    // Two fingers share the arm's joints, and both need them.
    for _ in 0..2 {
      finger = add_arm(edit rig, edit rng, hand, 0.8)
      easy.push(Target { link: finger, at: at + random_point(edit rng, 0.3) })
    }
  }

  pose = List.filled_by(rig.links.size, _ => if rng.chance(0.3) { 0.0 } else { rng.float() })
  solution = solve(rig, pose, easy + hopeless, Options { tolerance: 1e-9, max_sweeps })
  expect solution.gaps[..easy.size].all(gap => gap.is_reached)
}

test "a target that costs the others nothing is reached, however far off they are" (seed: u32) {
  expect_easy_targets_are_reached(seed)
}

test "a nudge that runs out of sweeps doesn't give up a target that was reached" {
  expect_easy_targets_are_reached(each(3_715, 5_089, 73_837), max_sweeps: each(500, 2_000))
}
