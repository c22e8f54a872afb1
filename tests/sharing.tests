// Tips that share a spine, when one of them can't reach its target.
import reach { Rig, solve }
import ./helpers { free, rope, target }

// Returns a spine of one link, with two arms of two links, whose hands are links 2 and 4.
fn puppet(length: F64) -> Rig {
  var rig = Rig.new(), spine = rig.add(free(length))
  for _ in 0..2 {
    _ = rig.add(free(length), parent: rig.add(free(length), parent: spine))
  }

  rig
}

test "a hand reaches its target while the other hand can't" {
  targets = [target(2, 400.0, 300.0), target(4, 50.0, -50.0)]
  solution = solve(puppet(100.0), [0.0, 1.0, 0.5, -1.0, -0.5], targets)
  expect solution.gaps[0].distance.is_near(200.0, 1e-6) and solution.gaps[1].is_reached
}

test "a straight arm is nudged loose while the other hand can't reach" {
  (far, near) = each((13.0, 2.995), (1000.0, 2.5))
  solution = solve(puppet(1.0), List.filled(5, 0.0), [target(2, far, 0.0), target(4, near, 0.0)])
  expect solution.gaps[0].distance.is_near(far - 3.0, 1e-6) and solution.gaps[1].is_reached
}
