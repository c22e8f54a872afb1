// Joints of a searched limb that end on a limit, or very near one.
import reach { Rig, solve }
import ./helpers { hinge, target }

fn finger(size: Size) -> Rig { Rig.chain(List.filled(size, hinge(1.0, 0.0, 1.5))) }

test "a straightened finger is at its limits" {
  solution = solve(finger(3), [1.0, 1.0, 1.0], [target(2, 6.0, 8.0)])
  expect solution.gaps[0].distance.is_near(7.0, 1e-4) and solution.angles[0].is_near(0.9273, 1e-4)
  expect solution.angles[1..] == [0.0, 0.0] and solution.at_limit == [1, 2]
}

test "a joint stays off its limit if going there would lose the target" {
  solution = solve(finger(1), [1.0], [target(0, 5e-5.cos(), 5e-5.sin())])
  expect solution.is_reached() and solution.at_limit.is_empty()
}
