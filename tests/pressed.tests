// Under a cap, a joint that's pressed against its limit ends exactly on it, and is listed.
import reach { Rig, Target }
import ./animation { animate, has_angles, ordinary_cap }
import ./helpers { Puzzle, hinge, target }

test "a joint whose limit is a whole number of caps away ends on it" {
  (rig, goal) = (Rig.chain([hinge(1.0, -0.5, 0.5)]), Target.facing(0, 1.0))
  puzzle = Puzzle { rig, pose: [0.0], targets: [goal], options: ordinary_cap }
  expect has_angles(animate(puzzle, 9), [0.45]) and animate(puzzle, 9).at_limit.is_empty()
  expect animate(puzzle, 11).angles == [0.5] and animate(puzzle, 11).at_limit == [0]
}

test "a finger that's a whole number of caps from straight ends exactly straight" {
  (rig, goal) = (Rig.chain(List.filled(3, hinge(1.0, 0.0, 1.5))), target(2, 6.0, 8.0))
  last = animate(Puzzle { rig, pose: [1.0, 1.0, 1.0], targets: [goal], options: ordinary_cap }, 21)
  expect has_angles(last, [0.9273, 0.0, 0.0]) and last.gaps[0].distance.is_near(7.0, 1e-3)
  expect last.angles[1..] == [0.0, 0.0] and last.at_limit == [1, 2]
}

test "an arm that would have to move away first stops exactly on its limits" {
  (rig, goal) = (Rig.chain([hinge(3.0, -2.5, 2.5), hinge(1.0, -0.1, 0.1)]), target(1, -2.95, -2.7))
  last = animate(Puzzle { rig, pose: [2.0, 0.0], targets: [goal], options: ordinary_cap }, 30)
  expect last.gaps[0].distance.is_near(5.0205, 1e-3)
  expect last.angles == [2.5, 0.1] and last.at_limit == [0, 1]
}
