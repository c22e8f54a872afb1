// A capped leg or two-link arm makes for the pose that it would take with no cap.
import reach { Link, Rig, Target }
import ./animation { animate, frames_of, has_angles, ordinary_cap }
import ./helpers { Puzzle, free, hinge, planted, target }

fn capped(links: [Link], pose: [F64], goal: Target) -> Puzzle {
  Puzzle { rig: Rig.chain(links), pose, targets: [goal], options: ordinary_cap }
}

fn lifting(pose: [F64], x: F64, y: F64) -> Puzzle {
  capped([free(0.45), free(0.43), free(0.18)], pose, planted(2, x, y, 0.0))
}

test "a knee stays on its side as the foot is lifted" {
  puzzle = lifting([-1.6, -0.1, 1.7], 0.03, -0.65)
  expect frames_of(puzzle, 54).all(frame => frame.angles[1] < 0.0)

  last = animate(puzzle, 54)
  expect last.is_reached() and has_angles(last, [-1.1065, -1.4214, 2.5279])
}

test "a capped straight leg bends counterclockwise, whichever way it faces" {
  for degrees in 0..360 {
    facing = F64(degrees).to_radians()
    goal = planted(2, 1.6 * facing.cos(), 1.6 * facing.sin(), facing)
    last = animate(capped([free(1.0), free(1.0), free(0.2)], [facing, 0.0, 0.0], goal), 64)
    expect last.is_reached() and has_angles(last, [facing - 0.7954, 1.5908, -0.7954])
  }
}

test "an arm's shoulder doesn't go the wrong way, and stop at its limit" {
  last = animate(capped([hinge(1.0, -2.0, 2.0), free(4.0)], [1.7, -1.1], target(1, 1.0, 4.0)), 108)
  expect last.is_reached() and has_angles(last, [0.0, 1.5708])
}

test "a wrist of no length doesn't make an arm crawl" {
  links = [free(1.0), free(10.0), free(0.0)]
  last = animate(capped(links, [0.0, 3.13, 0.0], target(2, 10.67, -2.67)), 126)
  expect last.is_reached() and has_angles(last, [-0.2024, 6.2361, 0.0])
}
