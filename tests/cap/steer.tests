// A capped leg or two-link arm makes for the pose that it would take with no cap.
import math { pi }
import random { Rng }
import reach { Link, Rig, Solution, Target }
import vectors { vec2 }
import ../helpers/animation {
  animate, can_step_to, frames_of, ordinary_cap, plain_cut, reaching, uncapped,
}
import ../helpers/basics { Puzzle, free, has_angles, hinge, planted, target }

fn capped(links: [Link], pose: [F64], goal: Target) -> Puzzle {
  Puzzle { rig: Rig.chain(links), pose, targets: [goal], options: ordinary_cap }
}

fn lifting(pose: [F64], x: F64, y: F64) -> Puzzle {
  capped([free(0.45), free(0.43), free(0.18)], pose, planted(2, x, y, 0.0))
}

test "a knee stays on its side as the foot is lifted" {
  puzzle = lifting([-1.6, -0.1, 1.7], 0.03, -0.65)
  expect frames_of(puzzle, 54).all(frame => frame.angles[1] < 0.0)

  last = animate(puzzle, 54)
  expect last.is_reached() and has_angles(last, [-1.1065, -1.4214, 2.5279])
}

test "a capped straight leg bends counterclockwise, whichever way it faces" {
  for degrees in 0..360 {
    facing = F64(degrees).to_radians()
    goal = planted(2, 1.6 * facing.cos(), 1.6 * facing.sin(), facing)
    last = animate(capped([free(1.0), free(1.0), free(0.2)], [facing, 0.0, 0.0], goal), 64)
    expect last.is_reached() and has_angles(last, [facing - 0.7954, 1.5908, -0.7954])
  }
}

test "an arm's shoulder doesn't go the wrong way, and stop at its limit" {
  last = animate(capped([hinge(1.0, -2.0, 2.0), free(4.0)], [1.7, -1.1], target(1, 1.0, 4.0)), 108)
  expect last.is_reached() and has_angles(last, [0.0, 1.5708])
}

test "a wrist of no length doesn't make an arm crawl" {
  links = [free(1.0), free(10.0), free(0.0)]
  last = animate(capped(links, [0.0, 3.13, 0.0], target(2, 10.67, -2.67)), 126)
  expect last.is_reached() and has_angles(last, [-0.2024, 6.2361, 0.0])
}

// Returns how many solves it would take to turn every joint evenly to the goal, or none if one of
// them would break a rule.
fn clear_way(puzzle: Puzzle, goal: [F64]) -> Int? {
  turns = List.filled_by(goal.size, at => goal[at] - puzzle.pose[at])
  longest = try turns.map(turn => turn.abs()).max_by(turn => turn)
  solves = try (longest / puzzle.options.max_turn).ceil().to_int()
  var frame = copy puzzle
  for done in 1..=solves {
    share = F64(done) / F64(solves)
    next = puzzle.rig.clamp(List.filled_by(goal.size, at => puzzle.pose[at] + share * turns[at]))
    if not can_step_to(frame, next) { return none }
    frame.pose = next
  }

  solves
}

fn has_same_elbow(a: Solution, b: Solution) -> Bool {
  (a.positions[0].tip - b.positions[0].tip).length() <= 0.01
}

// An arm with a wrist is searched, which only finds its elbow to within tolerance. So if one of the
// two is right on a limit, then a solve with no cap may take either.
fn is_elbow_in_doubt(puzzle: Puzzle, solution: Solution) -> Bool {
  is_searched = puzzle.pose.size == 3 and puzzle.targets[0].heading is none
  is_searched and [0, 1].any(joint => {
    (link, angle) = (puzzle.rig.links[joint], solution.angles[joint])
    angle.is_near(link.min_angle, 1e-4) or angle.is_near(link.max_angle, 1e-4)
  })
}

// Whether it lost its way by a solve that had no choice, as NOTES.md allows. Either a cut
// that kept the rules left the way blocked, or a solve with no cap changed to the other elbow.
fn was_led_astray(puzzle: Puzzle, goal: Solution, frames: [Solution]) -> Bool {
  var before = copy puzzle
  for frame in frames {
    after = Puzzle { ..puzzle, pose: frame.angles }
    if not has_same_elbow(uncapped(after), goal) {
      goes_long_way = (goal.angles[0] - puzzle.pose[0]).abs() > pi
      return goes_long_way or [goal, uncapped(after)].any(each => is_elbow_in_doubt(puzzle, each))
    }

    if clear_way(after, uncapped(after).angles) is none {
      return has_angles(frame, plain_cut(before))
    }

    before = after
  }

  false
}

fn random_link(edit rng: Rng, length: F64) -> Link {
  bend = 0.3 + 2.8 * rng.float()
  [free(length), free(length), hinge(length, -bend, bend), hinge(length, 0.0, bend)][rng.below(4)]
}

// Returns a two-link arm, one with a wrist of no length, or a leg, with a target that it can reach.
fn random_limb(edit rng: Rng) -> Puzzle {
  var lengths: List<F64> = [1.0, [1.0, 0.5 + rng.float(), 0.1 + 9.0 * rng.float()][rng.below(3)]]
  if rng.chance(0.75) {
    lengths.push(if rng.chance(0.3) { 0.0 } else { 0.1 + rng.float() })
  }

  rig = Rig.chain(lengths.map(length => random_link(edit rng, length)))
  pose = rig.clamp(lengths.map(_ => [0.0, 0.1, 1.5, 1.5][rng.below(4)] * rng.normal()))
  known = rig.clamp(pose.map(angle => angle + rng.normal()))
  var puzzle = reaching(rig, pose, known)
  if lengths is [_, _, foot] and foot > 0.0 { puzzle.targets[0].heading = known.sum() }
  puzzle.options.max_turn = [0.05, 0.05, 0.2][rng.below(3)]
  puzzle
}

test "where the way is clear, a limb gets there in twice the solves, with the same elbow" (
  seed: u32,
) {
  var rng = random.new(seed)
  for _ in 0..10 {
    puzzle = random_limb(edit rng)
    goal = uncapped(puzzle)
    if not goal.is_reached() { continue }

    solves = clear_way(puzzle, goal.angles) else continue
    frames = frames_of(puzzle, max(2 * solves, 1))
    last = frames[frames.size - 1]
    expect (last.is_reached() and has_same_elbow(last, goal))
      or was_led_astray(puzzle, goal, frames)
  }
}

test "a lifted foot gets there with the knee that it has with no cap, clear way or not" {
  bend = each(0.0, 0.02, 0.1, 0.3)
  for across in -3..=3 {
    for down in 0..5 {
      puzzle = lifting([-1.6, -bend, 1.6 + bend], 0.18 + 0.1 * F64(across), -0.4 - 0.1 * F64(down))
      last = animate(puzzle, 100)
      expect last.is_reached() and has_angles(last, uncapped(puzzle).angles)
    }
  }
}

// If the shin is the longer, then even turns would leave the farther knee, so the way isn't clear.
test "a capped straight leg bends counterclockwise, whatever its lengths" (seed: u32) {
  var rng = random.new(seed)
  (facing, shin) = (2.0 * pi * rng.float(), 0.3 + 2.0 * rng.float())
  span = 1.2 + shin - 1.5 * min(1.0, shin) * (0.01 + rng.float())
  goal = planted(2, span * facing.cos(), span * facing.sin(), facing)
  last = animate(capped([free(1.0), free(shin), free(0.2)], [facing, 0.0, 0.0], goal), 200)
  expect last.is_reached() and last.angles[1] > 0.0
}

test "an arm with a long forearm doesn't shake on its way round" {
  puzzle = capped([free(1.0), free(1e3)], [-3.1337, -0.9471], target(1, -43.8, -998.04))
  expect animate(puzzle, 130).is_reached()
}

// The way is clear, but the cuts come first, and leave it where even turns would lose.
test "a leg gets there by the long way round, though cuts have led it off the even way" {
  links = [hinge(1.0, -0.444, 0.444), hinge(0.742, -2.66, 2.66), hinge(0.126, -2.66, 2.89)]
  puzzle = capped(links, [0.284, -0.056, -2.113], planted(2, 1.517, -0.291, 1.272))
  goal = uncapped(puzzle).angles
  expect clear_way(puzzle, goal) == 85

  last = animate(puzzle, 170)
  expect last.is_reached() and has_angles(last, goal)
}

test "a wrist that the search nudges doesn't set an arm's pace" {
  links = [free(1.0), free(0.6654), free(0.0)]
  puzzle = capped(links, [0.9831, 0.2197, -2.1217], target(2, 0.9607, 1.3539))
  expect animate(puzzle, 16).is_reached()
}

// It makes 17 cuts, and from there it would have to move away first.
test "a cut that keeps the other rules is made, even if it leads an arm off a clear way" {
  links = [free(1.0), hinge(0.71, -1.82, 1.34)]
  puzzle = capped(links, [0.28, 1.26], target(1, 0.27, 1.23))
  expect clear_way(puzzle, uncapped(puzzle).angles) is not none
  expect has_angles(animate(puzzle, 17), [1.13, 0.41])
  expect animate(puzzle, 100).gaps[0].distance.is_near(0.09, 0.005)
}

test "a capped straight leg bends counterclockwise far from the origin too" {
  (base, shin) = (vec2(3.0, -4.0) * each(1e2, 1e4), each(1.0, 1.3))
  for degrees in 0..360 by 5 {
    facing = F64(degrees).to_radians()
    at = base + vec2(facing.cos(), facing.sin()) * 1.6
    links = [free(1.0), free(shin), free(0.2)]
    var puzzle = capped(links, [facing, 0.0, 0.0], planted(2, at.x, at.y, facing))
    puzzle.rig.move_base(base)
    last = animate(puzzle, 100)
    expect last.is_reached() and last.angles[1] > 0.0
  }
}

test "a leg with locked links turns evenly, and then its turns are cut" {
  links = [free(1.0), free(0.2), free(0.25), free(0.43), free(0.18)]
  var puzzle = capped(links, [0.0, -1.6, 0.0, -0.1, 1.7], planted(4, 1.03, -0.65, 0.0))
  puzzle.options.locked = [0, 2]
  frames = frames_of(puzzle, 100)
  expect has_angles(frames[0], [0.0, -1.5817, 0.0, -0.1489, 1.7307])
  expect has_angles(frames[1], [0.0, -1.5317, 0.0, -0.1989, 1.7807])
  expect frames.size == 27 and frames[26].is_reached()
  expect has_angles(frames[26], [0.0, -1.1065, 0.0, -1.4214, 2.5279])
}

test "two links with no limits can stop short under a cap, if they have a heading" {
  puzzle = capped([free(1.0), free(1.0)], [0.0, -1.7], planted(1, 0.0, -1.0, -pi / 6.0))
  expect uncapped(puzzle).is_reached() and has_angles(uncapped(puzzle), [-2.618, -4.1888])

  last = animate(puzzle, 30)
  expect last.gaps[0].length().is_near(1.4099, 1e-3) and has_angles(last, [-0.0456, -1.6164])
}

test "a hip that goes the long way round may end with the other knee" {
  links = [hinge(1.0, -3.0, 3.0), free(1.0), free(0.2)]
  puzzle = capped(links, [2.6, 0.6, 0.1], planted(2, 0.0, 0.4, 1.0))
  expect uncapped(puzzle).is_reached() and has_angles(uncapped(puzzle), [-2.8334, 3.398, 0.4354])

  last = animate(puzzle, 70)
  expect last.is_reached() and has_angles(last, [0.5646, 2.8852, -2.4498])
}
