// What a capped limb does where cutting its turns down would break a rule that must always hold.
import math { pi }
import random { Rng }
import reach { Options, Rig, Target }
import ../helpers/animation { animate, ordinary_cap, plain_cut, reaching, total_of, uncapped }
import ../helpers/basics { Puzzle, arm, free, hinge, planted, rope, target }
import ../helpers/elbow_model { has_nearer_elbows }
import ../helpers/figures { random_figure, with_headings }

// Its shoulder has to turn less than its elbow, so equal turns swing the hand off to one side.
fn drawing_in() -> Puzzle {
  Puzzle { rig: arm(), pose: [0.0, 0.0], targets: [target(1, 6.9, 0.0)], options: ordinary_cap }
}

test "an arm gains in every solve, where cutting its turns would widen its gap" {
  puzzle = drawing_in()
  expect total_of(puzzle, plain_cut(puzzle)) > total_of(puzzle, puzzle.pose)
  expect animate(puzzle, 1).total_squared_gap < total_of(puzzle, puzzle.pose)
  expect animate(puzzle, 10).is_reached()
}

test "one limb's detour leaves the turns of another as they'd have been" {
  var puzzle = drawing_in()
  puzzle.targets.push(Target.facing(puzzle.rig.add(free(0.01)), 1.0))
  puzzle.pose.push(0.0)
  angles = animate(puzzle, 1).angles
  expect angles != plain_cut(puzzle) and angles[2] == 0.05
}

test "a limb's turns are just cut if another limb gains more than it loses" {
  var puzzle = drawing_in()
  puzzle.targets.push(Target.facing(puzzle.rig.add(free(10.0)), 1.0))
  puzzle.pose.push(0.0)
  expect animate(puzzle, 1).angles == plain_cut(puzzle)
}

// Straight and folded arms, and targets along them, are where an arm is likeliest to stick.
fn awkward_angle(edit rng: Rng) -> F64 {
  pi / 2.0 * F64(rng.between(-2, 2)) + [0.0, 0.0, 1e-5, 0.02, 1.0, 1.0][rng.below(6)] * rng.normal()
}

test "a capped free arm gets to any point within its reach, with the nearer elbow" (seed: u32) {
  var rng = random.new(seed)
  for forearm in [1.0, 1.001, 1e-3, 1e3, 0.2 + 2.0 * rng.float()] {
    pose = List.filled_by(2, _ => awkward_angle(edit rng))
    known = List.filled_by(2, _ => awkward_angle(edit rng))
    puzzle = reaching(Rig.chain([free(1.0), free(forearm)]), pose, known)
    last = animate(puzzle, 200)
    expect last.is_reached()

    elbow = puzzle.rig.positions(pose)[0].tip
    nearer = uncapped(puzzle).positions[0].tip
    expect (last.positions[0].tip - elbow).length() <= (nearer - elbow).length() + 1e-4
  }
}

test "a capped arm whose elbow bends one way gets to any point within its reach" (seed: u32) {
  var rng = random.new(seed)
  rig = Rig.chain([free(1.0), hinge(0.2 + 2.0 * rng.float(), 0.0, 2.5)])
  poses = List.filled_by(2, _ => rig.clamp([awkward_angle(edit rng), awkward_angle(edit rng)]))
  expect animate(reaching(rig, poses[0], poses[1]), 200).is_reached()
}

test "an arm that could only reach by first moving away comes as close as it can" {
  puzzle =
    reaching(Rig.chain([hinge(3.0, -2.5, 2.5), hinge(1.0, -0.1, 0.1)]), [2.0, 0.0], [-2.4, 0.0])
  expect uncapped(puzzle).is_reached()
  expect animate(Puzzle { ..puzzle, pose: [each(2.0, 2.01), 0.0] }, 20).angles == [2.5, 0.1]
}

test "a straight chain or leg draws in, where cutting its turns would widen its gap" {
  goal = each(target(2, 2.9, 0.0), target(5, 5.7, 0.0), planted(2, 2.9, 0.0, 0.0))
  size = Size(goal.link + 1)
  pose = List.filled(size, 0.0)
  puzzle = Puzzle { rig: rope(size), pose, targets: [goal], options: ordinary_cap }
  expect total_of(puzzle, plain_cut(puzzle)) > total_of(puzzle, pose)
  expect animate(puzzle, 30).is_reached()
}

test "a limb still gains if its first search used up the sweeps" {
  options = Options { ..ordinary_cap, max_sweeps: 10 }
  puzzle = Puzzle { rig: rope(3), pose: [0.0, 0.0, 0.0], targets: [target(2, 2.9, 0.0)], options }
  expect uncapped(puzzle).sweeps == 10
  expect total_of(puzzle, plain_cut(puzzle)) > total_of(puzzle, puzzle.pose)

  solution = animate(puzzle, 1)
  expect solution.total_squared_gap < total_of(puzzle, puzzle.pose) and solution.sweeps == 10
}

test "a random figure's turns are just cut, unless that breaks a rule, and no rule is broken" (
  seed: u32,
) {
  var rng = random.new(seed)
  for _ in 0..10 {
    var puzzle = random_figure(edit rng)
    if rng.chance(0.5) { puzzle = with_headings(puzzle, edit rng) }
    puzzle.options.max_turn = [0.05, 0.3, 2.0 * rng.float()][rng.below(3)]
    angles = animate(puzzle, 1).angles
    expect has_nearer_elbows(puzzle, angles)

    cut = plain_cut(puzzle)
    is_gain = total_of(puzzle, cut) < total_of(puzzle, puzzle.pose) * (1.0 - 1e-9)
    if is_gain and has_nearer_elbows(puzzle, cut) {
      for index, angle in cut {
        // A joint may stop a little sooner, so as not to be left a sliver short of its limit.
        link = puzzle.rig.links[index]
        is_arriving = 0.0 < min(angle - link.min_angle, link.max_angle - angle) < 5e-4
        expect angles[index].is_near(angle, if is_arriving { 5e-4 } else { 1e-12 })
      }
    }
  }
}

test "a spine doesn't carry its arm so far in one solve that the other elbow is nearer" {
  rig = Rig.chain([free(10.0), free(1.0), free(1.0)])
  puzzle = reaching(rig, [0.0, 0.2, -0.4], [1.0, 0.2, -0.4])
  cut = plain_cut(puzzle)
  expect total_of(puzzle, cut) < total_of(puzzle, puzzle.pose)
  expect not has_nearer_elbows(puzzle, cut)

  angles = animate(puzzle, 1).angles
  expect has_nearer_elbows(puzzle, angles) and angles[0] > 0.0
  expect animate(puzzle, 30).is_reached()
}

test "a puppet follows a target that's out of reach, and doesn't jump as it does with no cap" {
  var rig = Rig.chain([hinge(0.5, 1.0, 2.1), hinge(0.33, -2.9, 2.9), hinge(0.33, 0.0, 2.6)])
  other_hand = rig.add(hinge(0.33, -2.6, 0.0), parent: rig.add(hinge(0.33, -2.9, 2.9), parent: 0))
  max_turn = each(0.05, F64.infinity())
  var pose: List<F64> = [1.0, -1.0, 0.0, 2.0, -0.5], longest_jump = 0.0
  for frame in 0..300 {
    bearing = 0.02 * F64(frame)
    lure = target(2, 2.0 * bearing.cos(), 2.0 * bearing.sin())
    targets: List<Target> = [lure, target(other_hand, -0.3, 0.6)]
    puzzle = Puzzle { rig, pose, targets, options: Options { max_turn, max_nudges: 0 } }
    solution = animate(puzzle, 1)
    expect has_nearer_elbows(puzzle, solution.angles)
    if frame == 80 { expect solution.gaps[0].distance.is_near(2.0 - 1.16, 1e-3) }

    jump = (solution.positions[2].tip - rig.positions(pose)[2].tip).length()
    longest_jump = max(longest_jump, jump)
    pose = solution.angles
  }

  // Each joint can move the hand by the cap times the length beyond it.
  expect if max_turn == 0.05 {
    longest_jump <= 0.05 * (1.16 + 0.66 + 0.33)
  } else {
    longest_jump > 0.3
  }
}
