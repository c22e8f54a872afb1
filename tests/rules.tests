// The rules in NOTES.md, on random rigs, against a plain model that shares no code with the solver.
import math { pi, tau }
import random { Rng }
import reach { Link, Options, Point, Rig, Solution, Target }
import vectors { vec2 }
import ./helpers/basics { Puzzle, free, hinge }

// Returns a link's heading and tip, by adding up the angles from the base.
fn model_tip(rig: Rig, pose: [F64], link: Int?) -> (F64, Point) {
  index = link else return (0.0, rig.base)
  (parent_heading, start) = model_tip(rig, pose, rig.parents[index])
  heading = parent_heading + pose[index]
  (heading, start + vec2(heading.cos(), heading.sin()) * rig.links[index].length)
}

// Returns a target's distance, error and miss.
fn model_parts(rig: Rig, pose: [F64], target: Target) -> (F64, F64, F64) {
  (facing, tip) = model_tip(rig, pose, target.link)
  distance = if target.has_point { (tip - target.at).length() } else { 0.0 }
  heading = target.heading else return (distance, 0.0, 0.0)
  error = (heading - facing + pi).floor_mod(tau) - pi
  lever = target.lever else rig.links[target.link].length
  (distance, error, 2.0 * lever * (error / 2.0).sin().abs())
}

fn model_gap(rig: Rig, pose: [F64], target: Target) -> F64 {
  (distance, _, miss) = model_parts(rig, pose, target)
  (distance * distance + miss * miss).sqrt()
}

fn model_total(puzzle: Puzzle, pose: [F64]) -> F64 {
  puzzle.targets.sum(target => model_gap(puzzle.rig, pose, target).powi(2))
}

// Returns a link whose limits allow the angle.
fn random_link(edit rng: Rng, angle: F64, scale: F64) -> Link {
  length = if rng.chance(0.1) { 0.0 } else { scale * rng.float() }
  match rng.below(6) {
    0 => free(length)
    1 => hinge(length, angle, angle)
    2 => hinge(length, angle, F64.infinity())
    else => hinge(length, angle - 4.0 * rng.float(), angle + 4.0 * rng.float().powi(3))
  }
}

fn random_puzzle(edit rng: Rng, scale: F64) -> Puzzle {
  var rig = Rig.new()
  rig.move_base(vec2(rng.normal(), rng.normal()) * scale)
  pose = List.filled_by(rng.between(1, 9), _ => if rng.chance(0.3) { 0.0 } else { rng.normal() })
  for index, angle in pose {
    parent = index - rng.between(1, 2)
    _ = rig.add(random_link(edit rng, angle, scale), if parent < 0 { none } else { parent })
  }

  targets = List.filled_by(rng.between(1, 3), _ => {
    Target { link: rng.below(pose.size), at: rig.base + vec2(rng.normal(), rng.normal()) * scale }
  })

  locked = List.filled_by(rng.below(3), _ => rng.below(pose.size))
  tolerance = scale * [0.0, 1e-6, 0.3][rng.below(3)]
  Puzzle { rig, pose, targets, options: Options { tolerance, locked, max_sweeps: rng.below(200) } }
}

// Gives most of the targets a heading, and takes the point away from some of those.
fn add_headings(edit rng: Rng, edit puzzle: Puzzle, headings: [F64], levers: [F64]) {
  for edit target in puzzle.targets {
    if rng.chance(0.25) { continue }

    target.heading = headings[rng.below(headings.size)]
    target.has_point = rng.chance(0.7)
    if puzzle.rig.links[target.link].length == 0.0 or rng.chance(0.5) {
      target.lever = levers[rng.below(levers.size)]
    }
  }
}

fn expect_joints_obey(puzzle: Puzzle, solution: Solution) {
  expect solution.angles.size == puzzle.pose.size
  var at_limit = List<Int>()
  for index, link in puzzle.rig.links {
    angle = solution.angles[index]
    expect angle.is_finite() and link.min_angle <= angle <= link.max_angle
    expect (angle - puzzle.pose[index]).abs() <= puzzle.options.max_turn
    if link == free(link.length) { expect angle.is_near(puzzle.pose[index], pi + 1e-12) }

    if puzzle.options.locked.has(index) {
      expect angle.bits() == puzzle.pose[index].bits()
    } else if (angle == link.min_angle) != (angle == link.max_angle) {
      at_limit.push(index)
    }
  }

  expect solution.at_limit == at_limit
}

fn expect_model_agrees(puzzle: Puzzle, solution: Solution, scale: F64) {
  rig = puzzle.rig
  rounding = 1e-12 * scale
  for index, parent in rig.parents {
    position = solution.positions[index]
    expect (position.start - model_tip(rig, solution.angles, parent).1).length() <= rounding
    expect (position.tip - model_tip(rig, solution.angles, index).1).length() <= rounding
  }

  for index, target in puzzle.targets {
    gap = solution.gaps[index]
    (distance, error, miss) = model_parts(rig, solution.angles, target)
    expect gap.distance.is_near(distance, rounding) and gap.miss.is_near(miss, rounding)
    expect gap.error.abs() <= pi and ((gap.error - error) / 2.0).sin().abs() <= 1e-12
    expect gap.length().is_near(model_gap(rig, solution.angles, target), rounding)
    expect gap.is_reached == (gap.length() <= puzzle.options.tolerance)
    if target.heading is none { expect gap.length() == gap.distance }
  }

  total = model_total(puzzle, solution.angles)
  expect solution.total_squared_gap.is_near(total, rounding * scale)
  expect total <= model_total(puzzle, puzzle.pose) + rounding * scale
}

fn expect_rules_hold(puzzle: Puzzle, scale: F64) {
  solution = puzzle.solve()
  expect solution.sweeps <= puzzle.options.max_sweeps
  expect_joints_obey(puzzle, solution)
  expect_model_agrees(puzzle, solution, scale)
}

const scales = [1e-90, 1e-3, 1.0, 1.0, 1.0, 1e3, 1e98]

test "the rules hold on random rigs, from tiny to huge" (seed: u32) {
  var rng = random.new(seed)
  for scale in scales { expect_rules_hold(random_puzzle(edit rng, scale), scale) }
}

test "the rules hold on random rigs that have headings" (seed: u32) {
  var rng = random.new(seed)
  for scale in scales {
    var puzzle = random_puzzle(edit rng, scale)
    headings = [0.0, pi, 5.0 * rng.normal(), 5.0 * rng.normal()]
    add_headings(edit rng, edit puzzle, headings, [1e-3 * scale, scale, 3.0 * scale])
    expect_rules_hold(puzzle, scale)
  }
}

test "the rules hold on random rigs that have a cap" (seed: u32) {
  var rng = random.new(seed)
  for scale in scales {
    var puzzle = random_puzzle(edit rng, scale)
    if rng.chance(0.5) {
      add_headings(edit rng, edit puzzle, [5.0 * rng.normal()], [scale])
    }

    puzzle.options.max_turn = [1e-9, 0.05, 0.3, 4.0 * rng.float()][rng.below(4)]
    expect_rules_hold(puzzle, scale)
  }
}

fn extreme_number(edit rng: Rng, largest: F64) -> F64 {
  sizes = [0.0, 5e-324, 1e-200, 1e-15, 1.0, 3.0, 1e17, largest]
  sizes[rng.below(sizes.size)] * if rng.chance(0.5) { 1.0 } else { -1.0 }
}

fn extreme_point(edit rng: Rng) -> Point {
  vec2(extreme_number(edit rng, 1e100), extreme_number(edit rng, 1e100))
}

fn extreme_puzzle(edit rng: Rng) -> Puzzle {
  var links = List<Link>(), pose = List<F64>()
  for _ in 0..rng.between(1, 4) {
    angles = List.filled_by(3, _ => extreme_number(edit rng, F64.max_value())).sorted_by(a => a)
    length = extreme_number(edit rng, 1e100).abs()
    links.push(if rng.chance(0.3) { free(length) } else { hinge(length, angles[0], angles[2]) })
    pose.push(angles[1])
  }

  var rig = Rig.chain(links)
  rig.move_base(extreme_point(edit rng))
  target = Target { link: links.size - 1, at: extreme_point(edit rng) }
  Puzzle { rig, pose, targets: [target], options: Options { tolerance: 0.0, max_sweeps: 100 } }
}

fn expect_finite_answer(puzzle: Puzzle) {
  solution = puzzle.solve()
  expect_joints_obey(puzzle, solution)
  expect solution.total_squared_gap.is_finite()
}

fn expect_extremes_are_handled(seed: u32) {
  var rng = random.new(seed)
  for _ in 0..50 { expect_finite_answer(extreme_puzzle(edit rng)) }
}

test "the most extreme numbers that are accepted cause no panic and no NaN" (seed: u32) {
  expect_extremes_are_handled(seed)
}

test "a nudge that no sweep improves doesn't send a free joint the long way round" {
  expect_extremes_are_handled(2_818_988_014)
}

test "the most extreme headings and levers cause no panic and no NaN" (seed: u32) {
  var rng = random.new(seed)
  for _ in 0..30 {
    var puzzle = extreme_puzzle(edit rng)
    if rng.chance(0.3) {
      puzzle.targets.push(Target { link: rng.below(puzzle.pose.size), at: extreme_point(edit rng) })
    }

    headings = List.filled_by(2, _ => extreme_number(edit rng, F64.max_value()))
    add_headings(edit rng, edit puzzle, headings, [5e-324, 1e-200, 1.0, 1e17, 1e100])
    expect_finite_answer(puzzle)
  }
}

test "extreme numbers cause no panic and no NaN on a tree with several targets" (seed: u32) {
  var rng = random.new(seed)
  for _ in 0..20 {
    var puzzle = extreme_puzzle(edit rng)
    for _ in 0..rng.between(1, 3) {
      size = puzzle.pose.size
      if rng.chance(0.5) {
        _ = puzzle.rig.add(free(extreme_number(edit rng, 1e100).abs()), parent: rng.below(size))
        puzzle.pose.push(extreme_number(edit rng, F64.max_value()))
      }

      puzzle.targets.push(Target { link: puzzle.pose.size - 1, at: extreme_point(edit rng) })
    }

    expect_finite_answer(puzzle)
  }
}

test "the most extreme caps hold, and cause no panic and no NaN" (seed: u32) {
  var rng = random.new(seed)
  for _ in 0..30 {
    var puzzle = extreme_puzzle(edit rng)
    if rng.chance(0.3) {
      add_headings(edit rng, edit puzzle, [1.0], [1e-200, 1.0, 1e100])
    }

    puzzle.options.max_turn = extreme_number(edit rng, F64.max_value()).abs()
    expect_finite_answer(puzzle)
  }
}
