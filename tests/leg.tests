// A leg, which has three joints and one target with a point and a heading, and its nearer knee.
import math { pi, tau }
import random { Rng }
import reach { Link, Options, Rig, Target, solve }
import vectors { vec2 }
import ./helpers/basics { Puzzle, free, has_angles, hinge, leg, planted }
import ./helpers/elbow_model { has_nearer_elbows }
import ./helpers/figures { round_arm }

const no_search = Options { max_sweeps: 0, max_nudges: 0 }

test "a leg is solved with no search, and takes the nearer knee" {
  goal = planted(2, 6.0, 0.0, each(0.0, 4.0 * pi))
  solution = solve(leg(), [1.0, -1.0, 0.0], [goal], each(Options {}, no_search))
  expect solution.is_reached() and has_angles(solution, [0.9273, -1.5708, 0.6435])
  expect solution.sweeps == 0 and solution.gaps[0].length() <= 1e-14
}

test "a leg takes the farther knee if its wrist's limits rule out the nearer" {
  solution = solve(leg(hinge(1.0, -1.0, 0.5)), [1.0, -1.0, 0.0], [planted(2, 6.0, 0.0, 0.0)])
  expect solution.is_reached() and has_angles(solution, [-0.9273, 1.5708, -0.6435])
}

test "a hand rolls about a point that its tip is on already" {
  pose = solve(leg(), [1.0, -1.0, 0.0], [planted(2, 6.0, 0.0, 0.0)]).angles
  solution = solve(leg(), pose, [planted(2, 6.0, 0.0, -pi / 2.0)])
  expect solution.is_reached() and has_angles(solution, [0.7710, -1.0472, -1.2946])
}

test "a walking leg keeps its foot flat, and doesn't drift" {
  rig = Rig.chain([hinge(0.45, -2.3, 0.4), hinge(0.43, -2.6, 0.0), hinge(0.18, 0.7, 2.6)])
  var pose: List<F64> = [-1.2, -0.5, 1.7]
  for frame in 0..=600 {
    t = tau * F64(frame) / 60.0
    goal = planted(2, 0.18 + 0.3 * t.cos(), -0.8 + max(0.0, -0.12 * t.sin()), 0.0)
    solution = solve(rig, pose, [goal])
    expect solution.is_reached()
    pose = solution.angles
    if frame % 600 == 0 { expect has_angles(solution, [-0.9758, -0.4837, 1.4595]) }
  }
}

test "a leg that's only just too short still reaches with no search" {
  solution = solve(leg(), [1.0, -1.0, 0.0], [planted(2, 8.0 + 5e-7, 0.0, 0.0)], no_search)
  expect solution.is_reached() and has_angles(solution, [0.0, 0.0, 0.0])
}

test "a leg that's within tolerance doesn't move" {
  pose: List<F64> = [1e-3, -1e-3, 1e-3]
  expect solve(leg(), pose, [planted(2, 8.0, 0.0, 0.0)], Options { tolerance: 0.1 }).angles == pose
}

test "a lever that magnifies the rounding doesn't make the total grow" {
  goal = Target { ..planted(2, 6.0, F64(each(0..20)) * 0.1, 0.0), lever: 1e100 }
  expect solve(leg(), [0.0, 0.0, 0.0], [goal]).total_squared_gap <= 4.0 + goal.at.y.powi(2) + 1e-12
}

// Returns a link that allows the angle, which is often one of its limits.
fn link_around(edit rng: Rng, length: F64, angle: F64) -> Link {
  (below, above) = (5.0 * rng.float().powi(2) + 1e-3, 5.0 * rng.float().powi(2) + 1e-3)
  match rng.below(6) {
    0 => free(length)
    1 => hinge(length, angle, angle + above)
    2 => hinge(length, angle - below, angle)
    3 => hinge(length, angle - below, F64.infinity())
    else => hinge(length, angle - below, angle + above)
  }
}

// Returns a leg, a pose that meets its target, and its joints. It's often straight or folded, or
// has links of no length, or links that can't turn.
fn random_leg(edit rng: Rng, scale: F64) -> (Puzzle, List<F64>, List<Int>) {
  var links = List<Link>(), known = List<F64>(), joints = List<Int>(), locked = List<Int>()
  turns = tau * [0.0, 0.0, 0.0, 100.0][rng.below(4)]
  while joints.size < 3 or rng.chance(0.2) {
    length = scale * [0.0, 1e-9, 1.0, 1.0, 1.0, 1.0, rng.float(), 30.0 * rng.float()][rng.below(8)]
    angle = turns + [0.0, pi, 1e-7 * rng.normal(), rng.normal(), 3.0 * rng.normal()][rng.below(5)]
    if joints.size < 3 and rng.chance(0.8) {
      joints.push(links.size)
    } else {
      locked.push(links.size)
    }

    links.push(link_around(edit rng, length, angle))
    known.push(angle)
  }

  var rig = Rig.chain(links), pose = copy known
  rig.move_base(vec2(rng.normal(), rng.normal()) * scale * [0.0, 1.0, 100.0][rng.below(3)])
  for joint in joints {
    pose[joint] += [0.0, 0.1, 3.0, 3.0][rng.below(4)] * rng.normal()
  }

  foot = links.size - 1
  end = rig.positions(known)[foot]
  lever = scale * [1e-3, 1.0, 1e3][rng.below(3)]
  goal = Target { link: foot, at: end.tip, heading: end.direction.y.atan2(end.direction.x), lever }
  options = Options { ..no_search, tolerance: scale * [0.0, 1e-12][rng.below(2)], locked }
  (Puzzle { pose: rig.clamp(pose), rig, targets: [goal], options }, known, joints)
}

fn expect_legs_are_solved(seed: u32) {
  var rng = random.new(seed)
  for _ in 0..30 {
    scale = [1e-50, 1.0, 1.0, 1e50][rng.below(4)]
    (puzzle, known, joints) = random_leg(edit rng, scale)
    solution = puzzle.solve()
    size = puzzle.rig.links.sum(link => link.length) + puzzle.rig.base.length() + scale
    expect solution.gaps[0].distance <= 1e-11 * size and solution.gaps[0].error.abs() <= 1e-8

    // Rounding only fixes a straight or folded leg's elbow to about its square root, and less well
    // if the wrist is very near the shoulder, but not on it.
    [shoulder, elbow, wrist] =
      joints.map(joint => puzzle.rig.positions(known)[joint].start) else never
    span = (wrist - shoulder).length() / size
    blur = size * (1e-5 + if span < 1e-15 { 0.0 } else { 1e-7 / span.sqrt() })
    began = puzzle.rig.positions(puzzle.pose)[joints[1]].start
    travel = (solution.positions[joints[1]].start - began).length()
    expect travel <= (elbow - began).length() + blur
  }
}

test "a leg finds a pose if there's one, and no farther knee than that" (seed: u32) {
  expect_legs_are_solved(seed)
}

test "a leg that's folded to within 1e-9 of its shoulder is solved" {
  expect_legs_are_solved(2_357_599_341)
}

test "a leg that may not reach takes the nearer knee, whatever the options" (seed: u32) {
  var rng = random.new(seed)
  for _ in 0..10 {
    rig = Rig.chain(List.filled_by(3, _ => link_around(edit rng, 0.2 + rng.float(), 0.0)))
    pose = rig.clamp(List.filled_by(3, _ => rng.normal()))
    targets: List<Target> = [planted(2, rng.normal(), rng.normal(), tau * rng.float())]
    options = Options {
      tolerance: [0.0, 1e-6, 0.5][rng.below(3)],
      max_sweeps: [0, 100][rng.below(2)],
    }

    puzzle = Puzzle { rig, pose, targets, options }
    expect has_nearer_elbows(puzzle, puzzle.solve().angles)
  }
}

test "a leg breaks a tie as a two-link limb does, whatever its wrist has to do" (seed: u32) {
  var rng = random.new(seed)
  for _ in 0..30 {
    facing = tau * rng.float()
    (rig, pose) = round_arm(edit rng, facing)
    bearing = facing + F64(rng.below(8)) * pi / 4.0
    ankle = vec2(bearing.cos(), bearing.sin()) * F64(rng.below(5))
    two_link = solve(rig, pose, [Target { link: 1, at: ankle }])
    if not two_link.is_reached() { continue }

    (foot, heading) = ([0.0, 1.0, 100.0][rng.below(3)], 10.0 * rng.normal())
    at = ankle + vec2(heading.cos(), heading.sin()) * foot
    goal = Target { link: 2, at, heading, lever: 1.0 }
    leg = solve(Rig.chain(rig.links + [free(foot)]), pose + [rng.normal()], [goal])

    // Where the circles only touch, rounding the target can part the elbows by far more than
    // rounding. Then there's no tie, and an elbow that's folded flat may have gone either way.
    inner = (rig.links[0].length - rig.links[1].length).abs()
    is_folded = inner > 0.0 and ankle.length().is_near(inner, 1e-9)
    apart = (leg.angles[1] - two_link.angles[1]).abs()
    expect apart <= 1e-5 or (is_folded and apart.is_near(tau, 1e-5))

    // In either limb, rounding decides which way the shoulder makes exactly half a turn.
    turns = [leg.angles[0] - pose[0], two_link.angles[0] - pose[0]]
    expect turns[0].is_near(turns[1], 1e-5) or turns.all(turn => turn.abs().is_near(pi, 1e-5))
  }
}
