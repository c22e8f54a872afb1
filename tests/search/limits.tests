// Joints of a searched limb that end on a limit, or very near one.
import random { Rng }
import reach { Options, Rig, Solution, Target, solve }
import vectors { vec2 }
import ../helpers/basics { Puzzle, hinge, target }
import ../helpers/elbow_model { has_nearer_elbows }
import ../helpers/figures { random_figure, with_headings }

fn finger(size: Size) -> Rig { Rig.chain(List.filled(size, hinge(1.0, 0.0, 1.5))) }

test "a straightened finger is at its limits" {
  solution = solve(finger(3), [1.0, 1.0, 1.0], [target(2, 6.0, 8.0)])
  expect solution.gaps[0].distance.is_near(7.0, 1e-4) and solution.angles[0].is_near(0.9273, 1e-4)
  expect solution.angles[1..] == [0.0, 0.0] and solution.at_limit == [1, 2]
}

test "a joint stays off its limit if going there would lose the target" {
  solution = solve(finger(1), [1.0], [target(0, 5e-5.cos(), 5e-5.sin())])
  expect solution.is_reached() and solution.at_limit.is_empty()
}

// Returns the angle that one link ends at, for a target at this angle and distance.
fn pointed(from: F64, toward: F64, distance: F64) -> F64 {
  solve(finger(1), [from], [target(0, distance * toward.cos(), distance * toward.sin())]).angles[0]
}

test "a joint goes onto either limit from within 1e-4, and from no farther" {
  expect pointed(1.0, 9.9e-5, 2.0) == 0.0 and pointed(1.0, 1.5 - 9.9e-5, 2.0) == 1.5
  expect pointed(1.0, 1.01e-4, 2.0) > 0.0 and pointed(1.0, 1.5 - 1.01e-4, 2.0) < 1.5
}

test "a joint that's within 1e-4 of both its limits goes onto the nearer" {
  (from, y, limit) = each((0.00015, 0.00012, 0.0), (0.0, 0.00018, 0.00015))
  solution = solve(Rig.chain([hinge(1.0, 0.0, 0.00015)]), [from], [target(0, 2.0, y)])
  expect solution.angles == [limit] and solution.at_limit == [0]
}

// These would add 0.9 and 1.1 parts in a million.
test "a joint stays off its limit if that adds over one part in a million to the total" {
  expect pointed(1.0, 5e-5, 1.054) == 0.0 and pointed(1.0, 5e-5, 1.049) > 0.0
}

test "a joint stays off its limit if that's worse than the pose that was given" {
  expect pointed(6e-5, 5e-5, 2.0).is_near(5e-5, 1e-6)
}

test "joints that began on their limits go back, since that's no worse than the pose was" {
  size = each(1, 3)
  var rig = finger(size)
  rig.move_base(vec2(each(0.0, -7.0, 1e3), 0.0))
  goal = target(size - 1, rig.base.x + 7.0, F64(each(1..50)) * 1e-5)
  expect solve(rig, List.filled(size, 0.0), [goal]).at_limit.size == size
}

test "a reached target isn't lost to a limit, even if the total would hardly notice" {
  targets = [target(0, 1e3, 0.0), target(1, 1.0 + 5e-5.cos(), 5e-5.sin())]
  rig = Rig.chain([hinge(1.0, -1.0, 0.0), hinge(1.0, 0.0, 1.5)])
  solution = solve(rig, [0.0, 1.0], targets)
  expect solution.gaps[1].is_reached and 0.0 < solution.angles[1] < 1e-4
}

test "a joint goes onto its limit only if a heading that was met still is" {
  (lever, is_at_limit) = each((1.0, false), (0.01, true))
  targets = [target(0, 1e3, 0.0), Target.facing(1, 5e-5, lever)]
  rig = Rig.chain([hinge(1.0, -1.0, 0.0), hinge(1.0, 0.0, 1.5)])
  solution = solve(rig, [0.0, 1.0], targets, Options { tolerance: 6e-7 })
  expect solution.gaps[1].is_reached and solution.at_limit.has(1) == is_at_limit
}

test "a joint that the solve didn't turn stays just off its limit" {
  rig = Rig.chain(finger(3).links + [hinge(0.0, 0.0, 1.5)])
  solution = solve(rig, [1.0, 1.0, 1.0, 5e-5], [target(3, 6.0, 8.0)])
  expect solution.angles[1..] == [0.0, 0.0, 5e-5]
}

test "a long chain that's straightened leaves no joint just short of its limit" {
  size = each(10, 100, 3000)
  goal = target(size - 1, 6.0 * F64(size), 8.0 * F64(size))
  solution = solve(finger(size), List.filled(size, 1.0 / F64(size)), [goal])
  expect solution.angles[1..].all(angle => angle == 0.0 or angle > 1e-4)
}

fn gaps(puzzle: Puzzle, angles: [F64]) -> List<F64> {
  positions = puzzle.rig.positions(angles)
  puzzle.targets.map(each => {
    position = positions[each.link]
    distance = if each.has_point { (position.tip - each.at).length() } else { 0.0 }
    heading = each.heading else return distance
    lever = each.lever else puzzle.rig.links[each.link].length
    distance.hypot(lever * (position.direction - vec2(heading.cos(), heading.sin())).length())
  })
}

// Whether these angles would cost too much beside the solution's, or break a rule.
fn is_ruled_out(puzzle: Puzzle, solution: Solution, angles: [F64]) -> Bool {
  after = gaps(puzzle, angles)
  rounding = 1e-15 * puzzle.rig.links.sum(link => link.length)
  total = after.sum(gap => (gap + rounding).powi(2))
  for index, gap in solution.gaps {
    if gap.is_reached and after[index] > puzzle.options.tolerance { return true }
  }

  total > solution.total_squared_gap * (1.0 + 1e-6)
    or total > gaps(puzzle, puzzle.pose).sum(gap => gap * gap)
    or not has_nearer_elbows(puzzle, angles, share: 1e-14)
}

// The puzzle has to be one limb, which is searched.
fn expect_no_joint_just_short(puzzle: Puzzle) {
  solution = puzzle.solve()
  expect has_nearer_elbows(puzzle, solution.angles)
  for joint, link in puzzle.rig.links {
    if solution.angles[joint] == puzzle.pose[joint] or solution.at_limit.has(joint) { continue }

    for limit in [link.min_angle, link.max_angle] {
      if (solution.angles[joint] - limit).abs() > 1e-4 { continue }

      var angles = copy solution.angles
      angles[joint] = limit
      expect is_ruled_out(puzzle, solution, angles)
    }
  }
}

// Moves about half of the joints' limits in, to just past where a solve leaves those joints.
fn with_close_limits(take puzzle: Puzzle, edit rng: Rng) -> Puzzle {
  angles = puzzle.solve().angles
  var rig = Rig.new()
  rig.move_base(puzzle.rig.base)
  for joint, angle in angles {
    var link = copy puzzle.rig.links[joint]
    room = if rng.chance(0.5) { F64.infinity() } else { 2e-4 * 1e-4.pow(rng.float()) }
    link.min_angle = max(link.min_angle, min(angle - room, puzzle.pose[joint]))
    link.max_angle = min(link.max_angle, max(angle + room, puzzle.pose[joint]))
    _ = rig.add(link, puzzle.rig.parents[joint])
  }

  Puzzle { ..puzzle, rig }
}

fn expect_figures_settle(seed: u32, has_headings: Bool = false) {
  var rng = random.new(seed)
  for _ in 0..5 {
    var puzzle = random_figure(edit rng)
    if has_headings { puzzle = with_headings(puzzle, edit rng) }
    expect_no_joint_just_short(puzzle)
    expect_no_joint_just_short(with_close_limits(puzzle, edit rng))
  }
}

test "no joint of a random figure ends just short of a limit without a reason" (seed: u32) {
  expect_figures_settle(seed)
}

test "nor does a joint of a figure that has headings" (seed: u32) {
  expect_figures_settle(seed, has_headings: true)
}

test "a heading that's missed only by rounding doesn't keep a joint off its limit" {
  expect_figures_settle(1000, has_headings: true)
}

test "an elbow that's almost straight stays off a limit that's on its farther side" {
  expect_figures_settle(685)
}

test "no joint ends just short of a limit when the targets have hardly moved" (seed: u32) {
  var rng = random.new(seed)
  for _ in 0..5 {
    var puzzle = random_figure(edit rng)
    puzzle.pose = puzzle.solve().angles
    for edit each in puzzle.targets { each.at = each.at.rotate(vec2(1.0, 1e-4 * rng.normal())) }
    expect_no_joint_just_short(puzzle)
  }
}

// Both elbows are about equally near here, so the least turn of a joint can change which is nearer.
test "a straight chain with a target on its line keeps the limit and elbow rules" (seed: u32) {
  var rng = random.new(seed)
  room = List.filled_by(5, _ => 1e-4 * rng.float())
  (swing, bend) = (2.4.atan2(1.8), 90.0.to_radians())
  rig = Rig.chain([
    hinge(1.0, -room[0], room[1]),
    hinge(3.0, -swing - room[2], swing + room[3]),
    hinge(4.0, -bend - room[4], 3.0),
  ])

  options = Options { tolerance: [1e-6, 1e-4, 1e-3][rng.below(3)], max_sweeps: 300 }
  spread = [0.0, 1.0][rng.below(2)]
  targets = [target(2, 6.0 - spread, 0.0), target(2, 6.0 + spread, 0.0)]
  expect_no_joint_just_short(Puzzle { rig, pose: [0.0, 0.0, 0.0], targets, options })
}
