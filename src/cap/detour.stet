// Holds an answer to the cap. Mostly that just cuts each joint's turn down. But joints that arrive
// at different times can swing a tip away from its target, or leave an arm with its farther elbow.
// No solve may do either, so then the limb takes a detour: another pose that's within the cap.
import ../branch { has_target_beyond, split }
import ../elbows { has_farther_elbow, with_nearer_elbows }
import ../limb { Attempt, Limb }
import ../link { within_limits }
import ../options { Options }
import ../rig { Position, Rig, place }
import ../solver { put_angles, solve_limb, with_locks }
import ../sweep { single_turns }
import ../target { Target, are_on_links, total_squared_gap }
import ../two_link { TwoLink }
import ./bounds { gains_within_cap, turning_toward, within_cap }
import ./cut { cut_joints, is_within_cap }
import ./steer { steer }

// After this many halvings, what's left of a move is only its rounding.
const most_halvings = 52

// A detour has stalled if it gains under this share of what one joint could by itself. It's small,
// since a detour that gains little is often setting up a better one.
const stalled_share = 1e-8

// Returns the new pose, and the most sweeps that any detour took. `positions` are those of `pose`,
// and `wanted` is the answer with no cap.
pub fn cap_limbs(
  rig: Rig,
  pose: [F64],
  positions: [Position],
  targets: [Target],
  options: Options,
  wanted: [F64],
) -> (List<F64>, Int) {
  proved require positions.size == pose.size
    and every index in options.locked { rig.has_link(index) }
  proved require within_limits(rig.links, pose) and are_on_links(targets, rig.links.size)
  proved require within_limits(rig.links, wanted) and options.max_turn >= 0.0
  proved require every index in options.locked { identical(wanted[index], pose[index]) }
  claim within_limits(rig.links, result.0) and is_within_cap(pose, result.0, options.max_turn)
  claim every index in options.locked { identical(result.0[index], pose[index]) }
  claim every index, angle in pose {
    if identical(wanted[index], angle) and not has_target_beyond(rig.parents, targets, index) {
      identical(result.0[index], angle)
    }
  }

  claim if can_just_cut(rig, pose, positions, targets, options, wanted) {
    identical(result.0, cut_joints(rig.links, pose, wanted, options.max_turn))
  }

  var angles = cut_joints(rig.links, pose, wanted, options.max_turn), most_sweeps = 0
  if can_just_cut(rig, pose, positions, targets, options, wanted) { return (angles, 0) }

  links = with_locks(rig.links, pose, options.locked)
  for branch in split(links, rig.parents, targets) {
    invariant within_limits(links, angles) and is_within_cap(pose, angles, options.max_turn)

    (cut_pose, goal) = (branch.pose_in(angles), branch.pose_in(wanted))
    if cut_pose == goal { continue }

    limb = Limb.new(rig, branch, links, pose, positions)
    (start, cut) = (limb.attempt(limb.start), limb.attempt(cut_pose))
    if cut.squared_gap <= start.squared_gap and not has_farther_elbow(limb, cut.pose) { continue }

    (planned, sweeps) = detour(limb, start, cut, goal, options)
    found = unstalled(limb, start, planned, options.max_turn)
    most_sweeps = max(most_sweeps, sweeps)
    prove every member, index in branch.members {
      (found.pose[member] - pose[index]).abs() <= options.max_turn
    }

    put_angles(edit angles, branch, links, found.pose)
  }

  (angles, most_sweeps)
}

// Whether cutting the turns down leaves the total no larger, and each arm with its nearer elbow.
// One limb may lose, so long as the others gain as much.
pub fn can_just_cut(
  rig: Rig,
  pose: [F64],
  positions: [Position],
  targets: [Target],
  options: Options,
  wanted: [F64],
) -> Bool {
  proved require positions.size == pose.size
    and every index in options.locked { rig.has_link(index) }
  proved require within_limits(rig.links, pose) and are_on_links(targets, rig.links.size)
  proved require within_limits(rig.links, wanted)
  proved require every index in options.locked { identical(wanted[index], pose[index]) }

  angles = cut_joints(rig.links, pose, wanted, options.max_turn)
  total = total_squared_gap(targets, rig.links, place(rig.links, rig.parents, rig.mount(), angles))
  if not total <= total_squared_gap(targets, rig.links, positions) { return false }

  links = with_locks(rig.links, pose, options.locked)
  split(links, rig.parents, targets).all(branch => {
    cut_pose = branch.pose_in(angles)
    cut_pose == branch.pose_in(wanted)
      or not has_farther_elbow(Limb.new(rig, branch, links, pose, positions), cut_pose)
  })
}

fn detour(
  limb: Limb,
  start: Attempt,
  cut: Attempt,
  wanted: [F64],
  options: Options,
) -> (Attempt, Int) {
  proved require identical(start.pose, limb.start) and limb.allows(wanted)
  proved require limb.allows(cut.pose) and options.max_turn >= 0.0
  claim limb.allows(result.0.pose) and is_within_cap(limb.start, result.0.pose, options.max_turn)

  max_turn = options.max_turn
  if steer(limb, start, wanted, max_turn) is some(found) { return (found, 0) }
  if TwoLink.of(limb) is some(arm) { return (arm_detour(arm, limb, start, cut, max_turn), 0) }
  if cut.squared_gap < start.squared_gap and advance(limb, start, cut, max_turn) is some(found) {
    return (found, 0)
  }

  // This search has sweeps of its own. A target that's out of reach often uses up those of the
  // first, and the limb would then freeze.
  (goal, sweeps) = solve_limb(within_cap(limb, max_turn), options)
  (advance(limb, start, goal, max_turn) else start, sweeps)
}

// A move toward a better pose may be uphill at first, and too long for the elbows in full. But a
// joint that could gain by itself gains from the start. So if the detour has stalled, this turns
// just one joint.
fn unstalled(limb: Limb, start: Attempt, take planned: Attempt, max_turn: F64) -> Attempt {
  proved require identical(start.pose, limb.start)
  proved require limb.allows(planned.pose) and is_within_cap(start.pose, planned.pose, max_turn)
  claim limb.allows(result.pose) and is_within_cap(start.pose, result.pose, max_turn)

  rounding = limb.total_rounding(start)
  var best = planned
  for turn in single_turns(within_cap(limb, max_turn), start).sorted_by(each => -each.gain) {
    gained = start.squared_gap - best.squared_gap
    if turn.gain <= rounding or gained >= stalled_share * turn.gain { break }

    turned = limb.with_exact_angle(start, turn.joint, turn.angle)
    found = halve(limb, start, turned.pose, start.pose, max_turn) else continue
    if found.squared_gap < best.squared_gap { best = found }
  }

  best
}

// Moves toward a goal, but only so far that each arm can have its nearer elbow within the cap. A
// short enough move leaves an elbow nearer on the side that it's on. Returns none if none gains.
fn advance(limb: Limb, start: Attempt, goal: Attempt, max_turn: F64) -> Attempt? {
  proved require limb.allows(start.pose) and limb.allows(goal.pose)
  claim if result is some(found) {
    limb.allows(found.pose) and is_within_cap(start.pose, found.pose, max_turn)
  }

  // An arm would hold the limb back in solve after solve, so it makes for its other elbow at full
  // speed, if it can.
  mirrored = with_nearer_elbows(limb, start, goal).pose
  longest = cut_joints(limb.links, start.pose, mirrored, max_turn)
  shortest = List.filled_by(longest.size, joint => {
    if mirrored[joint] == goal.pose[joint] { start.pose[joint] } else { longest[joint] }
  })

  halve(limb, start, longest, shortest, max_turn)
    else halve(limb, start, goal.pose, start.pose, max_turn)
}

// Tries moves from the longest to the shortest, and returns the first that keeps every rule.
fn halve(limb: Limb, start: Attempt, longest: [F64], shortest: [F64], max_turn: F64) -> Attempt? {
  proved require limb.allows(start.pose) and longest.size == shortest.size == limb.links.size
  claim if result is some(found) {
    limb.allows(found.pose) and is_within_cap(start.pose, found.pose, max_turn)
  }

  // A gain that's only rounding could lift a joint just off a limit that it's pressed against.
  to_beat = start.squared_gap - limb.total_rounding(start)
  for halvings in 0..=most_halvings {
    moved = limb.blend(longest, shortest, 1.0 - 1.0.ldexp(-halvings))
    found = with_nearer_elbows(limb, start, moved)
    if found.squared_gap < to_beat and gains_within_cap(start, found, max_turn) { return found }
  }

  none
}

// Returns the pose within the cap that has the least gap. The shoulder only turns toward the elbow
// that was chosen, so that the arm doesn't drift over to the other. A free arm can always gain that
// way. If a limit keeps this one from gaining, its shoulder may turn either way.
fn arm_detour(arm: TwoLink, limb: Limb, start: Attempt, cut: Attempt, max_turn: F64) -> Attempt {
  proved require arm.fits(limb.links.size) and limb.allows(cut.pose)
  proved require identical(start.pose, limb.start) and max_turn >= 0.0
  claim limb.allows(result.pose) and is_within_cap(start.pose, result.pose, max_turn)

  for part in [turning_toward(limb, arm.shoulder, cut.pose[arm.shoulder]), limb] {
    // With a tolerance, the cap would pass for a limit that makes a pose valid by stopping it.
    found = arm.solve(within_cap(part, max_turn), start, tolerance: 0.0)
    if gains_within_cap(start, found, max_turn) { return found }
  }

  start
}
