// Holds an answer to the cap. Mostly that just cuts each joint's turn down. But joints that arrive
// at different times can swing a tip away from its target, or leave an arm with its farther elbow.
// No solve may do either, so then the limb takes a detour: another pose that's within the cap.
import ./branch { Branch, split }
import ./cap { cut_turns, keeps_cap }
import ./elbows { with_nearer_elbows }
import ./limb { Attempt, Limb }
import ./link { within_limits }
import ./options { Options }
import ./rig { Position, Rig, place }
import ./solver { put_angles, solve_limb, with_locks }
import ./target { Target, are_on_links, total_squared_gap }
import ./two_link { Arm }

// After this many halvings, what's left of a move is only its rounding.
const most_halvings = 52

// Returns the new pose, and the most sweeps that any detour took. `positions` are those of `pose`,
// and `wanted` is the answer with no cap.
pub fn cap_limbs(
  rig: Rig,
  pose: [F64],
  positions: [Position],
  targets: [Target],
  options: Options,
  wanted: [F64],
) -> (List<F64>, Int) {
  proved require positions.size == pose.size
    and every index in options.locked { rig.has_link(index) }
  proved require within_limits(rig.links, pose) and are_on_links(targets, rig.links.size)
  proved require within_limits(rig.links, wanted)

  cut_pose = cut_turns(pose, wanted, options.max_turn)
  links = with_locks(rig.links, pose, options.locked)
  var at_fault = List<Branch>(), has_farther_elbow = false
  for branch in take split(links, rig.parents, targets) {
    if branch.members.all(index => cut_pose[index] == wanted[index]) { continue }

    limb = Limb.new(rig, branch, links, pose, positions)
    start = limb.attempt(limb.start)
    cut = limb.attempt(branch.members.map(index => cut_pose[index]))

    // A two-link limb's elbow is judged by where it's going, and not by its mirror image.
    is_farther = Arm.of(limb) is none and with_nearer_elbows(limb, start, cut).pose != cut.pose
    if is_farther { has_farther_elbow = true }
    if is_farther or cut.squared_gap > start.squared_gap { at_fault.push(branch) }
  }

  // One limb may lose, so long as the others gain as much.
  cut_positions = place(rig.links, rig.parents, rig.mount(), cut_pose)
  is_no_worse = total_squared_gap(targets, rig.links, cut_positions)
    <= total_squared_gap(targets, rig.links, positions)
  if is_no_worse and not has_farther_elbow { return (cut_pose, 0) }

  var angles = copy cut_pose, most_sweeps = 0
  for branch in at_fault {
    limb = Limb.new(rig, branch, links, pose, positions)
    cut = limb.attempt(branch.members.map(index => cut_pose[index]))
    (found, sweeps) = detour(limb, cut, options)
    most_sweeps = max(most_sweeps, sweeps)
    put_angles(edit angles, branch, links, found.pose)
  }

  (angles, most_sweeps)
}

fn detour(limb: Limb, cut: Attempt, options: Options) -> (Attempt, Int) {
  proved require limb.allows(cut.pose)

  (start, max_turn) = (limb.attempt(limb.start), options.max_turn)
  if Arm.of(limb) is some(arm) { return (arm_detour(arm, limb, start, cut, max_turn), 0) }
  if cut.squared_gap < start.squared_gap and advance(limb, start, cut, max_turn) is some(found) {
    return (found, 0)
  }

  // This search has sweeps of its own. A target that's out of reach often uses up those of the
  // first, and the limb would then freeze.
  (goal, sweeps) = solve_limb(limb.within_cap(max_turn), options)
  (advance(limb, start, goal, max_turn) else start, sweeps)
}

// Moves toward a goal, but only so far that each arm can have its nearer elbow within the cap. A
// short enough move leaves an elbow nearer on the side that it's on. Returns none if none gains.
fn advance(limb: Limb, start: Attempt, goal: Attempt, max_turn: F64) -> Attempt? {
  proved require limb.allows(start.pose) and limb.allows(goal.pose)

  // An arm would hold the limb back in solve after solve, so it makes for its other elbow at full
  // speed, if it can.
  mirrored = with_nearer_elbows(limb, start, goal).pose
  longest = cut_turns(start.pose, mirrored, max_turn)
  shortest = List.filled_by(longest.size, joint => {
    if mirrored[joint] == goal.pose[joint] { start.pose[joint] } else { longest[joint] }
  })

  halve(limb, start, longest, shortest, max_turn)
    else halve(limb, start, goal.pose, start.pose, max_turn)
}

// Tries moves from the longest to the shortest, and returns the first that keeps every rule.
fn halve(limb: Limb, start: Attempt, longest: [F64], shortest: [F64], max_turn: F64) -> Attempt? {
  proved require limb.allows(start.pose) and longest.size == shortest.size == limb.links.size

  for halvings in 0..=most_halvings {
    moved = limb.blend(longest, shortest, 1.0 - 1.0.ldexp(-halvings))
    found = with_nearer_elbows(limb, start, moved)
    if found.squared_gap < start.squared_gap and keeps_cap(start.pose, found.pose, max_turn) {
      return found
    }
  }

  none
}

// Returns the pose within the cap that has the least gap. The shoulder only turns toward the elbow
// that was chosen, so that the arm doesn't drift over to the other. A free arm can always gain that
// way. If a limit keeps this one from gaining, its shoulder may turn either way.
fn arm_detour(arm: Arm, limb: Limb, start: Attempt, cut: Attempt, max_turn: F64) -> Attempt {
  proved require arm.fits(limb.links.size) and limb.allows(start.pose) and limb.allows(cut.pose)

  // With a tolerance, the cap would pass for a limit that makes a pose valid by stopping it.
  onward = limb.turning_toward(arm.shoulder, cut.pose[arm.shoulder])
  found = arm.solve(onward.within_cap(max_turn), start, tolerance: 0.0)
  if found.pose != start.pose { return found }

  arm.solve(limb.within_cap(max_turn), start, tolerance: 0.0)
}
