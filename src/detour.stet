// Holds an answer to the cap. Mostly that just cuts each joint's turn down. But joints that arrive
// at different times can swing a tip away from its target, and a solve mustn't make things worse.
// So then the limb takes a detour: another pose that's within the cap.
import ./branch { split }
import ./cap { cut_turns }
import ./limb { Attempt, Limb }
import ./link { within_limits }
import ./options { Options }
import ./rig { Position, Rig, place }
import ./solver { put_angles, solve_limb, with_locks }
import ./target { Target, are_on_links, total_squared_gap }
import ./two_link { Arm }

// Returns the new pose, and the most sweeps that any detour took. `positions` are those of `pose`,
// and `wanted` is the answer with no cap.
pub fn cap_limbs(
  rig: Rig,
  pose: [F64],
  positions: [Position],
  targets: [Target],
  options: Options,
  wanted: [F64],
) -> (List<F64>, Int) {
  proved require positions.size == pose.size
    and every index in options.locked { rig.has_link(index) }
  proved require within_limits(rig.links, pose) and are_on_links(targets, rig.links.size)
  proved require within_limits(rig.links, wanted)

  var angles = cut_turns(pose, wanted, options.max_turn), most_sweeps = 0
  total = total_squared_gap(targets, rig.links, place(rig.links, rig.parents, rig.mount(), angles))
  if total <= total_squared_gap(targets, rig.links, positions) { return (angles, 0) }

  links = with_locks(rig.links, pose, options.locked)
  for branch in split(links, rig.parents, targets) {
    if branch.members.all(index => angles[index] == wanted[index]) { continue }

    limb = Limb.new(rig, branch, links, pose, positions)
    start = limb.attempt(limb.start)
    cut = limb.attempt(branch.members.map(index => angles[index]))
    if cut.squared_gap <= start.squared_gap { continue }

    (found, sweeps) = detour(limb, start, cut, options)
    most_sweeps = max(most_sweeps, sweeps)
    put_angles(edit angles, branch, links, found.pose)
  }

  (angles, most_sweeps)
}

fn detour(limb: Limb, start: Attempt, cut: Attempt, options: Options) -> (Attempt, Int) {
  proved require limb.allows(start.pose) and limb.allows(cut.pose)

  if Arm.of(limb) is some(arm) {
    return (arm_detour(arm, limb, start, cut, options.max_turn), 0)
  }

  // This search has sweeps of its own. A target that's out of reach often uses up those of the
  // first, and the limb would then freeze.
  solve_limb(limb.within_cap(options.max_turn), options)
}

// Returns the pose within the cap that has the least gap. The shoulder only turns toward the elbow
// that was chosen, so that the arm doesn't drift over to the other. A free arm can always gain that
// way. If a limit keeps this one from gaining, its shoulder may turn either way.
fn arm_detour(arm: Arm, limb: Limb, start: Attempt, cut: Attempt, max_turn: F64) -> Attempt {
  proved require arm.fits(limb.links.size) and limb.allows(start.pose) and limb.allows(cut.pose)

  // With a tolerance, the cap would pass for a limit that makes a pose valid by stopping it.
  onward = limb.turning_toward(arm.shoulder, cut.pose[arm.shoulder])
  found = arm.solve(onward.within_cap(max_turn), start, tolerance: 0.0)
  if found.pose != start.pose { return found }

  arm.solve(limb.within_cap(max_turn), start, tolerance: 0.0)
}
