// Holds an answer to the cap. Mostly that just cuts each joint's turn down. But joints that arrive
// at different times can swing a tip away from its target, or leave an arm with its farther elbow.
// No solve may do either, so then the limb takes a detour.
import ../branch { has_target_beyond, split }
import ../elbows { has_farther_elbow }
import ../limb { Limb }
import ../link { within_limits }
import ../options { Options }
import ../rig { Position, Rig, place }
import ../solver { put_angles, with_locks }
import ../target { Target, are_on_links, total_squared_gap }
import ./cut { cut_joints, is_within_cap }
import ./detour { detour }

// Returns the new pose, and the most sweeps that any detour took. `positions` are those of `pose`,
// and `uncapped` is the answer with no cap.
pub fn cap_limbs(
  rig: Rig,
  pose: [F64],
  positions: [Position],
  targets: [Target],
  options: Options,
  uncapped: [F64],
) -> (List<F64>, Int) {
  proved require positions.size == pose.size
    and every index in options.locked { rig.has_link(index) }
  proved require within_limits(rig.links, pose) and are_on_links(targets, rig.links.size)
  proved require within_limits(rig.links, uncapped) and options.max_turn >= 0.0
  proved require every index in options.locked { identical(uncapped[index], pose[index]) }
  claim within_limits(rig.links, result.0) and is_within_cap(pose, result.0, options.max_turn)
  claim every index in options.locked { identical(result.0[index], pose[index]) }
  claim every index, angle in pose {
    if identical(uncapped[index], angle) and not has_target_beyond(rig.parents, targets, index) {
      identical(result.0[index], angle)
    }
  }

  claim if can_just_cut(rig, pose, positions, targets, options, uncapped) {
    identical(result.0, cut_joints(rig.links, pose, uncapped, options.max_turn))
  }

  var angles = cut_joints(rig.links, pose, uncapped, options.max_turn), most_sweeps = 0
  if can_just_cut(rig, pose, positions, targets, options, uncapped) { return (angles, 0) }

  links = with_locks(rig.links, pose, options.locked)
  for branch in split(links, rig.parents, targets) {
    invariant within_limits(links, angles) and is_within_cap(pose, angles, options.max_turn)

    (cut_pose, uncapped_pose) = (branch.pose_in(angles), branch.pose_in(uncapped))
    if cut_pose == uncapped_pose { continue }

    limb = Limb.new(rig, branch, links, pose, positions)
    (start, cut) = (limb.attempt(limb.start), limb.attempt(cut_pose))
    if cut.squared_gap <= start.squared_gap and not has_farther_elbow(limb, cut.pose) { continue }

    (found, sweeps) = detour(limb, start, cut, uncapped_pose, options)
    most_sweeps = max(most_sweeps, sweeps)
    prove every member, index in branch.members {
      (found.pose[member] - pose[index]).abs() <= options.max_turn
    }

    put_angles(edit angles, branch, links, found.pose)
  }

  (angles, most_sweeps)
}

// Whether cutting the turns down leaves the total no larger, and each arm with its nearer elbow.
// One limb may lose, so long as the others gain as much.
pub fn can_just_cut(
  rig: Rig,
  pose: [F64],
  positions: [Position],
  targets: [Target],
  options: Options,
  uncapped: [F64],
) -> Bool {
  proved require positions.size == pose.size
    and every index in options.locked { rig.has_link(index) }
  proved require within_limits(rig.links, pose) and are_on_links(targets, rig.links.size)
  proved require within_limits(rig.links, uncapped)
  proved require every index in options.locked { identical(uncapped[index], pose[index]) }

  angles = cut_joints(rig.links, pose, uncapped, options.max_turn)
  total = total_squared_gap(targets, rig.links, place(rig.links, rig.parents, rig.mount(), angles))
  if not total <= total_squared_gap(targets, rig.links, positions) { return false }

  links = with_locks(rig.links, pose, options.locked)
  split(links, rig.parents, targets).all(branch => {
    cut_pose = branch.pose_in(angles)
    cut_pose == branch.pose_in(uncapped)
      or not has_farther_elbow(Limb.new(rig, branch, links, pose, positions), cut_pose)
  })
}
