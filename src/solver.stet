// Solves each limb of a rig, and puts their angles together.
import ./branch { Branch, are_separate, has_target_beyond, split }
import ./head { turn_neck }
import ./iterative
import ./leg { Leg }
import ./limb { Attempt, Limb }
import ./link { Link, within_limits }
import ./options { Options }
import ./rig { Position, Rig }
import ./target { Target, are_on_links }
import ./two_link { TwoLink }

// Returns the new pose, and the most sweeps that any limb took. `positions` are those of `pose`.
pub fn solve_limbs(
  rig: Rig,
  pose: [F64],
  positions: [Position],
  targets: [Target],
  options: Options,
) -> (List<F64>, Int) {
  proved require positions.size == pose.size
    and every index in options.locked { rig.has_link(index) }
  proved require within_limits(rig.links, pose) and are_on_links(targets, rig.links.size)
  claim within_limits(rig.links, result.0)
  claim every index in options.locked { identical(result.0[index], pose[index]) }
  claim every index, angle in pose {
    has_target_beyond(rig.parents, targets, index) or identical(result.0[index], angle)
  }

  claim keeps_limb_rules(rig, pose, positions, targets, options, result.0)

  links = with_locks(rig.links, pose, options.locked)
  var angles = copy pose, most_sweeps = 0
  branches = split(links, rig.parents, targets)
  spec var poses = List<List<F64>>()
  for done, branch in branches {
    invariant poses.size == done
    invariant every at in 0..done { branches[at].has_pose(angles, poses[at]) }
    invariant every at in 0..done {
      is_proper_pose(
        Limb.new(rig, branches[at], links, pose, positions),
        options.tolerance,
        poses[at],
      )
    }

    limb = Limb.new(rig, branch, links, pose, positions)
    (best, sweeps) = solve_limb(limb, options)
    most_sweeps = max(most_sweeps, sweeps)
    put_angles(edit angles, branch, links, best.pose)
    spec poses = poses + [best.pose]
  }

  (angles, most_sweeps)
}

// Whether `angles` give each limb of the rig a proper pose.
pub spec fn keeps_limb_rules(
  rig: Rig,
  pose: [F64],
  positions: [Position],
  targets: [Target],
  options: Options,
  angles: [F64],
) -> Bool {
  require within_limits(rig.links, pose) and positions.size == pose.size
  require are_on_links(targets, rig.links.size)
  require every index in options.locked { rig.has_link(index) }

  links = with_locks(rig.links, pose, options.locked)
  every branch in split(links, rig.parents, targets) {
    limb = Limb.new(rig, branch, links, pose, positions)
    any limb_pose: List<F64> {
      branch.has_pose(angles, limb_pose) and is_proper_pose(limb, options.tolerance, limb_pose)
    }
  }
}

// A limb whose targets are all within tolerance doesn't move. Any other that has two joints, one
// hand and no heading takes the nearer elbow, and a leg takes the nearer knee.
spec fn is_proper_pose(limb: Limb, tolerance: F64, pose: [F64]) -> Bool {
  start = limb.attempt(limb.start)
  if limb.is_solved_by(start, tolerance) { return identical(pose, limb.start) }

  if TwoLink.of(limb) is some(arm) {
    return arm.has_nearer_elbow(limb, start, tolerance - arm.spread, pose)
  }

  leg = Leg.of(limb, start) else return true
  leg.has_nearer_knee(limb, start, pose)
}

pub fn solve_limb(limb: Limb, options: Options) -> (Attempt, Int) {
  claim limb.allows(result.0.pose)
  claim is_proper_pose(limb, options.tolerance, result.0.pose)

  start = limb.attempt(limb.start)
  if limb.is_solved_by(start, options.tolerance) { return (start, 0) }
  if TwoLink.of(limb) is some(arm) {
    return (arm.solve(limb, start, options.tolerance - arm.spread), 0)
  }

  if Leg.of(limb, start) is some(leg) { return leg.solve(limb, start, options) }
  if turn_neck(limb, start, options.tolerance) is some(turned) { return (turned, 0) }

  iterative.solve(limb, start, options)
}

// Copies a limb's pose into the whole rig's.
pub fn put_angles(edit angles: List<F64>, branch: Branch, links: [Link], pose: [F64]) {
  proved require branch.fits(links.size) and are_separate([branch])
  proved require within_limits(links, angles)
  proved require within_limits(branch.members.map(index => links[index]), pose)
  claim within_limits(links, angles) and branch.has_pose(angles, pose)
  claim every index, link in links {
    identical(angles[index], (old angles)[index]) or (link.can_turn() and branch.members.has(index))
  }

  claim every member, index in branch.members {
    if links[index].can_turn() { identical(angles[index], pose[member]) }
  }

  for member, index in branch.members {
    // Limits alone would let a locked -0.0 come back as 0.0.
    if links[index].can_turn() { angles[index] = pose[member] }
  }
}

pub fn with_locks(links: [Link], pose: [F64], locked: [Int]) -> List<Link> {
  proved require pose.size == links.size and every index in locked { 0 <= index < links.size }
  claim result.size == links.size
  claim every index, link in links {
    identical(result[index], if locked.has(index) { link.locked_at(pose[index]) } else { link })
  }

  var held = copy links
  for index in locked { held[index] = links[index].locked_at(pose[index]) }

  held
}
