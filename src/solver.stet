// Solves each limb of a rig, and puts their angles together.
import ./branch { split }
import ./iterative
import ./limb { Attempt, Limb }
import ./link { Link, within_limits }
import ./options { Options }
import ./rig { Position, Rig }
import ./target { Target, are_on_links }
import ./two_link { Arm }

// Returns the new pose, and the most sweeps that any limb took. `positions` are those of `pose`.
pub fn solve_limbs(
  rig: Rig,
  pose: [F64],
  positions: [Position],
  targets: [Target],
  options: Options,
) -> (List<F64>, Int) {
  proved require positions.size == pose.size
    and every index in options.locked { rig.has_link(index) }
  proved require within_limits(rig.links, pose) and are_on_links(targets, rig.links.size)
  claim within_limits(rig.links, result.0)
  claim every index in options.locked { identical(result.0[index], pose[index]) }

  links = with_locks(rig.links, pose, options.locked)
  var angles = copy pose, most_sweeps = 0
  for branch in split(links, rig.parents, targets) {
    limb = Limb.new(rig, branch, links, pose, positions)
    (best, sweeps) = solve_limb(limb, options)
    most_sweeps = max(most_sweeps, sweeps)
    for member, index in branch.members {
      // Limits alone would let a locked -0.0 come back as 0.0.
      if links[index].can_turn() { angles[index] = best.pose[member] }
    }
  }

  (angles, most_sweeps)
}

fn solve_limb(limb: Limb, options: Options) -> (Attempt, Int) {
  claim limb.allows(result.0.pose)

  // A limb whose targets are all within tolerance doesn't move.
  claim if limb.is_solved_by(limb.attempt(limb.start), options.tolerance) {
    identical(result.0.pose, limb.start)
  }

  start = limb.attempt(limb.start)
  if limb.is_solved_by(start, options.tolerance) { return (start, 0) }
  if Arm.of(limb) is some(arm) { return (arm.solve(limb, start, options.tolerance), 0) }

  iterative.solve(limb, start, options)
}

fn with_locks(links: [Link], pose: [F64], locked: [Int]) -> List<Link> {
  proved require pose.size == links.size and every index in locked { 0 <= index < links.size }
  claim result.size == links.size
  claim every index, link in links {
    identical(result[index], if locked.has(index) { link.locked_at(pose[index]) } else { link })
  }

  var held = copy links
  for index in locked { held[index] = links[index].locked_at(pose[index]) }

  held
}
