// Poses a flat chain or tree of rigid links so that its tips reach targets.
//
//     arm = Rig.chain([Link { length: 3.0 }, Link { length: 2.0, min_angle: 0.0, max_angle: 2.5 }])
//     solution = reach.solve(arm, [0.0, 0.0], [Target { link: 1, at: vec2(3.0, 2.0) }])

pub module

must only panic explicitly

import ./src/branch { has_target_beyond }
import ./src/cap/cut { is_cut, is_within_cap, keeps_cap }
import ./src/cap/limbs { can_just_cut, cap_limbs }
import ./src/geometry
import ./src/link { within_limits }
import ./src/options
import ./src/problem
import ./src/rig
import ./src/solution { lists_limits, report }
import ./src/solver { keeps_limb_rules, solve_limbs }
import ./src/target { sum_of_squared_gaps, total_squared_gap, true_gap, true_parts }

pub type Gap = solution.Gap
pub type Link = link.Link
pub type Options = options.Options
pub type Point = geometry.Point
pub type Position = rig.Position
pub type Problem = problem.Problem
pub type Rig = rig.Rig
pub type Solution = solution.Solution
pub type Target = target.Target

// Starts from the current pose, and brings the tips as near to their targets as it can. A target
// that's out of reach isn't a failure: the solution has the gap that's left.
pub fn solve(rig: Rig, pose: [F64], targets: [Target], options: Options = Options {}) -> Solution
    fails Problem {
  claim terminates
  claim never panics except [geometry.not_finite]
  claim succeeds == is_valid_input(rig, pose, targets, options)

  // Every angle is within its limits, and locked joints come back exactly as given.
  claim if succeeds {
    result.angles.size == rig.links.size and every index, angle in result.angles {
      angle.is_finite() and rig.links[index].min_angle <= angle <= rig.links[index].max_angle
    }
  }

  claim if succeeds {
    every index in options.locked { identical(result.angles[index], pose[index]) }
  }

  // So does a joint that has no target beyond it.
  claim if succeeds {
    every index, angle in pose {
      has_target_beyond(rig.parents, targets, index) or identical(result.angles[index], angle)
    }
  }

  // No joint turns by more than the cap.
  claim if succeeds {
    every index, angle in pose { (result.angles[index] - angle).abs() <= options.max_turn }
  }

  // The report is true of the angles, and a target is called reached only within tolerance.
  claim if succeeds {
    identical(result.positions, rig.positions(result.angles))
      and rig.lays_out(result.angles, result.positions)
      and result.has_true_gaps(targets, rig.links, options.tolerance)
      and identical(
        result.total_squared_gap,
        sum_of_squared_gaps(targets, rig.links, result.positions),
      )
      and lists_limits(result.at_limit, rig, result.angles, options.locked)
  }

  // The whole solution is called reached just if every gap is within tolerance.
  claim if succeeds {
    result.is_reached() == every target in targets {
      true_gap(target, rig.links, result.positions) <= options.tolerance
    }
  }

  // A good distance never makes up for a bad heading, or the other way round.
  claim if succeeds {
    every index, target in targets {
      (distance, _, miss) =
        true_parts(target, rig.links[target.link], result.positions[target.link])
      if result.gaps[index].is_reached {
        distance <= options.tolerance and miss <= options.tolerance
      }
    }
  }

  // Each two-link limb takes the nearer elbow, each leg the nearer knee, and a limb that's within
  // tolerance doesn't move. Those angles are returned if they're within the cap, unless their total
  // squared gap is larger, and then nothing moves.
  claim if succeeds {
    start = rig.positions(pose)
    found = solve_limbs(rig, pose, start, targets, options).0
    is_no_worse = sum_of_squared_gaps(targets, rig.links, rig.positions(found))
      <= sum_of_squared_gaps(targets, rig.links, start)
    keeps_limb_rules(rig, pose, start, targets, options, found)
      and if not is_no_worse {
        identical(result.angles, pose)
      } else if options.max_turn == F64.infinity() or is_within_cap(pose, found, options.max_turn) {
        identical(result.angles, found)
      }
  }

  // Each of those turns is cut down to the cap, unless that would break a rule.
  claim if succeeds {
    start = rig.positions(pose)
    found = solve_limbs(rig, pose, start, targets, options).0
    is_no_worse = sum_of_squared_gaps(targets, rig.links, rig.positions(found))
      <= sum_of_squared_gaps(targets, rig.links, start)
    if is_no_worse and can_just_cut(rig, pose, start, targets, options, found) {
      every index, angle in result.angles {
        is_cut(pose[index], found[index], options.max_turn, angle)
      }
    }
  }

  // The total squared gap never grows, and is never a NaN.
  claim if succeeds {
    result.total_squared_gap
      <= sum_of_squared_gaps(targets, rig.links, rig.positions(pose))
      < F64.infinity()
  }

  check_input(rig, pose, targets, options)

  before = rig.positions(pose)
  total_before = total_squared_gap(targets, rig.links, before)
  if not total_before.is_finite() { geometry.not_finite() }

  (angles, sweeps) = solve_limbs(rig, pose, before, targets, options)
  solved = report(rig, angles, targets, options, sweeps)
  if solved.total_squared_gap <= total_before {
    if options.max_turn == F64.infinity() or keeps_cap(pose, solved.angles, options.max_turn) {
      return solved
    }

    (held, detour_sweeps) = cap_limbs(rig, pose, before, targets, options, solved.angles)
    capped = report(rig, held, targets, options, max(sweeps, detour_sweeps))
    if capped.total_squared_gap <= total_before { return capped }
  }

  // No limb's total grew, but this one is added up in another order. So rounding can make it
  // larger, if there was next to nothing to gain.
  report(rig, pose, targets, options, sweeps)
}

fn check_input(rig: Rig, pose: [F64], targets: [Target], options: Options) fails Problem {
  claim succeeds == is_valid_input(rig, pose, targets, options)

  // Bringing a pose inside its limits could widen a gap or move a locked joint.
  rig.check_pose(pose)

  for index, target in targets {
    if not rig.has_link(target.link) { fail :no_such_link(target.link) }
    if target.has_point and not geometry.is_in_range(target.at) { fail :bad_target(index) }
    if target.lever is some(lever) and not 0.0 < lever <= geometry.max_distance {
      fail :bad_lever(index)
    }

    if target.heading is some(heading) {
      if not heading.is_finite() { fail :bad_heading(index) }
      if target.lever is none and rig.links[target.link].length == 0.0 { fail :no_lever(index) }
    } else if not target.has_point {
      fail :bad_heading(index)
    }
  }

  for link in options.locked {
    if not rig.has_link(link) { fail :no_such_link(link) }
  }

  if not options.tolerance >= 0.0 { fail :bad_tolerance }
  if not options.max_turn >= 0.0 { fail :bad_max_turn }
}

pub spec fn is_valid_input(rig: Rig, pose: [F64], targets: [Target], options: Options) -> Bool {
  within_limits(rig.links, pose)
    and (every target in targets { is_valid_target(rig, target) })
    and (every link in options.locked { 0 <= link < rig.links.size })
    and options.tolerance >= 0.0
    and options.max_turn >= 0.0
}

pub spec fn is_valid_target(rig: Rig, target: Target) -> Bool {
  link = rig.links.get(target.link) else return false
  (target.has_point or target.heading is not none)
    and (if target.has_point { target.at.x.abs() <= 1e100 and target.at.y.abs() <= 1e100 })
    and (if target.lever is some(lever) { 0.0 < lever <= 1e100 })
    and if target.heading is some(heading) {
      heading.is_finite() and (target.lever is not none or link.length > 0.0)
    }
}
