// A detour is another pose within the cap, for a limb whose cut would break a rule. This file only
// says which kind of limb tries which moves, and in what order. Those that follow a Course are in
// steer.stet, and the others are in gain.stet.
import ../limb { Attempt, Limb }
import ../options { Options }
import ../two_link { TwoLink }
import ./cut { is_within_cap }
import ./gain { shorten_cut, solve_again, take_least_gap, turn_one_joint }
import ./steer { Course }

// A short limb has no more joints that matter than an arm, or than a leg if it has a heading. So it
// may be a leg, or an arm with a wrist of no length.
type Kind = free_two_link(TwoLink) | limited_two_link(TwoLink) | short | long

// Returns the pose, and the number of sweeps that it took. `uncapped` is the limb's pose with no
// cap, and `cut` is that pose with its joints cut.
pub fn detour(
  limb: Limb,
  start: Attempt,
  cut: Attempt,
  uncapped: [F64],
  options: Options,
) -> (Attempt, Int) {
  proved require identical(start.pose, limb.start) and limb.allows(uncapped)
  proved require limb.allows(cut.pose) and options.max_turn >= 0.0
  claim limb.allows(result.0.pose) and is_within_cap(limb.start, result.0.pose, options.max_turn)

  max_turn = options.max_turn
  matters = limb.joints_that_matter(limb.targets)
  var sweeps = 0

  // The first move that gains and keeps every rule is the plan.
  moved = match Kind.of(limb, matters) {
    // Nothing can trap this limb, so it needs no correction, and the least gap is quicker.
    :free_two_link(arm) => {
      course = Course.new(limb, uncapped, matters, max_turn)
      course.turn_evenly(limb, start) else take_least_gap(arm, limb, start, cut, max_turn)
    }

    :limited_two_link(arm) => {
      course = Course.new(limb, uncapped, matters, max_turn)
      course.turn_evenly(limb, start)
        else course.turn_with_correction(limb, start)
        else take_least_gap(arm, limb, start, cut, max_turn)
    }

    :short => {
      course = Course.new(limb, uncapped, matters, max_turn)
      course.turn_evenly(limb, start)
        else course.turn_with_correction(limb, start)
        else course.sweep_toward_elbow(limb, start)
        else shorten_cut(limb, start, cut, max_turn)
        else solve_again(limb, start, options, edit sweeps)
    }

    :long =>
      shorten_cut(limb, start, cut, max_turn) else solve_again(limb, start, options, edit sweeps)
  }

  // Any limb turns just one joint if its plan gains next to nothing, or if it has none.
  planned = moved else start
  (turn_one_joint(limb, start, planned, max_turn) else planned, sweeps)
}

// `matters` says of each joint whether turning it could change a gap.
fn Kind.of(limb: Limb, matters: [Bool]) -> Kind {
  proved require matters.size == limb.links.size
  claim if result is :free_two_link(arm) | :limited_two_link(arm) { arm.fits(limb.links.size) }

  if TwoLink.of(limb) is some(arm) {
    return if has_limits(limb) { :limited_two_link(arm) } else { :free_two_link(arm) }
  }

  most_joints = if limb.has_heading() { 3 } else { 2 }
  if limb.turning_joints().count(joint => matters[joint]) <= most_joints { :short } else { :long }
}

// Whether any joint that can turn has a limit.
fn has_limits(limb: Limb) -> Bool {
  limb.links.any(link => {
    link.can_turn() and (link.min_angle.is_finite() or link.max_angle.is_finite())
  })
}
