// The moves of a detour that don't steer, but gain what they can within the cap. Each returns a
// pose that gains and keeps every rule, or none. detour.stet says which limb tries which.
import ../elbows { with_nearer_elbows }
import ../limb { Attempt, Limb }
import ../options { Options }
import ../solver { solve_limb }
import ../sweep { single_turns }
import ../two_link { TwoLink }
import ./bounds { gains_within_cap, is_in_bounds, turning_toward, within_cap }
import ./cut { cut_joints }

// After this many halvings, what's left of a move is only its rounding.
const most_halvings = 52

// A detour has stalled if it gains under this share of what one joint could by itself. It's small,
// since a detour that gains little is often setting up a better one.
const stalled_share = 1e-8

// Returns the pose within the cap that has the least gap. The shoulder only turns toward the elbow
// that was chosen, so that the arm doesn't drift over to the other. A free arm can always gain that
// way. If a limit keeps this one from gaining, its shoulder may turn either way.
pub fn take_least_gap(
  arm: TwoLink,
  limb: Limb,
  start: Attempt,
  cut: Attempt,
  max_turn: F64,
) -> Attempt? {
  proved require arm.fits(limb.links.size) and limb.allows(cut.pose)
  proved require identical(start.pose, limb.start)
  claim is_in_bounds(limb, start, result, max_turn)

  for bounded in [turning_toward(limb, arm.shoulder, cut.pose[arm.shoulder]), limb] {
    // With a tolerance, the cap would pass for a limit that makes a pose valid by stopping it.
    found = arm.solve(within_cap(bounded, max_turn), start, tolerance: 0.0)
    if gains_within_cap(start, found, max_turn) { return found }
  }

  none
}

// If the cut gains, then only an elbow rules it out, and a shorter move may do.
pub fn shorten_cut(limb: Limb, start: Attempt, cut: Attempt, max_turn: F64) -> Attempt? {
  proved require limb.allows(start.pose) and limb.allows(cut.pose)
  claim is_in_bounds(limb, start, result, max_turn)

  if cut.squared_gap < start.squared_gap { advance(limb, start, cut, max_turn) } else { none }
}

// Solves the limb within the cap, and sets `sweeps` to the number that this took. They're its own,
// since a target that's out of reach often uses up those of the first search, and the limb would
// then freeze.
pub fn solve_again(limb: Limb, start: Attempt, options: Options, edit sweeps: Int) -> Attempt? {
  proved require limb.allows(start.pose)
  claim is_in_bounds(limb, start, result, options.max_turn)

  (solved, taken) = solve_limb(within_cap(limb, options.max_turn), options)
  sweeps = taken
  advance(limb, start, solved, options.max_turn)
}

// A move toward a better pose may be uphill at first, and too long for the elbows in full. But a
// joint that could gain by itself gains from the start. Returns none unless `planned` has stalled,
// and one joint does better.
pub fn turn_one_joint(limb: Limb, start: Attempt, planned: Attempt, max_turn: F64) -> Attempt? {
  proved require identical(start.pose, limb.start)
  claim is_in_bounds(limb, start, result, max_turn)

  rounding = limb.total_rounding(start)
  var best: Attempt? = none
  for turn in single_turns(within_cap(limb, max_turn), start).sorted_by(each => -each.gain) {
    to_beat = best?.squared_gap else planned.squared_gap
    if turn.gain <= rounding or start.squared_gap - to_beat >= stalled_share * turn.gain { break }

    turned = limb.with_exact_angle(start, turn.joint, turn.angle)
    found = halve(limb, start, turned.pose, start.pose, max_turn) else continue
    if found.squared_gap < to_beat { best = found }
  }

  best
}

// Moves toward a better pose, but only so far that each arm can have its nearer elbow within the
// cap. A short enough move leaves an elbow nearer on the side that it's on.
fn advance(limb: Limb, start: Attempt, better: Attempt, max_turn: F64) -> Attempt? {
  proved require limb.allows(start.pose) and limb.allows(better.pose)
  claim is_in_bounds(limb, start, result, max_turn)

  // An arm would hold the limb back in solve after solve, so it makes for its other elbow at full
  // speed, if it can.
  mirrored = with_nearer_elbows(limb, start, better).pose
  longest = cut_joints(limb.links, start.pose, mirrored, max_turn)
  shortest = List.filled_by(longest.size, joint => {
    if mirrored[joint] == better.pose[joint] { start.pose[joint] } else { longest[joint] }
  })

  halve(limb, start, longest, shortest, max_turn)
    else halve(limb, start, better.pose, start.pose, max_turn)
}

// Tries moves from the longest to the shortest, and returns the first that keeps every rule.
fn halve(limb: Limb, start: Attempt, longest: [F64], shortest: [F64], max_turn: F64) -> Attempt? {
  proved require limb.allows(start.pose) and longest.size == shortest.size == limb.links.size
  claim is_in_bounds(limb, start, result, max_turn)

  // A gain that's only rounding could lift a joint just off a limit that it's pressed against.
  to_beat = start.squared_gap - limb.total_rounding(start)
  for halvings in 0..=most_halvings {
    moved = limb.blend(longest, shortest, 1.0 - 1.0.ldexp(-halvings))
    found = with_nearer_elbows(limb, start, moved)
    if found.squared_gap < to_beat and gains_within_cap(start, found, max_turn) { return found }
  }

  none
}
