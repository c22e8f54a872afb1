// The moves of a detour that steer a leg or a two-link arm toward the pose that it takes with no
// cap. The least gap within the cap is a poor guide for these. It can lie toward the other elbow,
// or toward a limit that then traps the limb. Each move returns a pose that gains and keeps every
// rule, or none. detour.stet says which limb tries which.
import ../elbows { has_farther_elbow, with_nearer_elbows }
import ../limb { Attempt, Limb }
import ../sweep { sweep }
import ./bounds { gains_within_cap, is_in_bounds, turning_toward, within_cap }
import ./cut { cut_turn }

// A limb's first joint can always turn, so in a leg or an arm it's the shoulder.
const shoulder = 0

// The smallest correction that's tried is the whole one, halved this many times.
const correction_halvings = 8

// A shoulder that's held back stays this share short of a tie, which rounding could decide.
const tie_margin = 1e-6

// The way that a limb would go by turning all its joints evenly.
pub type Course {
  // The pose with no cap, except that a joint that can't change a gap stays still.
  uncapped: Attempt,
  // The joint that has farthest to go.
  lead: Int,
  // The first of the fewest equal steps that would get there.
  even: Attempt,
  pub readonly max_turn: F64,
}

pub spec fn Course.fits(self, limb: Limb) -> Bool {
  limb.allows(@uncapped.pose) and limb.has_link(@lead) and limb.allows(@even.pose)
}

// `matters` says of each joint whether turning it could change a gap.
pub fn Course.new(limb: Limb, uncapped: [F64], matters: [Bool], max_turn: F64) -> Course {
  proved require limb.allows(uncapped) and matters.size == uncapped.size
  claim result.fits(limb) and identical(result.max_turn, max_turn)

  // The search may have nudged a wrist of no length anywhere, and then it would set the pace.
  pose = List.filled_by(uncapped.size, joint => {
    if matters[joint] { uncapped[joint] } else { limb.start[joint] }
  })

  lead = farthest(limb.start, pose)
  even = even_step(limb, pose, lead, max_turn)
  Course { uncapped: limb.attempt(pose), lead, even, max_turn }
}

pub fn Course.turn_evenly(self, limb: Limb, start: Attempt) -> Attempt? {
  proved require @fits(limb) and identical(start.pose, limb.start)
  claim is_in_bounds(limb, start, result, @max_turn)

  if is_valid_step(limb, start, @even, @max_turn) { @even } else { none }
}

// The joint that has farthest to go keeps its pace, and the others make up for it. They do as
// little as they can, since a gap that's closed early may be needed to get over a rise later.
pub fn Course.turn_with_correction(self, limb: Limb, start: Attempt) -> Attempt? {
  proved require @fits(limb) and identical(start.pose, limb.start)
  claim is_in_bounds(limb, start, result, @max_turn)

  var paced = within_cap(limb, @max_turn)
  paced.lock(@lead, @even.pose[@lead])
  corrected = swept(paced, @even.pose)
  for halvings in reverse 0..=correction_halvings {
    blended = limb.blend(@even.pose, corrected, 1.0.ldexp(-halvings))
    found = with_shoulder_held_back(limb, start, blended)
    if not is_valid_step(limb, start, found, @max_turn) { continue }

    // From there it has to have less far to go, and the same elbow to make for.
    if farthest(found.pose, @uncapped.pose) != @lead { continue }
    if with_nearer_elbows(limb, found, copy @uncapped).pose == @uncapped.pose { return found }
  }

  none
}

// Gains what one sweep can while the shoulder only turns toward the elbow that it has with no cap,
// so that it doesn't drift over to the other. take_least_gap does that exactly for a two-link limb.
pub fn Course.sweep_toward_elbow(self, limb: Limb, start: Attempt) -> Attempt? {
  proved require @fits(limb) and identical(start.pose, limb.start)
  claim is_in_bounds(limb, start, result, @max_turn)

  bounded = within_cap(turning_toward(limb, shoulder, @uncapped.pose[shoulder]), @max_turn)
  found = with_shoulder_held_back(limb, start, limb.attempt(swept(bounded, @even.pose)))
  if is_valid_step(limb, start, found, @max_turn) { found } else { none }
}

// Returns the joint that has farthest to go.
fn farthest(from: [F64], to: [F64]) -> Int {
  proved require from.size == to.size > 0
  claim 0 <= result < from.size

  List.filled_by(from.size, joint => (to[joint] - from[joint]).abs()).find_max_by(turn => turn)
    else never
}

// Returns the first of the fewest equal steps that would take the limb to a pose.
fn even_step(limb: Limb, pose: [F64], lead: Int, max_turn: F64) -> Attempt {
  proved require limb.allows(pose) and limb.has_link(lead)
  claim limb.allows(result.pose)

  steps = ((pose[lead] - limb.start[lead]).abs() / max_turn).ceil()
  limb.attempt(List.filled_by(pose.size, joint => {
    (from, to) = (limb.start[joint], pose[joint])
    cut_turn(from, to, min((to - from).abs() / steps, max_turn))
  }))
}

// Makes one sweep, from the allowed pose that's nearest to this one.
fn swept(bounded: Limb, pose: [F64]) -> List<F64> {
  proved require pose.size == bounded.links.size
  claim bounded.allows(result)

  from = List.filled_by(pose.size, joint => bounded.links[joint].clamp(pose[joint]))
  sweep(bounded, bounded.attempt(from), damping: 0.0)
}

// If the shoulder has swung so far that the other elbow is nearer, this holds it back to where the
// two are equally near. They're as far apart as before, and where it began is then halfway between.
fn with_shoulder_held_back(limb: Limb, start: Attempt, take found: Attempt) -> Attempt {
  proved require identical(start.pose, limb.start) and limb.allows(found.pose)
  claim limb.allows(result.pose)

  if not has_farther_elbow(limb, found.pose) { return found }

  swing = found.pose[shoulder] - with_nearer_elbows(limb, start, found).pose[shoulder]
  limb.with_exact_angle(found, shoulder, start.pose[shoulder] + swing / 2.0 * (1.0 - tie_margin))
}

fn is_valid_step(limb: Limb, start: Attempt, found: Attempt, max_turn: F64) -> Bool {
  proved require limb.allows(start.pose) and limb.allows(found.pose)

  gains_within_cap(start, found, max_turn) and not has_farther_elbow(limb, found.pose)
}
