// Steers a capped leg or two-link arm toward its goal, which is the pose that it takes with no cap.
// The least gap within the cap is a poor guide for these. It can lie toward the other elbow, or
// toward a limit that then traps the limb.
import ../elbows { has_farther_elbow, with_nearer_elbows }
import ../limb { Attempt, Limb }
import ../sweep { sweep }
import ../two_link { TwoLink }
import ./bounds { gains_within_cap, turning_toward, within_cap }
import ./cut { cut_turn, is_within_cap }

// A limb's first joint can always turn, so in a leg or an arm it's the shoulder.
const shoulder = 0

// The smallest correction that's tried is the whole one, halved this many times.
const correction_halvings = 8

// A shoulder that's held back stays this share short of a tie, which rounding could decide.
const tie_margin = 1e-6

// Returns a pose that gains and keeps every rule, or none if it finds none, or if the limb has more
// joints than an arm or a leg. A wrist that can't move the hand doesn't count, and stays still.
pub fn steer(limb: Limb, start: Attempt, wanted: [F64], max_turn: F64) -> Attempt? {
  proved require identical(start.pose, limb.start) and limb.allows(wanted)
  claim if result is some(found) {
    limb.allows(found.pose) and is_within_cap(start.pose, found.pose, max_turn)
  }

  matters = limb.joints_that_matter(limb.targets)
  most_joints = if limb.has_heading() { 3 } else { 2 }
  if limb.turning_joints().count(joint => matters[joint]) > most_joints { return none }

  // The search may have nudged such a wrist anywhere, and then it would set the pace.
  goal = limb.attempt(List.filled_by(wanted.size, joint => {
    if matters[joint] { wanted[joint] } else { start.pose[joint] }
  }))

  lead = farthest(start.pose, goal.pose)
  even = even_step(limb, goal.pose, lead, max_turn)
  if is_valid_step(limb, start, even, max_turn) { return even }

  // Nothing can trap a two-link limb that has no limits, and its own detour is quicker.
  is_two_link = TwoLink.of(limb) is not none
  if is_two_link and not has_limits(limb) { return none }

  // The joint that has farthest to go keeps its pace, and the others make up for it. They do as
  // little as they can, since a gap that's closed early may be needed to get over a rise later.
  var paced = within_cap(limb, max_turn)
  paced.lock(lead, even.pose[lead])
  corrected = swept(paced, even.pose)
  for halvings in reverse 0..=correction_halvings {
    found =
      with_shoulder_held_back(limb, start, limb.blend(even.pose, corrected, 1.0.ldexp(-halvings)))
    if not is_valid_step(limb, start, found, max_turn) { continue }

    // From there it has to have less far to go, and the same elbow to make for.
    is_nearer = farthest(found.pose, goal.pose) == lead
    if is_nearer and with_nearer_elbows(limb, found, copy goal).pose == goal.pose { return found }
  }

  // Last, it gains what it can while its shoulder only turns toward the goal, so that it doesn't
  // drift over to the other elbow. A two-link limb's own detour does that exactly.
  if is_two_link { return none }

  part = within_cap(turning_toward(limb, shoulder, goal.pose[shoulder]), max_turn)
  found = with_shoulder_held_back(limb, start, limb.attempt(swept(part, even.pose)))
  if is_valid_step(limb, start, found, max_turn) { found } else { none }
}

// Whether any joint that can turn has a limit.
fn has_limits(limb: Limb) -> Bool {
  limb.links.any(link => {
    link.can_turn() and (link.min_angle.is_finite() or link.max_angle.is_finite())
  })
}

// Returns the joint that has farthest to go.
fn farthest(from: [F64], to: [F64]) -> Int {
  proved require from.size == to.size > 0
  claim 0 <= result < from.size

  List.filled_by(from.size, joint => (to[joint] - from[joint]).abs()).find_max_by(turn => turn)
    else never
}

// Returns the first of the fewest equal steps that would take the limb to its goal.
fn even_step(limb: Limb, goal: [F64], lead: Int, max_turn: F64) -> Attempt {
  proved require limb.allows(goal) and limb.has_link(lead)
  claim limb.allows(result.pose)

  steps = ((goal[lead] - limb.start[lead]).abs() / max_turn).ceil()
  limb.attempt(List.filled_by(goal.size, joint => {
    (from, to) = (limb.start[joint], goal[joint])
    cut_turn(from, to, min((to - from).abs() / steps, max_turn))
  }))
}

// Makes one sweep, from the allowed pose that's nearest to this one.
fn swept(part: Limb, pose: [F64]) -> List<F64> {
  proved require pose.size == part.links.size
  claim part.allows(result)

  from = List.filled_by(pose.size, joint => part.links[joint].clamp(pose[joint]))
  sweep(part, part.attempt(from), damping: 0.0)
}

// If the shoulder has swung so far that the other elbow is nearer, this holds it back to where the
// two are equally near. They're as far apart as before, and where it began is then halfway between.
fn with_shoulder_held_back(limb: Limb, start: Attempt, take found: Attempt) -> Attempt {
  proved require identical(start.pose, limb.start) and limb.allows(found.pose)
  claim limb.allows(result.pose)

  if not has_farther_elbow(limb, found.pose) { return found }

  swing = found.pose[shoulder] - with_nearer_elbows(limb, start, found).pose[shoulder]
  limb.with_exact_angle(found, shoulder, start.pose[shoulder] + swing / 2.0 * (1.0 - tie_margin))
}

fn is_valid_step(limb: Limb, start: Attempt, found: Attempt, max_turn: F64) -> Bool {
  proved require limb.allows(start.pose) and limb.allows(found.pose)

  gains_within_cap(start, found, max_turn) and not has_farther_elbow(limb, found.pose)
}
