// Chooses the elbows of a limb that was searched. An arm's mirror image, in the line from its
// shoulder to its hand, leaves every tip that has a target where it is. So the search can't tell
// the two apart, and may have ended on either.
import vectors { vec2 }
import ./geometry { Point, angle_between, direction_of, distance, turn_between }
import ./limb { Attempt, Limb }

// How far rounding may move a mirrored arm, as a share of its length.
const rounding = 1e-13

// An angle with many whole turns is less exact. If it's coarser than this, it can't be mirrored.
const coarsest_angle = 1e-6

// The last two joints that can move a hand. The upper arm and the forearm are vectors, which take
// in any links that can't turn.
data Arm { shoulder: Int, elbow: Int, upper_arm: Point, forearm: Point }

// Mirrors each arm whose elbow is then nearer to where `start` has it, if its limits allow.
pub fn with_nearer_elbows(limb: Limb, start: Attempt, take found: Attempt) -> Attempt {
  proved require limb.allows(start.pose) and limb.allows(found.pose)
  claim limb.allows(result.pose)

  var pose = copy found.pose
  for arm in arms(limb, found) {
    (shoulder_angle, elbow_angle) = arm.nearer_angles(limb, start, found) else continue
    pose[arm.shoulder] = shoulder_angle
    pose[arm.elbow] = elbow_angle
  }

  if pose == found.pose { found } else { limb.attempt(pose) }
}

// No arm can move another, since each leads to just one link that has targets.
fn arms(limb: Limb, attempt: Attempt) -> List<Arm> {
  proved require limb.allows(attempt.pose)
  claim every arm in result { limb.has_link(arm.shoulder) and limb.has_link(arm.elbow) }

  // This counts each link's children, and one more if it has any targets.
  var loads = List.filled(limb.links.size, 0), hands = List<Int>()
  for target in limb.targets {
    if loads[target.link] == 0 { hands.push(target.link) }
    loads[target.link] = 1
  }

  // Mirroring an arm would turn its hand.
  for target in limb.targets {
    if target.heading is not none { loads[target.link] = 2 }
  }

  for parent in limb.parents {
    if parent is some(index) { loads[index] += 1 }
  }

  var found = List<Arm>()
  for hand in hands {
    if Arm.ending_at(limb, attempt, hand, loads) is some(arm) { found.push(arm) }
  }

  found
}

// Returns none if a link with more than one load comes before the shoulder does.
fn Arm.ending_at(limb: Limb, attempt: Attempt, hand: Int, loads: [Int]) -> Arm? {
  proved require limb.allows(attempt.pose) and limb.has_link(hand) and loads.size == limb.links.size
  claim if result is some(arm) { limb.has_link(arm.shoulder) and limb.has_link(arm.elbow) }

  var index = hand, has_length = false, bone = vec2(0.0, 0.0), lower: (Int, Point)? = none
  while loads[index] == 1 {
    decreases index

    link = limb.links[index]
    bone += attempt.positions[index].direction * link.length
    has_length = has_length or link.length > 0.0
    if has_length and link.can_turn() {
      if lower is some((elbow, forearm)) {
        return Arm { shoulder: index, elbow, upper_arm: bone, forearm }
      }

      lower = (index, replace(edit bone, vec2(0.0, 0.0)))
    }

    index = try limb.parents[index]
  }

  none
}

// Returns the mirror image's shoulder and elbow angles, if it's allowed and its elbow is nearer.
fn Arm.nearer_angles(self, limb: Limb, start: Attempt, found: Attempt) -> (F64, F64)? {
  proved require limb.allows(start.pose) and limb.allows(found.pose)
  proved require limb.has_link(@shoulder) and limb.has_link(@elbow)
  claim if result is some(angles) {
    limb.links[@shoulder].allows(angles.0) and limb.links[@elbow].allows(angles.1)
  }

  // Points are measured from the shoulder.
  hand = @upper_arm + @forearm
  (shoulder_angle, swing) = turned(limb, found, @shoulder, 2.0 * angle_between(@upper_arm, hand))
  length = @upper_arm.length() + @forearm.length()
  began = start.positions[@elbow].start - found.positions[@shoulder].start
  gain = distance(@upper_arm, began) - distance(@upper_arm.rotate(swing), began)
  if gain <= rounding * length { return none }

  // If a limit stops either joint by more than rounding, then the hand moves.
  (elbow_angle, bend) = turned(limb, found, @elbow, 2.0 * angle_between(@forearm, @upper_arm))
  slip = distance((@upper_arm + @forearm.rotate(bend)).rotate(swing), hand)
  largest_angle = max(shoulder_angle.abs(), elbow_angle.abs())
  margin = (rounding + min(4.0 * F64.epsilon() * largest_angle, coarsest_angle)) * length
  if slip <= margin { (shoulder_angle, elbow_angle) } else { none }
}

// Turns a joint as far as its limits allow. Returns its angle, and the turn it made as a direction.
fn turned(limb: Limb, from: Attempt, joint: Int, turn: F64) -> (F64, Point) {
  proved require limb.allows(from.pose) and limb.has_link(joint)
  claim limb.links[joint].allows(result.0)

  angle = limb.links[joint].closest_angle(from.pose[joint] + turn, near: limb.start[joint])
  (angle, turn_between(direction_of(from.pose[joint]), direction_of(angle)))
}
