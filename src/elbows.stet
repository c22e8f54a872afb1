// Chooses the elbows of a limb that was searched. An arm's mirror image, in the line from its
// shoulder to its hand, leaves every tip that has a target where it is. So the search can't tell
// the two apart, and may have ended on either. If the hand has a heading, the arm ends at its
// wrist, which turns to keep the hand pointing the same way.
import vectors { vec2 }
import ./geometry {
  Point, angle_between, angle_of, direction_of, distance, turn_between, turn_rounding,
}
import ./limb { Attempt, Limb }
import ./two_link

// How far rounding may move a mirrored arm, as a share of its length.
const rounding = 1e-13

// The last two joints that can move a hand. The upper arm and the forearm are vectors, which take
// in any links that can't turn.
data Arm { shoulder: Int, elbow: Int, upper_arm: Point, forearm: Point, wrist: Int? = none }

spec fn Arm.fits(self, limb: Limb) -> Bool {
  limb.has_link(@shoulder)
    and limb.has_link(@elbow)
    and if @wrist is some(wrist) { limb.has_link(wrist) }
}

// Mirrors each arm whose elbow is then nearer to where `start` has it, if its limits allow.
pub fn with_nearer_elbows(limb: Limb, start: Attempt, take found: Attempt) -> Attempt {
  proved require limb.allows(start.pose) and limb.allows(found.pose)
  claim limb.allows(result.pose)

  var pose = copy found.pose
  for arm in arms(limb, found) { arm.mirror_if_nearer(limb, start, found, edit pose) }

  if pose == found.pose { found } else { limb.attempt(pose) }
}

// A two-link limb's elbow is judged by where it's going, and not by its mirror image.
pub fn has_farther_elbow(limb: Limb, pose: [F64]) -> Bool {
  proved require limb.allows(pose)

  two_link.TwoLink.of(limb) is none
    and with_nearer_elbows(limb, limb.attempt(limb.start), limb.attempt(pose)).pose != pose
}

// No arm can move another, since each leads to just one link that has targets.
fn arms(limb: Limb, attempt: Attempt) -> List<Arm> {
  proved require limb.allows(attempt.pose)
  claim every arm in result { arm.fits(limb) }

  // This counts each link's children, and one more if it has any targets.
  var loads = List.filled(limb.links.size, 0), hands = List<Int>(), with_heading = Set<Int>()
  for target in limb.targets {
    if target.has_point and loads[target.link] == 0 {
      hands.push(target.link)
      loads[target.link] = 1
    }
  }

  for target in limb.targets {
    if target.heading is not none {
      _ = with_heading.add(target.link)
      loads[target.link] = 1
    }
  }

  for parent in limb.parents {
    if parent is some(index) { loads[index] += 1 }
  }

  var found = List<Arm>()
  for hand in hands {
    arm = if with_heading.has(hand) {
      Arm.with_wrist(limb, attempt, hand, loads)
    } else {
      Arm.ending_at(limb, attempt, hand, loads)
    }

    found.push(arm else continue)
  }

  found
}

// The wrist is the last joint that can turn, and its arm is the one that a tip there would have.
fn Arm.with_wrist(limb: Limb, attempt: Attempt, hand: Int, loads: [Int]) -> Arm? {
  proved require limb.allows(attempt.pose) and limb.has_link(hand) and loads.size == limb.links.size
  claim if result is some(arm) { arm.fits(limb) }

  var index = hand
  while loads[index] == 1 {
    decreases index

    parent = try limb.parents[index]
    if limb.links[index].can_turn() {
      return Arm { ..try Arm.ending_at(limb, attempt, parent, loads), wrist: index }
    }

    index = parent
  }

  none
}

// Returns none if a link with more than one load comes before the shoulder does.
fn Arm.ending_at(limb: Limb, attempt: Attempt, hand: Int, loads: [Int]) -> Arm? {
  proved require limb.allows(attempt.pose) and limb.has_link(hand) and loads.size == limb.links.size
  claim if result is some(arm) { arm.fits(limb) }

  var index = hand, has_length = false, bone = vec2(0.0, 0.0), lower: (Int, Point)? = none
  while loads[index] == 1 {
    decreases index

    link = limb.links[index]
    bone += attempt.positions[index].direction * link.length
    has_length = has_length or link.length > 0.0
    if has_length and link.can_turn() {
      if lower is some((elbow, forearm)) {
        return Arm { shoulder: index, elbow, upper_arm: bone, forearm }
      }

      lower = (index, replace(edit bone, vec2(0.0, 0.0)))
    }

    index = try limb.parents[index]
  }

  none
}

// Puts the mirror image's angles in the pose, if it's allowed and its elbow is nearer.
fn Arm.mirror_if_nearer(self, limb: Limb, start: Attempt, found: Attempt, edit pose: List<F64>) {
  proved require limb.allows(start.pose) and limb.allows(found.pose)
  proved require @fits(limb) and limb.allows(pose)
  claim limb.allows(pose)

  // Points are measured from the shoulder.
  hand = @upper_arm + @forearm
  (shoulder_angle, swing) = turned(limb, found, @shoulder, 2.0 * angle_between(@upper_arm, hand))
  length = @upper_arm.length() + @forearm.length()
  began = start.positions[@elbow].start - found.positions[@shoulder].start
  gain = distance(@upper_arm, began) - distance(@upper_arm.rotate(swing), began)
  if gain <= rounding * length { return }

  // If a limit stops either joint by more than rounding, then the hand moves.
  (elbow_angle, bend) = turned(limb, found, @elbow, 2.0 * angle_between(@forearm, @upper_arm))
  slip = distance((@upper_arm + @forearm.rotate(bend)).rotate(swing), hand)
  largest_angle = max(shoulder_angle.abs(), elbow_angle.abs())
  if not slip <= turn_rounding(largest_angle) * length { return }

  if @wrist is some(wrist) {
    tilt = swing.rotate(bend)
    (wrist_angle, twist) = turned(limb, found, wrist, -angle_of(tilt))
    if not angle_of(tilt.rotate(twist)).abs() <= turn_rounding(wrist_angle) { return }
    pose[wrist] = wrist_angle
  }

  pose[@shoulder] = shoulder_angle
  pose[@elbow] = elbow_angle
}

// Turns a joint as far as its limits allow. Returns its angle, and the turn it made as a direction.
fn turned(limb: Limb, from: Attempt, joint: Int, turn: F64) -> (F64, Point) {
  proved require limb.allows(from.pose) and limb.has_link(joint)
  claim limb.links[joint].allows(result.0)

  angle = limb.links[joint].closest_angle(from.pose[joint] + turn, near: limb.start[joint])
  (angle, turn_between(direction_of(from.pose[joint]), direction_of(angle)))
}
