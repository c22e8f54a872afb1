// A shortcut for a chain that's almost fully stretched. Turning any one joint then moves the tip
// sideways and hardly at all along the chain, so sweeps can take thousands of passes to finish.
import ./geometry { distance }
import ./limb { Attempt, Limb }
import ./target { Target }

// A chain that spans less of its length than this may be curled, and stretching would make it jump.
const least_extension = 0.9

// Enough halvings to use up the precision of an F64.
const halvings = 52

// Scales every bend by one factor, from 0 to 2, so that the chain spans the distance to its only
// target, and then aims it there. Returns none unless the limb has one target, and it's far out.
pub fn stretch(limb: Limb, from: Attempt) -> Attempt? {
  proved require limb.allows(from.pose)
  claim if result is some(stretched) { limb.allows(stretched.pose) }

  [target] = limb.targets else return none
  if target.heading is none { return stretch_to(limb, from, target) }
  if not target.has_point { return none }

  // With a heading, it's the wrist that's stretched to its place.
  wrist = try limb.turning_joints().last()
  goal = Target { link: try limb.parents[wrist], at: from.place_for(wrist, target) }
  limb.faced(try stretch_to(limb, from, goal), wrist, target)
}

fn stretch_to(limb: Limb, from: Attempt, target: Target) -> Attempt? {
  proved require limb.allows(from.pose) and limb.has_link(target.link)
  claim if result is some(stretched) { limb.allows(stretched.pose) }

  straight = straightened(limb, from.pose)
  span = distance(limb.mount.tip, target.at)
  full_span = distance(limb.mount.tip, limb.attempt(straight).positions[target.link].tip)
  if span < least_extension * full_span { return none }

  var low = 0.0, high = 2.0
  for _ in 0..halvings {
    middle = (low + high) / 2.0
    tip = limb.blend(straight, from.pose, middle).positions[target.link].tip
    if distance(limb.mount.tip, tip) > span { low = middle } else { high = middle }
  }

  limb.aimed(limb.unwound(limb.blend(straight, from.pose, low).pose), 0, target)
}

// Returns the pose with every joint after the first as straight as its limits allow.
fn straightened(limb: Limb, pose: [F64]) -> List<F64> {
  proved require pose.size == limb.links.size

  List.filled_by(pose.size, index => {
    if index == 0 { pose[0] } else { limb.links[index].closest_angle(0.0, near: pose[index]) }
  })
}
