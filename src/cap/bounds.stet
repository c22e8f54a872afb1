// What a detour may do in one solve. The solvers only deal with limits, so a bound that they have
// to keep is given to them as a limb with narrower limits.
import ../limb { Attempt, Limb }
import ../link { Link }
import ./cut { cut_joint, is_within_cap, keeps_cap }

// Whether the pose that a move found, if any, is within both the limits and the cap.
pub spec fn is_in_bounds(limb: Limb, start: Attempt, moved: Attempt?, max_turn: F64) -> Bool {
  if moved is some(found) {
    limb.allows(found.pose) and is_within_cap(start.pose, found.pose, max_turn)
  }
}

pub fn gains_within_cap(start: Attempt, found: Attempt, max_turn: F64) -> Bool {
  proved require start.pose.size == found.pose.size

  found.squared_gap < start.squared_gap and keeps_cap(start.pose, found.pose, max_turn)
}

// Returns the limb with limits that also keep each joint within the cap.
pub fn within_cap(limb: Limb, max_turn: F64) -> Limb {
  claim result.is_no_looser_than(limb) and result.allows(limb.start)

  limb.with_links(List.filled_by(limb.links.size, index => {
    (link, angle) = (limb.links[index], limb.start[index])
    min_angle = cut_joint(link, angle, link.min_angle, max_turn)
    max_angle = cut_joint(link, angle, link.max_angle, max_turn)
    Link { ..link, min_angle, max_angle }
  }))
}

// Returns the limb with one joint that can only turn from its start toward an angle, and no
// farther.
pub fn turning_toward(limb: Limb, joint: Int, angle: F64) -> Limb {
  proved require limb.has_link(joint) and limb.links[joint].allows(angle)
  claim result.is_no_looser_than(limb) and identical(result.start, limb.start)

  var links = copy limb.links
  links[joint].min_angle = min(limb.start[joint], angle)
  links[joint].max_angle = max(limb.start[joint], angle)
  limb.with_links(links)
}
