// Solves a limb whose only target is a heading, by turning just its last joint, if that's enough.
import ./geometry { turn_rounding }
import ./limb { Attempt, Limb }

// Returns none if the limb has any other targets, or if its neck can't meet the heading.
pub fn turn_neck(limb: Limb, start: Attempt, tolerance: F64) -> Attempt? {
  proved require limb.allows(start.pose)
  claim if result is some(turned) {
    limb.allows(turned.pose) and not turned.squared_gap > start.squared_gap
  }

  [target] = limb.targets else return none
  if target.has_point { return none }

  neck = try limb.turning_joints().last()
  turned = limb.faced(start, neck, target)
  error = target.error_of(turned.positions[target.link])
  if limb.is_solved_by(turned, tolerance) or error.abs() <= turn_rounding(turned.pose[neck]) {
    if turned.squared_gap <= start.squared_gap { turned } else { start }
  } else {
    none
  }
}
