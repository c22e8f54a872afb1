// One link, and the angles that its joint may take.

// A rigid link, with a joint at its start. The joint's angle is measured from the direction of the
// link before it, so 0 is straight on. Limits don't wrap: 170 to 190 degrees doesn't allow -175.
pub data Link { length: F64, min_angle: F64 = -F64.infinity(), max_angle: F64 = F64.infinity() }

pub fn Link.allows(self, angle: F64) -> Bool {
  angle.is_finite() and @min_angle <= angle <= @max_angle
}

internal fn Link.allows_some_angle(self) -> Bool {
  @min_angle <= @max_angle and @min_angle < F64.infinity() and @max_angle > -F64.infinity()
}

internal fn Link.clamp(self, angle: F64) -> F64 { angle.clamp(@min_angle, @max_angle) }
