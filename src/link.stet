// One link, and the angles that its joint may take.
import math { pi, tau }
import ./geometry { not_finite }

// An angle this near a limit is put on it. Otherwise rounding would decide whether a straightened
// elbow is reported as being at its limit.
const snap_distance = 1e-14

// A rigid link, with a joint at its start. The joint's angle is measured from the direction of the
// link before it, so 0 is straight on. Limits don't wrap: 170 to 190 degrees doesn't allow -175.
pub data Link { length: F64, min_angle: F64 = -F64.infinity(), max_angle: F64 = F64.infinity() }

pub fn Link.allows(self, angle: F64) -> Bool {
  angle.is_finite() and @min_angle <= angle <= @max_angle
}

pub spec fn within_limits(links: [Link], pose: [F64]) -> Bool {
  pose.size == links.size and every index, link in links {
    pose[index].is_finite() and link.min_angle <= pose[index] <= link.max_angle
  }
}

// Whether a rig accepts this link.
pub spec fn Link.is_valid(self) -> Bool {
  0.0 <= @length <= 1e100
    and @min_angle <= @max_angle
    and @min_angle < F64.infinity()
    and @max_angle > -F64.infinity()
}

internal fn Link.allows_some_angle(self) -> Bool {
  @min_angle <= @max_angle and @min_angle < F64.infinity() and @max_angle > -F64.infinity()
}

internal fn Link.can_turn(self) -> Bool { @min_angle < @max_angle }

internal fn Link.is_at_limit(self, angle: F64) -> Bool {
  angle == @min_angle or angle == @max_angle
}

internal fn Link.locked_at(self, angle: F64) -> Link {
  Link { length: @length, min_angle: angle, max_angle: angle }
}

internal fn Link.clamp(self, angle: F64) -> F64 {
  claim if @allows_some_angle() { @allows(result) }

  if not angle.is_finite() { not_finite() }
  angle.clamp(@min_angle, @max_angle)
}

// Returns the allowed angle that points most nearly the same way as `wanted`. If several whole
// turns are allowed, it picks the one nearest to `near`, so that a joint doesn't spin or jump.
internal fn Link.closest_angle(self, wanted: F64, near: F64) -> F64 {
  claim if @allows(near) { @allows(result) }

  short_way = within_half_turn(wanted, of: near)
  long_way = if short_way > near { short_way - tau } else { short_way + tau }
  for angle in [short_way, long_way] {
    if angle.is_near(@min_angle, snap_distance) { return @min_angle }
    if angle.is_near(@max_angle, snap_distance) { return @max_angle }
    if @allows(angle) { return angle }
  }

  // It's stopped both ways round, so the better of the two stops is the answer.
  short_stop = @clamp(short_way)
  long_stop = @clamp(long_way)
  if (long_stop - long_way).abs() < (short_stop - short_way).abs() { long_stop } else { short_stop }
}

// Adds or takes away whole turns, to bring an angle within half a turn of another.
fn within_half_turn(angle: F64, of: F64) -> F64 {
  if angle.is_near(of, pi) { return angle }

  // Each is reduced first, since their difference could overflow.
  of + ((angle.floor_mod(tau) - of.floor_mod(tau) + pi).floor_mod(tau) - pi)
}
