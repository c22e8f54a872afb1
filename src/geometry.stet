// Points and angles in the plane. Angles are in radians, from the x axis toward the y axis.
import vectors { Vec2, vec2 }

pub type Point = Vec2<F64>

// Distances are squared and then added up, which could overflow an F64 if they were much larger.
pub const max_distance = 1e100

// An angle with many whole turns is less exact. If it's coarser than this, that isn't allowed for.
const coarsest_angle = 1e-6

// The package's only panic. Numbers that are in range should never lead to an infinity or a NaN,
// but the prover can't follow sines and cosines, so that's checked wherever a rule depends on it.
pub fn not_finite() -> never { panic("reach worked out a number that isn't finite") }

// This is false for a NaN too.
pub fn is_in_range(point: Point) -> Bool {
  point.x.abs() <= max_distance and point.y.abs() <= max_distance
}

// Unlike Vec2.length, this doesn't round a very small distance to 0.
pub fn distance(a: Point, b: Point) -> F64 { (a.x - b.x).hypot(a.y - b.y) }

// Returns the vector of length 1 at this angle.
pub fn direction_of(angle: F64) -> Point { vec2(angle.cos_full_range(), angle.sin_full_range()) }

// Returns a vector's angle, from -pi to pi. A zero vector's is 0, whatever the signs of its zeros.
pub fn angle_of(vector: Point) -> F64 {
  if vector == vec2(0.0, 0.0) { 0.0 } else { vector.y.atan2(vector.x) }
}

// Returns a vector whose angle is the turn from a to b, and whose length is the product of theirs.
pub fn turn_between(a: Point, b: Point) -> Point { vec2(a.dot(b), a.cross(b)) }

pub fn angle_between(a: Point, b: Point) -> F64 { angle_of(turn_between(a, b)) }

// Returns how much of a turn may be rounding, for a joint that has this angle.
pub fn turn_rounding(angle: F64) -> F64 {
  1e-13 + min(4.0 * F64.epsilon() * angle.abs(), coarsest_angle)
}
