// Where two circles cross.

// Takes two circles whose centers are `span` apart. Returns the angle at the first center, between
// the other center and either crossing. If they don't cross, it's 0 or pi, toward where they're
// closest. This half-angle formula stays accurate for a thin triangle, where the law of cosines
// doesn't.
pub fn angle_to_crossing(radius: F64, span: F64, other_radius: F64) -> F64 {
  rise = excess(span, other_radius, radius).sqrt() * excess(radius, other_radius, span).sqrt()
  run = (radius + span + other_radius).sqrt() * excess(radius, span, other_radius).sqrt()
  2.0 * rise.atan2(run)
}

// Returns how much longer two sides of a triangle are than the third, or 0 if they aren't.
fn excess(a: F64, b: F64, third: F64) -> F64 { max(a + b - third, 0.0) }
