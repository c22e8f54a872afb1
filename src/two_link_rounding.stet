// How much of what a two-link limb measures may be rounding. Each comparison has its own estimate:
//
//   Estimate          Is           And decides
//   point_rounding    a distance   whether a pose comes closer than the one that was given
//   gap_rounding      a distance   whether two candidates come equally close
//   aim_rounding      an angle     whether they turn equally far, and whether the links are in line
//   travel_rounding   a distance   whether their elbows are equally near
//
// The first two are about where the hand is, and the others about how exactly a joint was aimed.

part of two_link

// How much of a gap may be rounding, as a share of the size of the arm's coordinates.
const scale_rounding = 1e-14

// The aim at a target that's almost on the shoulder is mostly rounding. But two elbows are never
// called equally near if they differ by more than this share of the size of the arm's coordinates.
const most_travel_rounding = 1e-10

// Returns the size of the arm's coordinates.
fn TwoLink.scale(self, attempt: Attempt) -> F64 {
  proved require @fits(attempt.pose.size)

  (shoulder, elbow, hand) = @points(attempt)
  shoulder.length() + (elbow - shoulder).length() + (hand - elbow).length() + @overhang
}

// Returns the rounding that comes from placing the hand, and from measuring to a far target.
fn TwoLink.point_rounding(self, start: Attempt) -> F64 {
  proved require @fits(start.pose.size)

  scale_rounding * @scale(start) + 4.0 * F64.epsilon() * @gap(start)
}

// Returns that, and also the rounding in the angles that two candidates were given. An angle with
// many whole turns is less exact.
fn TwoLink.gap_rounding(self, start: Attempt) -> F64 {
  proved require @fits(start.pose.size)

  largest_angle = max(start.pose[@shoulder].abs(), start.pose[@elbow].abs())
  @point_rounding(start) + min(4.0 * F64.epsilon() * largest_angle, 1.0) * @scale(start)
}

// Returns how much of a joint's angle may be rounding. It's aimed by the points around it, and the
// nearer one of them is, the less exact is the direction to it.
fn TwoLink.aim_rounding(self, attempt: Attempt, pivot: Point) -> F64 {
  proved require @fits(attempt.pose.size)

  (shoulder, elbow, hand) = @points(attempt)
  size = @scale(attempt)

  // The points are as exact as their coordinates, and as the elbow's angle, which places the hand.
  blur = size + (hand - elbow).length() * attempt.pose[@elbow].abs()
  var leverage = 1.0
  for point in [shoulder, elbow, hand, @target.at] {
    lever = (point - pivot).length()
    if lever > scale_rounding * size { leverage = max(leverage, blur / lever) }
  }

  8.0 * F64.epsilon() * (leverage + max(attempt.pose[@shoulder].abs(), attempt.pose[@elbow].abs()))
}

// Returns how far the rounding in the shoulder's aim may move the elbow.
fn TwoLink.travel_rounding(self, attempt: Attempt, aim_rounding: F64) -> F64 {
  proved require @fits(attempt.pose.size)
  claim not result > 1e-10 * @scale(attempt)

  (shoulder, elbow, _) = @points(attempt)
  sway = aim_rounding * (elbow - shoulder).length()
  min(sway, most_travel_rounding * @scale(attempt))
}
