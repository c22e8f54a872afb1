// Solves a limb with two joints and one target directly. The elbow has to be on a circle around the
// shoulder and on another around the target, so it goes where the two cross.
import ./geometry { Point, angle_between, distance }
import ./limb { Attempt, Limb }
import ./target { Target, gap }

// How much of a gap may be rounding, as a share of the size of the arm's coordinates.
const rounding = 1e-14

// The two joints of a limb that can turn. Any other links are locked, so they're just rigid parts
// of the upper arm or the forearm.
pub data Arm { shoulder: Int, elbow: Int, target: Target }

// A pose that may be the answer, and how far it is from the target and from the current pose.
data Candidate { attempt: Attempt, gap: F64, elbow_travel: F64, turning: F64 }

// Returns none if the limb has any other shape.
pub fn Arm.of(limb: Limb) -> Arm? {
  [target] = limb.targets else return none
  [shoulder, elbow] = limb.turning_joints() else return none
  Arm { shoulder, elbow, target }
}

// Returns the pose that leaves the least gap, and of two such poses, the one with the nearer elbow.
pub fn Arm.solve(self, limb: Limb, start: Attempt, tolerance: F64) -> Attempt {
  claim if limb.allows(start.pose) { limb.allows(result.pose) }

  // The best pose either has the elbow where the circles meet, or has a joint on a limit.
  crossings = @crossing_angles(start).map(angle => @candidate(limb, start, @shoulder, angle))
  candidates = crossings + @on_limits(limb, start)

  least = candidates.min_by(each => each.gap) else panic("there are always two crossings")
  best_gap = least.gap + rounding * @scale(start)
  chosen = nearest(crossings, max(best_gap, tolerance))
    else nearest(candidates, best_gap)
    else panic("some candidate has the least gap")

  if chosen.gap < gap(@target, start.positions) { chosen.attempt } else { start }
}

// Of the candidates that come close enough, returns the one whose elbow moves least.
fn nearest(candidates: [Candidate], max_gap: F64) -> Candidate? {
  claim if result is some(chosen) {
    any each in candidates { identical(each, chosen) }
  }

  claim (result is none) == candidates.all(each => not each.gap <= max_gap)
  claim if result is some(chosen) {
    chosen.gap <= max_gap and every other in candidates {
      not (other.gap <= max_gap and other.elbow_travel < chosen.elbow_travel)
    }
  }

  // The first of several equals wins, so the sort settles a tie by the least turning.
  close_enough = candidates.filter(each => each.gap <= max_gap)
  close_enough.sorted_by(each => each.turning).min_by(each => each.elbow_travel)
}

// Returns where the shoulder, the elbow and the hand are.
fn Arm.points(self, attempt: Attempt) -> (Point, Point, Point) {
  positions = attempt.positions
  (positions[@shoulder].start, positions[@elbow].start, positions[@target.link].tip)
}

fn Arm.scale(self, attempt: Attempt) -> F64 {
  (shoulder, elbow, hand) = @points(attempt)
  shoulder.length() + distance(shoulder, elbow) + distance(elbow, hand)
}

// Returns the two shoulder angles that put the elbow where the circles cross. If they don't cross,
// both put it where they're closest. The first bends the elbow counterclockwise.
fn Arm.crossing_angles(self, start: Attempt) -> [F64; 2] {
  (shoulder, elbow, hand) = @points(start)
  current = start.pose[@shoulder]
  span = distance(shoulder, @target.at)

  // Circles with the same center are equally close all the way round, so the elbow can stay.
  if span <= rounding * @scale(start) { return [current, current] }

  aimed = current + angle_between(elbow - shoulder, @target.at - shoulder)
  spread = corner_angle(distance(shoulder, elbow), span, opposite: distance(elbow, hand))
  [aimed - spread, aimed + spread]
}

// Returns the angle between a triangle's sides a and b, or 0 or pi if the sides can't meet. This
// half-angle formula stays accurate for a thin triangle, where the law of cosines doesn't.
fn corner_angle(a: F64, b: F64, opposite: F64) -> F64 {
  rise = excess(b, opposite, a).sqrt() * excess(a, opposite, b).sqrt()
  run = (a + b + opposite).sqrt() * excess(a, b, opposite).sqrt()
  2.0 * rise.atan2(run)
}

// Returns how much longer two sides are than the third, or 0 if they aren't.
fn excess(a: F64, b: F64, third: F64) -> F64 { max(a + b - third, 0.0) }

// Returns the best pose for each limit that a joint can rest on.
fn Arm.on_limits(self, limb: Limb, start: Attempt) -> List<Candidate> {
  claim if limb.allows(start.pose) {
    every each in result { limb.allows(each.attempt.pose) }
  }

  var candidates = List<Candidate>()
  for joint in [@shoulder, @elbow] {
    for limit in [limb.links[joint].min_angle, limb.links[joint].max_angle] {
      if limit.is_finite() { candidates.push(@candidate(limb, start, joint, limit)) }
    }
  }

  candidates
}

// Sets one joint, and turns the other to point the hand at the target.
fn Arm.candidate(self, limb: Limb, start: Attempt, joint: Int, angle: F64) -> Candidate {
  claim if limb.allows(start.pose) { limb.allows(result.attempt.pose) }

  other = if joint == @shoulder { @elbow } else { @shoulder }
  attempt = limb.aimed(limb.with_angle(start, joint, angle), other, @target)

  Candidate {
    gap: gap(@target, attempt.positions),
    elbow_travel: distance(attempt.positions[@elbow].start, start.positions[@elbow].start),
    turning: [@shoulder, @elbow].sum(each => (attempt.pose[each] - start.pose[each]).abs()),
    attempt,
  }
}
