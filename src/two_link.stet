// Solves a limb with two joints and one hand directly. The elbow has to be on a circle around the
// shoulder and on another around the hand's target, so it goes where the two cross.

part two_link_rounding

import math { pi }
import ./candidate { Amount, Candidate, nearest }
import ./circles { angle_to_crossing }
import ./geometry { Point, angle_between, distance, not_finite }
import ./limb { Attempt, Limb }
import ./target { Target }

// A joint is only stopped by a limit if it's this near to it, and is pulled past it by more than
// this.
const stop_margin = 1e-9

// The most that a joint is turned to put it on a limit, where that's as good as its exact angle.
const settling = 1e-6

// The two joints of a limb that can turn. Any other links are locked, so they're just rigid parts
// of the upper arm or the forearm.
pub data TwoLink {
  shoulder: Int,
  elbow: Int,
  // If the hand has several targets, this is their middle, since nearer to that is a smaller total.
  target: Target,
  // How far the farthest of them is from the middle, which uses up that much of the tolerance.
  spread: F64 = 0.0,
  // For a leg's arm, the length of the links past its wrist, which adds to its target's rounding.
  overhang: F64 = 0.0,
}

// Whether its joints and its target are among this many links.
pub spec fn TwoLink.fits(self, link_count: Int) -> Bool {
  0 <= @shoulder < link_count and 0 <= @elbow < link_count and 0 <= @target.link < link_count
}

// Returns none if the limb has any other shape, or has a heading.
pub fn TwoLink.of(limb: Limb) -> TwoLink? {
  claim (result is not none)
    == (limb.turning_joints().size == 2 and limb.targets.size > 0 and every target in limb.targets {
      target.link == limb.targets[0].link and target.heading is none
    })

  claim if result is some(arm) {
    arm.fits(limb.links.size)
      and arm.shoulder < arm.elbow
      and arm.overhang == 0.0
      and arm.target.link == limb.targets[0].link
      and (limb.targets.size > 1 or (identical(arm.target, limb.targets[0]) and arm.spread == 0.0))
      and every index, link in limb.links {
        (link.min_angle < link.max_angle) == (index == arm.shoulder or index == arm.elbow)
      }
  }

  [shoulder, elbow] = limb.turning_joints() else return none
  first = try limb.targets.first()
  if limb.targets.any(each => each.link != first.link or each.heading is not none) { return none }
  if limb.targets.size == 1 { return TwoLink { shoulder, elbow, target: first } }

  // Measuring from the first makes the middle exact if they're all the same.
  var middle = first.at
  for each in limb.targets { middle += (each.at - first.at) / F64(limb.targets.size) }
  farthest = try limb.targets.max_by(each => distance(each.at, middle))
  target = Target { link: first.link, at: middle }
  TwoLink { shoulder, elbow, target, spread: distance(farthest.at, middle) }
}

// Returns the valid pose that has the nearest elbow, or `start` if that's no closer to the target.
// It's for an arm that isn't within tolerance yet, and `tolerance` is what's left after its spread.
pub fn TwoLink.solve(self, limb: Limb, start: Attempt, tolerance: F64) -> Attempt {
  proved require @fits(limb.links.size) and limb.allows(start.pose)
  claim limb.allows(result.pose)
  claim @has_nearer_elbow(limb, start, tolerance, result.pose)

  (candidates, best_gap) = @search(limb, start)
  valid = candidates.filter(each => each.is_valid(best_gap, tolerance))
  chosen = nearest(valid) else not_finite()
  if @is_gain(chosen, start, tolerance) { chosen.attempt } else { start }
}

// The elbow rule. The pose is that of a valid candidate, and no valid one has its elbow nearer to
// where it is now, by more than rounding. But the arm stays as it is if that candidate neither
// reaches nor comes closer.
pub spec fn TwoLink.has_nearer_elbow(
  self,
  limb: Limb,
  start: Attempt,
  tolerance: F64,
  pose: [F64],
) -> Bool {
  if not (@fits(limb.links.size) and limb.allows(start.pose)) { return false }
  if not (@search(limb, start) returns _) { return false }

  (candidates, best_gap) = @search(limb, start)
  any chosen in candidates {
    chosen.is_valid(best_gap, tolerance)
      and identical(
        pose,
        if @is_gain(chosen, start, tolerance) { chosen.attempt.pose } else { start.pose },
      )
      and every other in candidates {
        @has_measured(limb, start, other)
          and not (other.is_valid(best_gap, tolerance)
            and chosen.elbow_travel.exceeds(other.elbow_travel))
      }
  }
}

// Whether a candidate is within the limits, its gap is the hand's, and its travel is the elbow's.
// The travel allows for the rounding in the shoulder's aim, and never for over 1e-10 of the scale.
pub spec fn TwoLink.has_measured(self, limb: Limb, start: Attempt, candidate: Candidate) -> Bool {
  limb.allows(candidate.attempt.pose)
    and @fits(limb.links.size)
    and start.positions.get(@elbow) is some(before)
    and candidate.attempt.positions.get(@elbow) is some(after)
    and candidate.attempt.positions.get(@target.link) is some(hand)
    and identical(candidate.elbow_travel.value, distance(after.start, before.start))
    and identical(
      candidate.elbow_travel.rounding,
      @travel_rounding(
        candidate.attempt,
        @aim_rounding(candidate.attempt, @points(candidate.attempt).0),
      ),
    )
    and not candidate.elbow_travel.rounding > 1e-10 * @scale(candidate.attempt)
    and identical(candidate.gap, distance(hand.tip, @target.at))
}

// Returns the poses that may be the answer, and the largest gap that counts as their least.
pub fn TwoLink.search(self, limb: Limb, start: Attempt) -> (List<Candidate>, F64) {
  proved require @fits(limb.links.size) and limb.allows(start.pose)
  claim every each in result.0 { @has_measured(limb, start, each) }

  // The best pose either has the elbow where the circles meet, or has a joint on a limit.
  var found = @crossings(limb, start)
  found.append(@on_limits(limb, start))

  var least = F64.infinity()
  for each in found { least = min(least, each.gap) }
  best_gap = least + @gap_rounding(start)

  var candidates = List<Candidate>()
  for each in take found {
    if each.gap <= best_gap and @other_way(limb, start, each.attempt) is some(angle) {
      twin = @candidate(start, limb.with_exact_angle(each.attempt, @elbow, angle))
      candidates.push(@settled(limb, start, twin, best_gap))
    }

    candidates.push(@settled(limb, start, each, best_gap))
  }

  (candidates, best_gap)
}

// An elbow may do as well by turning either way, and then rounding picked the way that it took. So
// if it made half a turn clockwise, or came to a limit, this returns the angle on the other side.
pub fn TwoLink.other_way(self, limb: Limb, start: Attempt, attempt: Attempt) -> F64? {
  proved require @fits(limb.links.size) and limb.allows(start.pose) and limb.allows(attempt.pose)

  (link, from, angle) = (limb.links[@elbow], start.pose[@elbow], attempt.pose[@elbow])
  if angle.is_near(from - pi, settling) { return from + pi }

  limit = if angle == link.min_angle { link.max_angle } else { link.min_angle }
  if link.is_at_limit(angle) and limit.is_finite() { limit } else { none }
}

// Nothing pulls a straight or folded joint against its limit, so rounding can leave it just short,
// by more the farther the arm is from the origin. This puts it on the limit if that's as good.
fn TwoLink.settled(
  self,
  limb: Limb,
  start: Attempt,
  take found: Candidate,
  best_gap: F64,
) -> Candidate {
  proved require @fits(limb.links.size) and limb.allows(start.pose)
  proved require @has_measured(limb, start, found)
  claim @has_measured(limb, start, result)

  var best = found
  for joint in [@shoulder, @elbow] {
    for limit in [limb.links[joint].min_angle, limb.links[joint].max_angle] {
      if not 0.0 < (best.attempt.pose[joint] - limit).abs() <= settling { continue }

      on_limit =
        @candidate(start, limb.with_exact_angle(best.attempt, joint, limit), best.is_stopped)
      if on_limit.gap <= best_gap { best = on_limit }
    }
  }

  best
}

// If the arm is as close as it can get already, then no elbow is nearer than the one it has.
fn TwoLink.is_gain(self, chosen: Candidate, start: Attempt, tolerance: F64) -> Bool {
  proved require @fits(start.pose.size)

  chosen.gap <= tolerance or chosen.gap + @point_rounding(start) < @gap(start)
}

// Returns where the shoulder, the elbow and the hand are.
fn TwoLink.points(self, attempt: Attempt) -> (Point, Point, Point) {
  proved require @fits(attempt.pose.size)

  positions = attempt.positions
  (positions[@shoulder].start, positions[@elbow].start, positions[@target.link].tip)
}

fn TwoLink.gap(self, attempt: Attempt) -> F64 {
  proved require @fits(attempt.pose.size)

  distance(attempt.positions[@target.link].tip, @target.at)
}

// Returns the poses that aim for the two crossings, as far as the limits allow.
fn TwoLink.crossings(self, limb: Limb, start: Attempt) -> List<Candidate> {
  proved require @fits(limb.links.size) and limb.allows(start.pose)
  claim result.size == 2
  claim every each in result { @has_measured(limb, start, each) }

  @crossing_angles(start).map(angle => @candidate(start, @posed(limb, start, @shoulder, angle)))
}

// Returns the two shoulder angles that put the elbow where the circles cross. If they don't cross,
// both put it where they're closest.
fn TwoLink.crossing_angles(self, start: Attempt) -> [F64; 2] {
  proved require @fits(start.pose.size)

  (shoulder, elbow, hand) = @points(start)
  current = start.pose[@shoulder]
  span = distance(shoulder, @target.at)
  upper_arm = distance(shoulder, elbow)

  // If the circles have the same center, or the first is a point, then the shoulder can stay.
  if min(span, upper_arm) <= scale_rounding * @scale(start) { return [current, current] }

  aimed = current + angle_between(elbow - shoulder, @target.at - shoulder)
  swing = angle_to_crossing(upper_arm, span, other_radius: distance(elbow, hand))
  [aimed - swing, aimed + swing]
}

// Returns the best pose for each limit that a joint can rest on.
fn TwoLink.on_limits(self, limb: Limb, start: Attempt) -> List<Candidate> {
  proved require @fits(limb.links.size) and limb.allows(start.pose)
  claim every each in result { @has_measured(limb, start, each) }

  var candidates = List<Candidate>()
  for joint in [@shoulder, @elbow] {
    for limit in [limb.links[joint].min_angle, limb.links[joint].max_angle] {
      if not limit.is_finite() { continue }

      attempt = @posed(limb, start, joint, limit)
      is_stopped = @is_stopped(limb, attempt, joint)
      candidates.push(@candidate(start, attempt, is_stopped))
    }
  }

  candidates
}

// Whether a joint is on a limit, and turning past it would bring the hand nearer to the target.
fn TwoLink.is_stopped(self, limb: Limb, attempt: Attempt, joint: Int) -> Bool {
  proved require @fits(limb.links.size) and limb.allows(attempt.pose) and limb.has_link(joint)

  hand = attempt.positions[@target.link].tip
  pull = angle_between(hand - attempt.positions[joint].start, @target.at - hand).sin()
  limit = if pull > 0.0 { limb.links[joint].max_angle } else { limb.links[joint].min_angle }
  pull.abs() > stop_margin and attempt.pose[joint].is_near(limit, stop_margin)
}

// Sets one joint, and turns the other to point the hand at the target.
fn TwoLink.posed(self, limb: Limb, start: Attempt, joint: Int, angle: F64) -> Attempt {
  proved require limb.has_link(joint)
  proved require @fits(limb.links.size) and limb.allows(start.pose)
  claim limb.allows(result.pose)

  other = if joint == @shoulder { @elbow } else { @shoulder }
  set = limb.with_angle(start, joint, angle)

  // If the hand or the target is right on the other joint, then turning it makes no difference.
  pivot = set.positions[other].start
  lever = min(distance(pivot, set.positions[@target.link].tip), distance(pivot, @target.at))
  if lever <= scale_rounding * @scale(start) { set } else { limb.aimed(set, other, @target) }
}

pub fn TwoLink.candidate(
  self,
  start: Attempt,
  take attempt: Attempt,
  is_stopped: Bool = false,
) -> Candidate {
  proved require @fits(start.pose.size) and @fits(attempt.pose.size)

  (shoulder, elbow, hand) = @points(attempt)
  shoulder_rounding = @aim_rounding(attempt, shoulder)
  elbow_rounding = @aim_rounding(attempt, elbow)
  travel = distance(elbow, start.positions[@elbow].start)
  turning = [@shoulder, @elbow].sum(each => (attempt.pose[each] - start.pose[each]).abs())
  (upper_arm, forearm) = (elbow - shoulder, hand - elbow)
  area = upper_arm.cross(forearm)
  is_in_line = area.abs() <= elbow_rounding * upper_arm.length() * forearm.length()
  side = if is_in_line { 0.0 } else { area.sign() }
  Candidate {
    is_stopped,
    gap: @gap(attempt),
    elbow_travel: Amount { value: travel, rounding: @travel_rounding(attempt, shoulder_rounding) },
    turning: Amount { value: turning, rounding: shoulder_rounding + elbow_rounding },
    bend: (side, attempt.pose[@elbow], attempt.pose[@shoulder]),
    attempt,
  }
}
