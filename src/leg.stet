// Solves a limb with three joints directly, if its only target has a point and a heading. The
// heading says where the wrist has to be, and getting it there is a two-link limb's job.
import ./candidate { Candidate, nearest }
import ./geometry { turn_rounding }
import ./iterative
import ./limb { Attempt, Limb }
import ./options { Options }
import ./target { Target }
import ./two_link { TwoLink }

// How much of a distance may be rounding, as a share of the leg's distance from the origin.
const rounding = 4e-14

pub data Leg {
  // The shoulder and the elbow, whose target is where the wrist has to be.
  arm: TwoLink,
  // The link whose tip is the elbow.
  upper_arm: Int,
  wrist: Int,
  target: Target,
}

pub spec fn Leg.fits(self, limb: Limb) -> Bool {
  @arm.fits(limb.links.size)
    and limb.has_link(@upper_arm)
    and limb.has_link(@wrist)
    and limb.has_link(@target.link)
}

// Returns none if the limb has any other shape, or any other targets.
pub fn Leg.of(limb: Limb, start: Attempt) -> Leg? {
  proved require limb.allows(start.pose)
  claim if result is some(leg) {
    leg.fits(limb)
      and identical(limb.targets, [leg.target])
      and limb.turning_joints() == [leg.arm.shoulder, leg.arm.elbow, leg.wrist]
  }

  [target] = limb.targets else return none
  if target.heading is none or not target.has_point { return none }

  [shoulder, elbow, wrist] = limb.turning_joints() else return none
  (upper_arm, forearm) = (try limb.parents[elbow], try limb.parents[wrist])
  spans = limb.spans()
  goal = Target { link: forearm, at: start.place_for(wrist, target) }
  arm = TwoLink { shoulder, elbow, target: goal, overhang: spans[target.link] - spans[forearm] }
  Leg { arm, upper_arm, wrist, target }
}

// Of the poses that meet the target, returns the one with the nearest elbow. If there are none, it
// searches. It also returns the number of sweeps that it made.
pub fn Leg.solve(self, limb: Limb, start: Attempt, options: Options) -> (Attempt, Int) {
  proved require @fits(limb) and limb.allows(start.pose)
  claim limb.allows(result.0.pose)
  claim @has_nearer_knee(limb, start, result.0.pose)

  candidates = @candidates(limb, start)
  if @nearest_exact(limb, start, candidates) is some(chosen) {
    // A huge lever can make even the rounding in the heading count for more than all that's gained.
    return (if chosen.attempt.squared_gap <= start.squared_gap { chosen.attempt } else { start }, 0)
  }

  iterative.solve(limb, start, options, fallback: spare_pose(limb, candidates, options.tolerance))
}

// Of the candidates that meet the target to within rounding, returns the one with the nearest
// elbow.
fn Leg.nearest_exact(self, limb: Limb, start: Attempt, candidates: [Candidate]) -> Candidate? {
  proved require @fits(limb) and limb.allows(start.pose)
  proved require every each in candidates { limb.allows(each.attempt.pose) }
  claim if result is none {
    every each in candidates { not @is_met_by(limb, start, each) }
  }

  claim if result is some(chosen) {
    (any each in candidates { identical(each, chosen) })
      and @is_met_by(limb, start, chosen)
      and every other in candidates {
        not (@is_met_by(limb, start, other) and chosen.elbow_travel.exceeds(other.elbow_travel))
      }
  }

  (most_error, most_gap) = @rounding(limb, start)
  exact = candidates.filter(each => @error(each.attempt) <= most_error and each.gap <= most_gap)
  prove every each in exact {
    any other in candidates { identical(other, each) }
  }

  prove every each in candidates {
    if @is_met_by(limb, start, each) {
      any other in exact { identical(other, each) }
    }
  }

  nearest(exact)
}

// Returns a pose to take if the search misses. Any candidate that's within tolerance will do.
fn spare_pose(limb: Limb, candidates: [Candidate], tolerance: F64) -> Attempt? {
  proved require every each in candidates { limb.allows(each.attempt.pose) }
  claim if result is some(spare) { limb.allows(spare.pose) }

  nearest(candidates.filter(each => limb.is_solved_by(each.attempt, tolerance)))?.attempt
}

// The knee rule. If any candidate meets the target to within rounding, the pose is that of one
// which does, and no other has its elbow nearer to where it is now, by more than rounding. But the
// leg stays as it is if that candidate's total is larger.
pub spec fn Leg.has_nearer_knee(self, limb: Limb, start: Attempt, pose: [F64]) -> Bool {
  if not (@fits(limb) and limb.allows(start.pose)) { return false }
  if not (@candidates(limb, start) returns _) { return false }

  candidates = @candidates(limb, start)
  if not any each in candidates { @is_met_by(limb, start, each) } { return true }

  any chosen in candidates {
    @is_met_by(limb, start, chosen)
      and identical(
        pose,
        if chosen.attempt.squared_gap <= start.squared_gap {
          chosen.attempt.pose
        } else {
          start.pose
        },
      )
      and every other in candidates {
        @arm.has_measured(limb, start, other)
          and not (@is_met_by(limb, start, other)
            and chosen.elbow_travel.exceeds(other.elbow_travel))
      }
  }
}

spec fn Leg.is_met_by(self, limb: Limb, start: Attempt, candidate: Candidate) -> Bool {
  require @fits(limb) and limb.allows(start.pose) and limb.allows(candidate.attempt.pose)

  (most_error, most_gap) = @rounding(limb, start)
  @error(candidate.attempt) <= most_error and candidate.gap <= most_gap
}

fn Leg.error(self, attempt: Attempt) -> F64 {
  proved require 0 <= @target.link < attempt.pose.size

  @target.error_of(attempt.positions[@target.link]).abs()
}

// Returns how much of the error, and of the wrist's distance from its place, may be rounding.
fn Leg.rounding(self, limb: Limb, start: Attempt) -> (F64, F64) {
  proved require @fits(limb) and limb.allows(start.pose)

  pose = start.pose
  largest_angle = max(pose[@wrist].abs(), max(pose[@arm.shoulder].abs(), pose[@arm.elbow].abs()))
  drift = F64.epsilon() * F64(limb.links.size)
  turn = turn_rounding(largest_angle) + drift
  (turn, turn * limb.spans()[@target.link] + (rounding + drift) * limb.mount.tip.length())
}

// Returns the poses that may be the answer.
fn Leg.candidates(self, limb: Limb, start: Attempt) -> List<Candidate> {
  proved require @fits(limb) and limb.allows(start.pose)
  claim every each in result { @arm.has_measured(limb, start, each) }

  var found = List<Candidate>()
  for each in take @arm.search(limb, start).0 {
    found.push(@arm.candidate(start, limb.faced(each.attempt, @wrist, @target)))
  }

  for limit in [limb.links[@wrist].min_angle, limb.links[@wrist].max_angle] {
    if limit.is_finite() { found.append(@with_wrist_at(limb, start, limit)) }
  }

  found
}

// The wrist's place may leave the arm a choice, as when a link has no length, or fix it only
// roughly, as when it's almost straight. Then the pose that's wanted may have the wrist on a limit.
fn Leg.with_wrist_at(self, limb: Limb, start: Attempt, angle: F64) -> List<Candidate> {
  proved require @fits(limb) and limb.allows(start.pose)
  claim every each in result { @arm.has_measured(limb, start, each) }

  (shoulder, elbow) = (@arm.shoulder, @arm.elbow)
  set = limb.with_angle(start, @wrist, angle)
  goal = Target { link: @upper_arm, at: set.place_for(elbow, @target) }

  // The shoulder either takes the elbow to its place or stays, and the elbow meets the heading.
  var found = List<Candidate>()
  for placed in [limb.aimed(set, shoulder, goal), set] {
    faced = limb.faced(placed, elbow, @target)
    if @arm.other_way(limb, start, faced) is some(other) {
      found.push(@arm.candidate(start, limb.with_exact_angle(faced, elbow, other)))
    }

    found.push(@arm.candidate(start, faced))
  }

  // Or the elbow is on a limit too, and the shoulder meets the heading.
  for limit in [limb.links[elbow].min_angle, limb.links[elbow].max_angle] {
    if not limit.is_finite() { continue }

    bent = limb.with_angle(set, elbow, limit)
    found.push(@arm.candidate(start, limb.faced(bent, shoulder, @target)))
  }

  found
}
