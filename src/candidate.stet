// The poses that a two-link limb or a leg might take, and the choice among them.
import ./limb { Attempt }

// A pose that may be the answer, and how far it is from the target and from the current pose.
pub data Candidate {
  attempt: Attempt,
  // Whether it was posed with a joint on a limit that the target pulls that joint against.
  is_stopped: Bool,
  gap: F64,
  elbow_travel: Amount,
  turning: Amount,
  // This is larger for a pose that's more counterclockwise. It has the side that the elbow bends
  // to, or 0 if the links are in line, and then the elbow's and the shoulder's angles.
  bend: (F64, F64, F64),
}

// A distance or an angle, and how much of it may be rounding.
pub data Amount { value: F64, rounding: F64 }

// Whether it's larger than the other by more than rounding.
pub fn Amount.exceeds(self, other: Amount) -> Bool {
  other.value < @value and other.value < @value - @rounding
}

// A pose is valid if no other comes closer, or if it reaches and only a limit holds it back.
pub fn Candidate.is_valid(self, best_gap: F64, tolerance: F64) -> Bool {
  @gap <= best_gap or (@is_stopped and @gap <= tolerance)
}

// Returns the candidate whose elbow moves least. A tie goes to the least turning, and then to a
// counterclockwise bend.
pub fn nearest(take candidates: List<Candidate>) -> Candidate? {
  claim (result is none) == old candidates.is_empty()
  claim if result is some(chosen) {
    (any each in old candidates { identical(each, chosen) })
      and every other in old candidates { not chosen.elbow_travel.exceeds(other.elbow_travel) }
  }

  var best = candidates
  least_travel = try best.min_by(each => each.elbow_travel.value)?.elbow_travel
  prove every other in best {
    if not other.elbow_travel.value.is_nan() { least_travel.value <= other.elbow_travel.value }
  }

  best.retain(each => not each.elbow_travel.exceeds(least_travel))
  least_turning = try best.min_by(each => each.turning.value)?.turning
  best.retain(each => not each.turning.exceeds(least_turning))
  best.max_by(each => each.bend)
}
