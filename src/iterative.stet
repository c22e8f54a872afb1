// Solves a limb of any shape. It sweeps over the joints until that stops helping. If a gap is left,
// the limb may only be stuck, as a straight chain is when its target lies along it. So it nudges
// the joints and tries again, but keeps the new pose only if it turns out better.
import math { pi }
import random
import ./descent { descend }
import ./geometry { distance }
import ./limb { Attempt, Limb }
import ./options { Options }

// A nudged pose has to win by this share, so that a limb doesn't jump between equally good poses.
const least_nudge_gain = 1e-6

// About how far the first nudge bends a whole limb. Nudges then double, up to half a turn a joint.
const first_bend = 0.6

// Returns the best pose that it found, and the number of sweeps that it made.
pub fn solve(limb: Limb, take start: Attempt, options: Options) -> (Attempt, Int) {
  proved require limb.allows(start.pose)
  claim limb.allows(result.0.pose)

  var sweeps_left = options.max_sweeps
  var best = descend(limb, start, options.tolerance, edit sweeps_left)
  floor = least_squared_gap(limb)

  // The seed is fixed, so that the same call always gives the same pose.
  var rng = random.new(1)

  // Random turns add up as the square root of their number.
  var size = first_bend / F64(limb.links.size).sqrt()
  for _ in 0..options.max_nudges {
    to_beat = best.squared_gap * (1.0 - least_nudge_gain)
    if sweeps_left == 0 or to_beat <= floor or limb.is_solved_by(best, options.tolerance) { break }

    nudged = limb.unwound(nudge(limb, best.pose, size, edit rng))
    found = descend(limb, nudged, options.tolerance, edit sweeps_left)
    if found.squared_gap < to_beat { best = found }
    size = min(2.0 * size, pi)
  }

  (best, options.max_sweeps - sweeps_left)
}

// Returns the squared gap that's left in every pose, because the links are too short.
fn least_squared_gap(limb: Limb) -> F64 {
  spans = limb.spans()
  limb.targets.sum(target => {
    max(distance(limb.mount.tip, target.at) - spans[target.link], 0.0).powi(2)
  })
}

// Moves each joint to a random allowed angle that's no more than `size` away.
fn nudge(limb: Limb, pose: [F64], size: F64, edit rng: random.Rng) -> List<F64> {
  proved require limb.allows(pose)
  claim limb.allows(result)

  List.filled_by(pose.size, index => {
    link = limb.links[index]
    low = link.clamp(pose[index] - size)
    high = link.clamp(pose[index] + size)
    link.clamp(low + (high - low) * rng.float())
  })
}
