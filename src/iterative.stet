// Solves a limb of any shape. It sweeps over the joints until that stops helping. If a gap is left,
// the limb may only be stuck, as a straight chain is when its target lies along it. So it nudges
// the joints and tries again, but keeps the new pose only if it turns out better.
import math { pi }
import random
import ./limb { Attempt, Limb }
import ./options { Options }
import ./stretch { stretch }
import ./sweep { sweep }

// Sweeping stops when it takes less than this share off the squared gap.
const least_sweep_gain = 1e-13

// A stretch costs about as much as 20 sweeps, so it's only tried when they're slow to finish.
const sweeps_per_stretch = 40

// A nudged pose has to win by this share, so that a limb doesn't jump between equally good poses.
const least_nudge_gain = 1e-6

// The most that the first nudge turns a joint. It doubles each time, up to half a turn.
const first_nudge = 0.2

// Returns the best pose that it found, and the number of sweeps that it made.
pub fn solve(limb: Limb, take start: Attempt, options: Options) -> (Attempt, Int) {
  var sweeps_left = options.max_sweeps
  var best = descend(limb, start, options.tolerance, edit sweeps_left)

  // The seed is fixed, so that the same call always gives the same pose.
  var rng = random.new(1), size = first_nudge
  for _ in 0..options.max_nudges {
    if sweeps_left == 0 or limb.is_solved_by(best, options.tolerance) { break }

    nudged = limb.attempt(nudge(limb, best.pose, size, edit rng))
    found = descend(limb, nudged, options.tolerance, edit sweeps_left)
    if found.squared_gap < best.squared_gap * (1.0 - least_nudge_gain) { best = found }
    size = min(2.0 * size, pi)
  }

  (best, options.max_sweeps - sweeps_left)
}

// Sweeps until the limb is solved or stuck, or there are no sweeps left.
//
// Plain sweeps crawl when a limb is nearly straight, or when its tips pull against each other. So
// each one starts from where the joints were heading, which is Nesterov's momentum with restarts.
fn descend(limb: Limb, take from: Attempt, tolerance: F64, edit sweeps_left: Size) -> Attempt {
  var best = from, previous = copy best.pose, streak = 0.0, sweeps = 0
  while sweeps_left > 0 and not limb.is_solved_by(best, tolerance) {
    sweeps_left -= 1
    ahead = limb.blend(best.pose, previous, -streak / (streak + 3.0))
    next = limb.attempt(sweep(limb, ahead))
    if next.squared_gap < best.squared_gap * (1.0 - least_sweep_gain) {
      previous = replace(edit best, next).pose
      streak += 1.0
    } else if streak > 0.0 {
      streak = 0.0  // It overshot, so the next sweep starts from rest.
    } else {
      break
    }

    sweeps += 1
    if sweeps % sweeps_per_stretch == 0 and limb.targets is [target] {
      stretched = stretch(limb, best, target)
      if stretched.squared_gap < best.squared_gap {
        best = stretched
        streak = 0.0
      }
    }
  }

  best
}

// Moves each joint to a random allowed angle that's no more than `size` away.
fn nudge(limb: Limb, pose: [F64], size: F64, edit rng: random.Rng) -> List<F64> {
  List.filled_by(pose.size, index => {
    link = limb.links[index]
    low = link.clamp(pose[index] - size)
    high = link.clamp(pose[index] + size)
    link.clamp(low + (high - low) * rng.float())
  })
}
