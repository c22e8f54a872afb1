// Solves a limb of any shape, by sweeping over its joints again and again.
import ./limb { Attempt, Limb }
import ./options { Options }
import ./sweep { sweep }

// Returns the best pose that it found, and the number of sweeps that it made.
pub fn solve(limb: Limb, take start: Attempt, options: Options) -> (Attempt, Int) {
  var best = start, sweeps = 0
  while sweeps < options.max_sweeps and not limb.is_solved_by(best, options.tolerance) {
    sweeps += 1
    next = limb.attempt(sweep(limb, best))
    if not next.squared_gap < best.squared_gap { break }
    best = next
  }

  (best, sweeps)
}
