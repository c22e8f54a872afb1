// Sweeps over a limb's joints for as long as that narrows its gaps.
import ./limb { Attempt, Limb }
import ./stretch { stretch }
import ./sweep { slide, sweep }

// A sweep only counts if it takes this share off the squared gap.
const least_gain = 1e-13

// Damping halves with each sweep, and ends after this many.
const damped_sweeps = 16

// A stretch costs about as much as 20 sweeps, so it's only tried when they're slow to finish.
const sweeps_per_stretch = 40

// Sweeps until the limb is solved or stuck, or there are no sweeps left.
//
// Plain sweeps crawl when a limb is stiff, or when its tips pull against each other. So each one
// starts from where the joints were heading, which is Nesterov's momentum with restarts.
pub fn descend(limb: Limb, take from: Attempt, tolerance: F64, edit sweeps_left: Size) -> Attempt {
  proved require limb.allows(from.pose)
  claim limb.allows(result.pose) and sweeps_left <= old sweeps_left

  // Damping can hide all of a heading's pull, so with one of those a first sweep shows nothing.
  has_heading = limb.has_heading()
  damping = first_damping(limb)
  var best = from, previous = copy best.pose, streak = 0.0
  for done in 0..sweeps_left {
    if done > 0 and done % sweeps_per_stretch == 0 and stretch(limb, best) is some(stretched) {
      if stretched.squared_gap < best.squared_gap {
        best = stretched
        streak = 0.0
      }
    }

    if limb.is_solved_by(best, tolerance) { break }

    sweeps_left -= 1
    ahead = limb.blend(best.pose, previous, -streak / (streak + 3.0))
    hold = if done < damped_sweeps { damping.ldexp(-done) } else { 0.0 }
    var next = limb.attempt(sweep(limb, ahead, hold))
    if has_heading { next = limb.attempt(slide(limb, next, hold)) }
    if next.squared_gap < best.squared_gap * (1.0 - least_gain) {
      previous = replace(edit best, next).pose
      streak += 1.0
    } else if (done == 0 and not has_heading) or (streak == 0.0 and done >= damped_sweeps) {
      break  // It was stuck from the start, or neither momentum nor damping is to blame.
    } else {
      streak = 0.0
    }
  }

  best
}

// Left to themselves, the joints that go first would do all the turning, and put a kink near the
// tip. So the first sweeps are damped, by enough to share the turn among all the joints.
fn first_damping(limb: Limb) -> F64 {
  span = limb.longest_span()
  span * span * F64(limb.links.size) / 4.0
}
