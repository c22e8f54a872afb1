// Solves a limb of any shape. It sweeps over the joints until that stops helping. If a gap is left,
// the limb may only be stuck, as a straight chain is when its target lies along it. So it nudges
// the joints and tries again, but keeps the new pose only if it turns out better. Last, it chooses
// the elbows, and puts joints on the limits that they've almost come to.
import math { pi }
import random
import ./branch { leads_to_target }
import ./descent { descend }
import ./elbows { with_nearer_elbows }
import ./limb { Attempt, Limb }
import ./options { Options }
import ./settle { settle }
import ./target { Target }

// A nudged pose has to win by this share, so that a limb doesn't jump between equally good poses.
const least_nudge_gain = 1e-6

// About how far the first nudge bends a whole limb. Nudges then double, up to half a turn a joint.
const first_bend = 0.6

// A gap is small if it's under this share of the largest. Closing one that's any bigger gains
// enough for a nudge to win.
const small_gap = 0.002

// Sweeps do well with a lever that's this share of the limb's length.
const easy_lever = 0.25

// A lever is very short if it's under this share of that.
const short_lever = 0.1

// Returns the best pose that it found, and the number of sweeps that it made. `fallback` is a pose
// that reaches, to be taken if the search doesn't.
pub fn solve(
  limb: Limb,
  start: Attempt,
  options: Options,
  fallback: Attempt? = none,
) -> (Attempt, Int) {
  proved require limb.allows(start.pose) and if fallback is some(other) { limb.allows(other.pose) }
  claim limb.allows(result.0.pose)

  var sweeps_left = options.max_sweeps
  var found = if limb.has_heading() {
    search_with_headings(limb, start, options, edit sweeps_left)
  } else {
    search(limb, start, options, edit sweeps_left)
  }

  if fallback is some(other) and not limb.is_solved_by(found, options.tolerance) { found = other }

  chosen = choose_elbows(limb, start, found, options.tolerance, edit sweeps_left)
  (settle(limb, start, chosen, options.tolerance), options.max_sweeps - sweeps_left)
}

// Sweeps crawl toward a heading that has a very short lever. But a pose that meets every target
// does so whatever the levers. So half of the sweeps and nudges go to a search with longer levers
// first.
fn search_with_headings(
  limb: Limb,
  start: Attempt,
  options: Options,
  edit sweeps_left: Size,
) -> Attempt {
  proved require limb.allows(start.pose)
  claim limb.allows(result.pose)

  levered = with_longer_levers(limb) else return search(limb, start, options, edit sweeps_left)

  kept = sweeps_left / 2
  sweeps_left -= kept
  half = Options { ..options, max_nudges: options.max_nudges / 2 }
  guess = limb.attempt(search(levered, levered.attempt(start.pose), half, edit sweeps_left).pose)
  sweeps_left += kept

  rest = Options { ..options, max_nudges: options.max_nudges - half.max_nudges }
  search(
    limb,
    if guess.squared_gap < start.squared_gap { guess } else { start },
    rest,
    edit sweeps_left,
  )
}

// Returns the limb with each lever at least an easy one, or none if no lever is very short.
fn with_longer_levers(limb: Limb) -> Limb? {
  claim if result is some(levered) { identical(levered.links, limb.links) }

  length = easy_lever * limb.longest_span()
  has_short_lever = limb.targets.any(each => {
    each.heading is not none and each.lever_on(limb.links[each.link]) < short_lever * length
  })

  if not has_short_lever { return none }

  limb.with_targets(limb.targets.map(each => {
    Target { ..each, lever: max(each.lever_on(limb.links[each.link]), length) }
  }))
}

fn search(limb: Limb, start: Attempt, options: Options, edit sweeps_left: Size) -> Attempt {
  proved require limb.allows(start.pose)
  claim limb.allows(result.pose) and sweeps_left <= old sweeps_left

  first = descend(limb, start, options.tolerance, edit sweeps_left)
  var best = close_small_gaps(limb, first, options.tolerance, edit sweeps_left)

  // The seed is fixed, so that the same call always gives the same pose.
  var rng = random.new(1)

  // Random turns add up as the square root of their number.
  var size = first_bend / F64(limb.links.size).sqrt()
  for _ in 0..options.max_nudges {
    if limb.is_solved_by(best, options.tolerance) { break }

    // The whole limb is nudged, and then each part that has smaller gaps than the one before.
    sweeps_before = sweeps_left
    var part = copy limb
    for _ in limb.targets {
      invariant part.is_no_looser_than(limb) and part.allows(best.pose)

      best =
        shake(part, part.attempt(best.pose), size, options.tolerance, edit rng, edit sweeps_left)
      part = with_small_gaps(part, best) else break
    }

    best = limb.attempt(best.pose)
    if sweeps_left == sweeps_before { break }  // Nothing was worth a nudge.
    size = min(2.0 * size, pi)
  }

  best
}

// Gives each arm its nearer elbow, and deals with the rounding that this adds to the gaps.
fn choose_elbows(
  limb: Limb,
  start: Attempt,
  take found: Attempt,
  tolerance: F64,
  edit sweeps_left: Size,
) -> Attempt {
  proved require limb.allows(start.pose) and limb.allows(found.pose)
  claim limb.allows(result.pose)
  claim not result.squared_gap > start.squared_gap

  var chosen = with_nearer_elbows(limb, start, found)
  if limb.loses_target(found, chosen, tolerance) {
    swept = descend(limb, chosen, tolerance, edit sweeps_left)
    closed = close_small_gaps(limb, swept, tolerance, edit sweeps_left)
    chosen = with_nearer_elbows(limb, start, closed)
  }

  if chosen.squared_gap <= start.squared_gap { chosen } else { start }
}

// Nudges the joints and sweeps again. Returns `best` unless that turns out better.
fn shake(
  limb: Limb,
  take best: Attempt,
  size: F64,
  tolerance: F64,
  edit rng: random.Rng,
  edit sweeps_left: Size,
) -> Attempt {
  proved require limb.allows(best.pose)
  claim limb.allows(result.pose) and sweeps_left <= old sweeps_left

  to_beat = best.squared_gap * (1.0 - least_nudge_gain)
  if sweeps_left == 0 or limb.is_solved_by(best, tolerance) or to_beat <= least_squared_gap(limb) {
    return best
  }

  nudged = limb.unwound(nudge(limb, best.pose, size, edit rng))
  found = descend(limb, nudged, tolerance, edit sweeps_left)
  if not found.squared_gap < to_beat { return best }

  // If the sweeps ran out, then a target that it misses may only be unfinished.
  closed = close_small_gaps(limb, found, tolerance, edit sweeps_left)
  if sweeps_left == 0 and limb.loses_target(best, closed, tolerance) { best } else { closed }
}

// Sweeps are judged by their share of the total, so a large gap hides what they do for a small one.
// This goes on sweeping for the small gaps alone, and then for any that are small beside those.
fn close_small_gaps(
  limb: Limb,
  take from: Attempt,
  tolerance: F64,
  edit sweeps_left: Size,
) -> Attempt {
  proved require limb.allows(from.pose)
  claim limb.allows(result.pose) and sweeps_left <= old sweeps_left

  if limb.is_solved_by(from, tolerance) { return from }

  var part = copy limb, best = from
  for _ in limb.targets {
    invariant part.is_no_looser_than(limb) and part.allows(best.pose)

    part = with_small_gaps(part, best) else break
    best = descend(part, part.attempt(best.pose), tolerance, edit sweeps_left)
  }

  limb.attempt(best.pose)
}

// Returns the limb with just the targets whose gaps are small, if there are any. Each joint that
// could change one of the other gaps is locked where the attempt has it.
fn with_small_gaps(take limb: Limb, attempt: Attempt) -> Limb? {
  proved require limb.allows(attempt.pose)
  claim if result is some(part) {
    part.is_no_looser_than(old limb) and part.allows(attempt.pose)
  }

  size = small_gap * try limb.targets.map(target => limb.gap(target, attempt)).max_by(each => each)
  small = limb.targets.filter(target => limb.gap(target, attempt) < size)
  if small.is_empty() { return none }

  // A wrist of no length can't move its tip, and may be the only joint that's left to meet a
  // heading, so it stays free. With no heading it's locked like any other joint before the tip.
  // Freeing it there too would be sound, but would change the poses that callers get.
  large = limb.targets.filter(target => limb.gap(target, attempt) >= size)
  is_held = if limb.has_heading() {
    limb.joints_that_matter(large)
  } else {
    leads_to_target(limb.parents, large)
  }

  var part = limb.with_targets(small)
  for joint, angle in attempt.pose {
    if is_held[joint] { part.lock(joint, angle) }
  }

  part
}

// Returns the squared gap that's left in every pose, because the links are too short.
fn least_squared_gap(limb: Limb) -> F64 {
  spans = limb.spans()
  limb.targets.sum(target => {
    max(target.distance_from(limb.mount) - spans[target.link], 0.0).powi(2)
  })
}

// Moves each joint to a random allowed angle that's no more than `size` away.
fn nudge(limb: Limb, pose: [F64], size: F64, edit rng: random.Rng) -> List<F64> {
  proved require limb.allows(pose)
  claim limb.allows(result)

  List.filled_by(pose.size, index => {
    link = limb.links[index]
    low = link.clamp(pose[index] - size)
    high = link.clamp(pose[index] + size)
    link.clamp(low + (high - low) * rng.float())
  })
}
