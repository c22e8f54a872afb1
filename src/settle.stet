// Puts the joints of a searched limb on the limits that they've almost come to. Nothing pulls a
// straightened joint against its limit, so the search can stop just short of it.
import vectors { vec2 }
import ./elbows { with_nearer_elbows }
import ./geometry { Point, direction_of, distance }
import ./limb { Attempt, Limb }
import ./sweep { pulls_at_tips }
import ./target { gap_length }

// The most that a joint is turned to put it on a limit.
const most_turn = 1e-4

// The most that this may add to the limb's total squared gap, as a share of it.
const most_loss = 1e-6

data Move { joint: Int, limit: F64 }

// A target that's been reached: where the tip is and its point, and the way that the link points
// and its heading. Those two are as long as the lever.
data Tip { at: Point, goal: Point?, facing: Point = vec2(0.0, 0.0), heading: Point? = none }

spec fn Move.fits(self, limb: Limb) -> Bool {
  limb.has_link(@joint) and limb.links[@joint].allows(@limit)
}

// `found` has its nearer elbows, and so does the result.
pub fn settle(limb: Limb, start: Attempt, take found: Attempt, tolerance: F64) -> Attempt {
  proved require limb.allows(start.pose) and limb.allows(found.pose)
  claim limb.allows(result.pose) and does_no_harm(limb, start, old found, result, tolerance)

  // One move can make room for another. Each round leaves more joints on their limits.
  var best = found
  for _ in limb.links { best = settle_some(limb, start, best, tolerance) else break }

  best
}

// Each target that was reached still is, and the limb isn't made worse than it was at the start.
spec fn does_no_harm(
  limb: Limb,
  start: Attempt,
  before: Attempt,
  after: Attempt,
  tolerance: F64,
) -> Bool {
  require limb.allows(before.pose) and limb.allows(after.pose)

  (if after.squared_gap > start.squared_gap { before.squared_gap > start.squared_gap })
    and every target in limb.targets {
      if limb.gap(target, before) <= tolerance { limb.gap(target, after) <= tolerance }
    }
}

// Returns none if there's no move left that can be made.
fn settle_some(limb: Limb, start: Attempt, from: Attempt, tolerance: F64) -> Attempt? {
  proved require limb.allows(start.pose) and limb.allows(from.pose)
  claim if result is some(settled) {
    limb.allows(settled.pose) and does_no_harm(limb, start, from, settled, tolerance)
  }

  var moves = near_limits(limb, from.pose)
  for _ in 0..moves.size {
    plan = affordable(limb, start, from, moves, tolerance)
    first = try plan.first()

    // The whole plan nearly always works. But it can't foresee rounding, or a change of elbow.
    var count = plan.size
    while count > 0 {
      decreases count

      if try_moves(limb, start, from, plan[..count], tolerance) is some(settled) { return settled }
      count /= 2
    }

    moves.retain(move => move != first)
  }

  none
}

// Lists the moves from the last joint to the first, and to a joint's nearer limit before its other.
fn near_limits(limb: Limb, pose: [F64]) -> List<Move> {
  proved require limb.allows(pose)
  claim every move in result { move.fits(limb) }

  var moves = List<Move>()
  for joint, link in reverse limb.links {
    angle = pose[joint]
    if angle == limb.start[joint] or link.is_at_limit(angle) { continue }

    (low, high) = (link.min_angle, link.max_angle)
    for limit in if angle - low <= high - angle { [low, high] } else { [high, low] } {
      if limit.is_finite() and angle.is_near(limit, most_turn) { moves.push(Move { joint, limit }) }
    }
  }

  moves
}

// Returns the moves that cost little enough, when they're made one after another. It only follows
// the tips, since laying out the whole limb for each move would be too slow for a long one.
fn affordable(
  limb: Limb,
  start: Attempt,
  from: Attempt,
  moves: [Move],
  tolerance: F64,
) -> List<Move> {
  proved require limb.allows(from.pose) and every move in moves { move.fits(limb) }
  claim every move in result { move.fits(limb) }

  // Going back to the starting pose costs exactly what was gained, so rounding mustn't forbid it.
  most_total = start.squared_gap + limb.total_rounding(from)

  // Both of these are handed down the tree, so a joint has those of all the links beyond it.
  var pulls = pulls_at_tips(limb, from), reached = reached_tips(limb, from, tolerance)
  var plan = List<Move>(), rest = moves, total = from.squared_gap
  for joint, link in reverse limb.links {
    position = from.positions[joint]
    var pull = pulls[joint].shifted(position.direction * link.length)
    var tips = replace(edit reached[joint], [])
    count = rest.find_where(move => move.joint != joint) else rest.size
    for move in rest[..count] {
      turn = move.limit - from.pose[joint]
      loss = pull.loss(turn)
      if loss > most_loss * total or total + loss > most_total { continue }
      if not try_swing(edit tips, position.start, direction_of(turn), tolerance) { continue }

      pull = pull.turned(turn)
      total += loss
      plan.push(move)
      break
    }

    rest = rest[count..]
    parent = limb.parents[joint] else continue
    pulls[parent] += pull
    if tips.size > reached[parent].size { swap(edit tips, edit reached[parent]) }
    reached[parent].append(tips)
  }

  plan
}

fn reached_tips(limb: Limb, attempt: Attempt, tolerance: F64) -> List<List<Tip>> {
  proved require limb.allows(attempt.pose)
  claim result.size == limb.links.size

  var tips = List.filled(limb.links.size, List<Tip>())
  for target in limb.targets {
    if not limb.gap(target, attempt) <= tolerance { continue }

    position = attempt.positions[target.link]
    var tip = Tip { at: position.tip, goal: if target.has_point { target.at } else { none } }
    if target.heading is some(heading) {
      lever = target.lever_on(limb.links[target.link])
      tip = Tip {
        ..tip,
        facing: position.direction * lever,
        heading: direction_of(heading) * lever,
      }
    }

    tips[target.link].push(tip)
  }

  tips
}

// Swings the tips around a pivot, unless that would lose one of their targets.
fn try_swing(edit tips: List<Tip>, pivot: Point, turn: Point, tolerance: F64) -> Bool {
  if tips.any(tip => tip.swung(pivot, turn).gap() > tolerance) { return false }

  for edit tip in tips { tip = tip.swung(pivot, turn) }
  true
}

fn Tip.swung(self, pivot: Point, turn: Point) -> Tip {
  Tip { ..self, at: pivot + (@at - pivot).rotate(turn), facing: @facing.rotate(turn) }
}

fn Tip.gap(self) -> F64 {
  apart = if @goal is some(goal) { distance(@at, goal) } else { 0.0 }
  gap_length(apart, if @heading is some(heading) { distance(@facing, heading) } else { 0.0 })
}

// Makes the moves and chooses the elbows again, unless that breaks a rule or gets no further.
fn try_moves(limb: Limb, start: Attempt, from: Attempt, moves: [Move], tolerance: F64) -> Attempt? {
  proved require limb.allows(start.pose) and limb.allows(from.pose)
  proved require every move in moves { move.fits(limb) }
  claim if result is some(moved) {
    limb.allows(moved.pose) and does_no_harm(limb, start, from, moved, tolerance)
  }

  var pose = copy from.pose
  for move in moves { pose[move.joint] = move.limit }

  moved = with_nearer_elbows(limb, start, limb.attempt(pose))
  if moved.squared_gap > start.squared_gap or limb.loses_target(from, moved, tolerance) {
    return none
  }

  if count_at_limit(limb, moved) > count_at_limit(limb, from) { moved } else { none }
}

fn count_at_limit(limb: Limb, attempt: Attempt) -> Int {
  proved require limb.allows(attempt.pose)

  limb.turning_joints().count(joint => limb.links[joint].is_at_limit(attempt.pose[joint]))
}
