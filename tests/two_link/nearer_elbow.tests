// The elbow rule on random arms, against a model that just tries many poses.
import math { pi }
import random { Rng }
import reach { Options, Point, Rig, Target, solve }
import ../helpers/basics { free, hinge, pose_at, turn }

// There's a locked link before the shoulder, another before the elbow, and a third after it.
const shoulder = 1
const elbow = 3
const hand = 4

const steps = 600

// How a pose does. Its bend is the sine of the turn from the upper arm to the forearm.
data Outcome { gap: F64, bend: F64, elbow_at: Point, elbow_share: F64 = 0.0 }

fn random_arm(edit rng: Rng) -> Rig {
  Rig.chain(List.filled_by(5, link => {
    length = if link == shoulder and rng.chance(0.5) { 0.0 } else { 0.5 + rng.float() }
    if link != shoulder and link != elbow { return free(length) }

    hinge(length, -pi * rng.float(), pi * rng.float())
  }))
}

fn outcome(rig: Rig, pose: [F64], goal: Point) -> Outcome {
  positions = rig.positions(pose)
  elbow_at = positions[elbow].start
  bend = turn(elbow_at - positions[shoulder].start, positions[hand].tip - elbow_at).sin()
  Outcome { gap: (positions[hand].tip - goal).length(), bend, elbow_at }
}

// Steps the elbow through its range, or some share of it, with the shoulder at its best for each
// step.
fn scan(rig: Rig, pose: [F64], goal: Point, low: F64 = 0.0, high: F64 = 1.0) -> List<Outcome> {
  link = rig.links[shoulder]
  List.filled_by(steps + 1, step => {
    elbow_share = (low + (high - low) * F64(step) / F64(steps)).clamp(0.0, 1.0)
    var angles = pose_at(rig, [0.0, elbow_share], from: pose)
    angles[shoulder] = 0.0
    positions = rig.positions(angles)
    pivot = positions[shoulder].start
    aimed = turn(positions[hand].tip - pivot, goal - pivot).clamp(link.min_angle, link.max_angle)
    tries = [aimed, link.min_angle, link.max_angle].map(angle => {
      angles[shoulder] = angle
      Outcome { ..outcome(rig, angles, goal), elbow_share }
    })

    tries.min_by(each => each.gap) else panic("there are three tries")
  })
}

fn best_bent(tried: [Outcome], way: F64) -> Outcome? {
  tried.filter(each => each.bend * way > 0.0).min_by(each => each.gap)
}

// Returns the least gap that a small turn of each joint can leave.
fn least_gap_nearby(rig: Rig, pose: [F64], goal: Point) -> F64 {
  var least = F64.infinity()
  for shoulder_turn in [-1e-4, 0.0, 1e-4] {
    for elbow_turn in [-1e-4, 0.0, 1e-4] {
      var angles = copy pose
      angles[shoulder] += shoulder_turn
      angles[elbow] += elbow_turn
      least = min(least, outcome(rig, rig.clamp(angles), goal).gap)
    }
  }

  least
}

fn expect_nearer_elbows(seed: u32) {
  var rng = random.new(seed)
  for _ in 0..4 {
    rig = random_arm(edit rng)
    locked_angles = List.filled_by(5, _ => rng.normal())
    pose = pose_at(rig, [rng.float(), rng.float()], from: locked_angles)
    beyond = pose_at(rig, [1.2 * rng.float() - 0.1, 1.2 * rng.float() - 0.1], from: pose)
    goal = rig.positions(beyond)[hand].tip
    start = outcome(rig, pose, goal)
    options = Options { tolerance: start.gap * rng.float(), locked: [0, 2, hand] }
    solution = solve(rig, pose, [Target { link: hand, at: goal }], options)
    chosen = outcome(rig, solution.angles, goal)

    // No pose nearby comes closer, and one further off only does if this one reaches.
    tried = scan(rig, pose, goal)
    expect chosen.gap <= least_gap_nearby(rig, solution.angles, goal) + 1e-12
    if tried.any(each => each.gap < chosen.gap - 1e-12) {
      expect solution.is_reached() and not solution.at_limit.is_empty()
    }

    // Neither bend has a nearer elbow that reaches. The margins allow for the size of a step.
    for way in [1.0, -1.0] {
      // One step swings the elbow a long way if the hand is near the shoulder, so it's subdivided.
      share = best_bent(tried, way)?.elbow_share else continue
      finer = scan(rig, pose, goal, share - 1.0 / F64(steps), share + 1.0 / F64(steps))
      best = best_bent(finer, way) else continue
      if best.gap <= options.tolerance and best.bend.abs() > 0.02 {
        travel = (chosen.elbow_at - start.elbow_at).length()
        expect travel <= (best.elbow_at - start.elbow_at).length() + 0.1
      }
    }
  }
}

test "the elbow takes the best pose of the nearer bend that reaches" (seed: u32) {
  expect_nearer_elbows(seed)
}

test "a folded pose at the shoulder's far limit doesn't rule out a near elbow" {
  expect_nearer_elbows(4_160_713_611)
}

test "the model finds the elbow for a target that's close to the shoulder" {
  expect_nearer_elbows(6_774)
}
