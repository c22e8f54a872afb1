// Random figures whose one limb is searched, and a plain model of the elbow rule for their arms.
import math { tau }
import random { Rng }
import reach { Link, Options, Rig, Target }
import vectors { vec2 }
import ./basics { Puzzle, free, hinge, turn }

fn random_link(edit rng: Rng, scale: F64) -> Link {
  length = if rng.chance(0.1) { 0.0 } else { scale * (0.2 + rng.float()) }
  bend = 0.1 + 3.0 * rng.float()
  match rng.below(8) {
    0 | 1 => hinge(length, -bend, bend)
    2 => hinge(length, 0.0, bend)
    3 => hinge(length, -bend, 0.0)
    4 => hinge(length, tau - bend, tau + 4.0 * rng.float())
    else => free(length)
  }
}

fn random_pose(edit rng: Rng, rig: Rig) -> List<F64> {
  rig.clamp(rig.links.map(_ => if rng.chance(0.2) { 0.0 } else { 2.0 * rng.normal() }))
}

// Every link hangs from the first. The first three are an unlocked chain, which has a target.
pub fn random_figure(edit rng: Rng) -> Puzzle {
  scale = [1e-3, 1.0, 1e3][rng.below(3)]
  var rig = Rig.chain(List.filled_by(3, _ => random_link(edit rng, scale))), tips: List<Int> = [2]
  rig.move_base(vec2(rng.normal(), rng.normal()) * scale)
  var locked = List<Int>()
  for _ in 0..rng.below(3) {
    var tip = if rng.chance(0.6) { 0 } else { rng.below(rig.links.size) }
    for _ in 0..rng.between(1, 4) {
      tip = rig.add(random_link(edit rng, scale), parent: tip)
      if rng.chance(0.15) { locked.push(tip) }
    }

    for _ in 0..[0, 1, 1, 1, 2][rng.below(5)] { tips.push(tip) }
  }

  known = rig.positions(random_pose(edit rng, rig))
  targets = tips.map(link => {
    miss = scale * [0.0, 0.0, 0.1, 3.0][rng.below(4)]
    Target { link, at: known[link].tip + vec2(rng.normal(), rng.normal()) * miss }
  })

  options = Options {
    tolerance: scale * [0.0, 1e-6, 1e-6, 0.1][rng.below(4)],
    locked,
    max_sweeps: [1, 10, 300, 300][rng.below(4)],
    max_nudges: [0, 24][rng.below(2)],
  }

  Puzzle { pose: random_pose(edit rng, rig), rig, targets, options }
}

// Gives most of a figure's targets a heading, in the same target or another, or in place of the
// point.
pub fn with_headings(take puzzle: Puzzle, edit rng: Rng) -> Puzzle {
  var targets = List<Target>()
  for target in puzzle.targets {
    length = puzzle.rig.links[target.link].length
    lever: F64? = if length > 0.0 { none } else { puzzle.rig.base.length() }
    heading = tau * rng.float()
    match rng.below(6) {
      0 => targets.push(target)
      1 => targets.push(Target.facing(target.link, heading, lever))
      2 => targets.append([Target.facing(target.link, heading, lever), target])
      else => targets.push(Target { ..target, heading, lever })
    }
  }

  Puzzle { ..puzzle, targets }
}

// Returns a link and then each one above it.
fn lineage(rig: Rig, link: Int) -> List<Int> {
  var links: List<Int> = [link]
  while rig.parents[links[links.size - 1]] is some(parent) { links.push(parent) }

  links
}

// Returns the shoulder and the elbow of the arm that ends at a tip, if it has one, and its wrist.
fn arm_of(puzzle: Puzzle, tip: Int) -> (Int, Int, Int?)? {
  own = puzzle.targets.filter(each => each.link == tip)
  if not own.any(each => each.has_point) { return none }

  var joints = List<Int>(), length = 0.0, wrist: Int? = none
  for index in lineage(puzzle.rig, tip) {
    link = puzzle.rig.links[index]
    can_turn = link.min_angle < link.max_angle and not puzzle.options.locked.has(index)
    if wrist is none and own.any(each => each.heading is not none) {
      if can_turn { wrist = index }
      continue
    }

    length += link.length
    if can_turn and length > 0.0 { joints.push(index) }
  }

  [elbow, shoulder, ..] = joints else return none
  others = puzzle.targets.filter(each => each.link != tip)
  if others.any(each => lineage(puzzle.rig, each.link).has(shoulder)) { return none }
  (shoulder, elbow, wrist)
}

// Whether the joint can point this way, with some number of whole turns.
fn can_point(link: Link, angle: F64) -> Bool {
  [-3.0, -2.0, -1.0, 0.0, 1.0, 2.0, 3.0].any(turns => {
    link.min_angle - 1e-14 <= angle + turns * tau <= link.max_angle + 1e-14
  })
}

// Whether no arm's elbow has a mirror image that's allowed, and is nearer to where it began. A
// difference that's under this share of the arm's size is taken to be rounding.
pub fn has_nearer_elbows(puzzle: Puzzle, angles: [F64], share: F64 = 1e-12) -> Bool {
  (before, after) = (puzzle.rig.positions(puzzle.pose), puzzle.rig.positions(angles))
  puzzle.targets.all(target => {
    (first, second, wrist) = arm_of(puzzle, target.link) else return true
    shoulder = after[first].start
    end = if wrist is some(third) { after[third].start } else { after[target.link].tip }
    (elbow, hand) = (after[second].start - shoulder, end - shoulder)
    size = elbow.length() + hand.length()
    if hand.length() <= share * size { return true }  // There's no line to mirror it in.

    rounding = share * size + 1e-14 * size * elbow.length() / hand.length()
    mirrored = hand * (2.0 * elbow.dot(hand) / hand.dot(hand)) - elbow
    bending = turn(mirrored, hand - mirrored) - turn(elbow, hand - elbow)
    began = before[second].start - shoulder
    (elbow - began).length() <= (mirrored - began).length() + rounding
      or not can_point(puzzle.rig.links[first], angles[first] + turn(elbow, mirrored))
      or not can_point(puzzle.rig.links[second], angles[second] + bending)
      or (wrist is some(third)
        and not can_point(
          puzzle.rig.links[third],
          angles[third] + turn(hand - mirrored, hand - elbow),
        ))
  })
}
