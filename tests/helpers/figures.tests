// Random rigs that several files of tests share. Tests are pinned to seeds, so a change to what
// these draw, or in what order, gives those tests other rigs.
import math { pi, tau }
import random { Rng }
import reach { Link, Options, Rig, Target }
import vectors { vec2 }
import ./basics { Puzzle, free, hinge }

fn random_link(edit rng: Rng, scale: F64) -> Link {
  length = if rng.chance(0.1) { 0.0 } else { scale * (0.2 + rng.float()) }
  bend = 0.1 + 3.0 * rng.float()
  match rng.below(8) {
    0 | 1 => hinge(length, -bend, bend)
    2 => hinge(length, 0.0, bend)
    3 => hinge(length, -bend, 0.0)
    4 => hinge(length, tau - bend, tau + 4.0 * rng.float())
    else => free(length)
  }
}

fn random_pose(edit rng: Rng, rig: Rig) -> List<F64> {
  rig.clamp(rig.links.map(_ => if rng.chance(0.2) { 0.0 } else { 2.0 * rng.normal() }))
}

// Returns a figure whose one limb is searched. Every link hangs from the first. The first three are
// an unlocked chain, which has a target.
pub fn random_figure(edit rng: Rng) -> Puzzle {
  scale = [1e-3, 1.0, 1e3][rng.below(3)]
  var rig = Rig.chain(List.filled_by(3, _ => random_link(edit rng, scale))), tips: List<Int> = [2]
  rig.move_base(vec2(rng.normal(), rng.normal()) * scale)
  var locked = List<Int>()
  for _ in 0..rng.below(3) {
    var tip = if rng.chance(0.6) { 0 } else { rng.below(rig.links.size) }
    for _ in 0..rng.between(1, 4) {
      tip = rig.add(random_link(edit rng, scale), parent: tip)
      if rng.chance(0.15) { locked.push(tip) }
    }

    for _ in 0..[0, 1, 1, 1, 2][rng.below(5)] { tips.push(tip) }
  }

  known = rig.positions(random_pose(edit rng, rig))
  targets = tips.map(link => {
    miss = scale * [0.0, 0.0, 0.1, 3.0][rng.below(4)]
    Target { link, at: known[link].tip + vec2(rng.normal(), rng.normal()) * miss }
  })

  options = Options {
    tolerance: scale * [0.0, 1e-6, 1e-6, 0.1][rng.below(4)],
    locked,
    max_sweeps: [1, 10, 300, 300][rng.below(4)],
    max_nudges: [0, 24][rng.below(2)],
  }

  Puzzle { pose: random_pose(edit rng, rig), rig, targets, options }
}

// Gives most of a figure's targets a heading, in the same target or another, or in place of the
// point.
pub fn with_headings(take puzzle: Puzzle, edit rng: Rng) -> Puzzle {
  var targets = List<Target>()
  for target in puzzle.targets {
    length = puzzle.rig.links[target.link].length
    lever: F64? = if length > 0.0 { none } else { puzzle.rig.base.length() }
    heading = tau * rng.float()
    match rng.below(6) {
      0 => targets.push(target)
      1 => targets.push(Target.facing(target.link, heading, lever))
      2 => targets.append([Target.facing(target.link, heading, lever), target])
      else => targets.push(Target { ..target, heading, lever })
    }
  }

  Puzzle { ..puzzle, targets }
}

// Returns a two-link arm and its pose. Every angle is in eighths of a turn, from the heading, so
// its poses often tie.
pub fn round_arm(edit rng: Rng, heading: F64) -> (Rig, List<F64>) {
  var rig = Rig.new(), pose = List<F64>(), length = F64(rng.below(4))
  for joint, zero in [heading, 0.0] {
    low = rng.between(-6, 4)
    high = if low < 0 and rng.chance(0.5) { -low } else { low + rng.between(1, 4) }
    angles = [low, rng.between(low, high), high].map(eighths => zero + F64(eighths) * pi / 4.0)
    _ = rig.add(hinge(length, angles[0], angles[2]), if joint == 0 { none } else { 0 })
    pose.push(angles[1])
    if rng.chance(0.5) { length = F64(rng.below(4)) }
  }

  (rig, pose)
}
