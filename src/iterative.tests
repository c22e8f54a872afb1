import vectors { vec2 }
import ./branch { split }
import ./link { Link }
import ./rig { Rig }
import ./target { Target }

// Returns the squared gap that the search leaves, before any joint is put on its limit.
fn searched(rig: Rig, pose: [F64], target: Target, max_sweeps: Size) -> F64 {
  branch = split(rig.links, rig.parents, [target])[0]
  limb = Limb.new(rig, branch, rig.links, pose, rig.positions(pose))
  var sweeps_left = max_sweeps
  search(limb, limb.attempt(pose), Options {}, edit sweeps_left).squared_gap
}

test "a stretch never makes the gap grow" (seed: u32) {
  var rng = random.new(seed)
  for _ in 0..10 {
    pose = List.filled_by(5, _ => 0.5 * rng.normal())
    rig = Rig.chain(pose.map(angle => {
      Link {
        length: 1.0,
        min_angle: angle - 2.0 * rng.float(),
        max_angle: angle + 2.0 * rng.float(),
      }
    }))

    // It's at least 90% of the chain's length away, so that a stretch may be tried.
    span = 5.0 * (1.0 - 0.1 * rng.float().powi(3))
    heading = pi * rng.normal()
    target = Target { link: 4, at: vec2(heading.cos(), heading.sin()) * span }
    expect searched(rig, pose, target, 41) <= searched(rig, pose, target, 40)
  }
}
