// Short ways to build a rig or a target, to solve a puzzle, and to check a solution.
import reach { Link, Options, Point, Rig, Solution, Target }
import vectors { vec2 }

pub data Puzzle { rig: Rig, pose: List<F64>, targets: List<Target>, options: Options }

pub fn Puzzle.solve(self) -> Solution { reach.solve(@rig, @pose, @targets, @options) }

pub fn free(length: F64) -> Link { Link { length } }

pub fn hinge(length: F64, min_angle: F64, max_angle: F64) -> Link {
  Link { length, min_angle, max_angle }
}

// Returns a chain of free links, each of length 1.
pub fn rope(size: Size) -> Rig { Rig.chain(List.filled(size, free(1.0))) }

// With a target at (5, 0), its elbow can be at (1.8, 2.4) or (1.8, -2.4).
pub fn arm() -> Rig { Rig.chain([free(3.0), free(4.0)]) }

pub fn leg(foot: Link = free(1.0)) -> Rig { Rig.chain([free(3.0), free(4.0), foot]) }

pub fn target(link: Int, x: F64, y: F64) -> Target { Target { link, at: vec2(x, y) } }

// Returns a target that has both a point and a heading.
pub fn planted(link: Int, x: F64, y: F64, heading: F64) -> Target {
  Target { link, at: vec2(x, y), heading }
}

// Poses the two links that have limits. Each share says how far one is from its lower limit to its
// upper one. Any other link keeps the angle that it has in `from`.
pub fn pose_at(rig: Rig, shares: [F64; 2], from: [F64] = [0.0, 0.0]) -> List<F64> {
  var pose = copy from, done = 0
  for joint, link in rig.links {
    if link == free(link.length) { continue }

    pose[joint] = link.min_angle + shares[done] * (link.max_angle - link.min_angle)
    done += 1
  }

  pose
}

// Returns the turn from one direction to another. The models use this, and never the solver's own.
pub fn turn(from: Point, to: Point) -> F64 { from.cross(to).atan2(from.dot(to)) }

pub fn has_angles(solution: Solution, angles: [F64]) -> Bool {
  solution.angles.size == angles.size
    and every index, angle in angles { solution.angles[index].is_near(angle, 1e-3) }
}

pub fn has_tip_at(solution: Solution, link: Int, x: F64, y: F64) -> Bool {
  (solution.positions[link].tip - vec2(x, y)).length() <= 0.02
}
