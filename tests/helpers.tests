import reach { Link, Options, Rig, Target }
import vectors { vec2 }

pub data Puzzle { rig: Rig, pose: List<F64>, targets: List<Target>, options: Options }

pub fn free(length: F64) -> Link { Link { length } }

pub fn hinge(length: F64, min_angle: F64, max_angle: F64) -> Link {
  Link { length, min_angle, max_angle }
}

// Returns a chain of free links, each of length 1.
pub fn rope(size: Size) -> Rig { Rig.chain(List.filled(size, free(1.0))) }

pub fn target(link: Int, x: F64, y: F64) -> Target { Target { link, at: vec2(x, y) } }

// Returns a target that has both a point and a heading.
pub fn planted(link: Int, x: F64, y: F64, heading: F64) -> Target {
  Target { link, at: vec2(x, y), heading }
}
