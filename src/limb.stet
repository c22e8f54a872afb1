// The part of a rig that a solver works on.
import ./link { Link }
import ./rig { Position, Rig, place }
import ./target { Target, gap, total_squared_gap }

// A locked joint has both its limits at its angle here, so the solvers only deal with limits.
pub data Limb {
  links: List<Link>,
  parents: List<Int?>,
  mount: Position,
  start: List<F64>,
  targets: List<Target>,
}

// A pose of a limb, and how well it does.
pub data Attempt { pose: List<F64>, positions: List<Position>, squared_gap: F64 }

pub fn Limb.new(rig: Rig, pose: [F64], targets: [Target], locked: [Int]) -> Limb {
  var links = copy rig.links
  for index in locked { links[index] = links[index].locked_at(pose[index]) }

  Limb { links, parents: rig.parents, mount: rig.mount(), start: pose, targets }
}

pub fn Limb.attempt(self, take pose: List<F64>) -> Attempt {
  positions = place(@links, @parents, @mount, pose)
  squared_gap = total_squared_gap(@targets, positions)
  Attempt { pose, positions, squared_gap }
}

pub fn Limb.is_solved_by(self, attempt: Attempt, tolerance: F64) -> Bool {
  @targets.all(target => gap(target, attempt.positions) <= tolerance)
}
