// What a solve reports.
import ./options { Options }
import ./rig { Position, Rig, place }
import ./target { Target, gap, total_squared_gap }

pub data Solution {
  // An angle for each link, which can be the current pose of the next solve.
  angles: List<F64>,
  positions: List<Position>,
  // A gap for each target, in the order that they were given.
  gaps: List<Gap>,
  total_squared_gap: F64,
  // The links whose joints ended on a limit, in order. It leaves out joints that can't turn at all.
  at_limit: List<Int>,
  // The most sweeps that any limb took. If it's max_sweeps, then more might have come closer.
  sweeps: Int,
}

// How far a tip still is from its target.
pub data Gap { distance: F64, is_reached: Bool }

// Whether every target was reached.
pub fn Solution.is_reached(self) -> Bool { @gaps.all(each => each.is_reached) }

// Works out the whole report from the angles, so that none of it can be out of date.
pub fn report(
  rig: Rig,
  take angles: List<F64>,
  targets: [Target],
  options: Options,
  sweeps: Int,
) -> Solution {
  claim identical(result.angles, old angles)

  positions = place(rig.links, rig.parents, rig.mount(), angles)
  gaps = targets.map(target => {
    distance = gap(target, positions)
    Gap { distance, is_reached: distance <= options.tolerance }
  })

  total = total_squared_gap(targets, positions)
  at_limit = joints_at_limit(rig, angles, Set.of(options.locked))
  Solution { angles, positions, gaps, total_squared_gap: total, at_limit, sweeps }
}

fn joints_at_limit(rig: Rig, angles: [F64], locked: Set<Int>) -> List<Int> {
  var found = List<Int>()
  for index, link in rig.links {
    if link.is_at_limit(angles[index]) and link.can_turn() and not locked.has(index) {
      found.push(index)
    }
  }

  found
}
