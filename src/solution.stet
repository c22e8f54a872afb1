// What a solve reports.
import ./link { Link }
import ./options { Options }
import ./rig { Position, Rig, place }
import ./target {
  Target, are_on_links, gap_length, sum_of_squared_gaps, total_squared_gap, true_gap, true_parts,
}

pub data Solution {
  // An angle for each link, which can be the current pose of the next solve.
  angles: List<F64>,
  positions: List<Position>,
  // A gap for each target, in the order that they were given.
  gaps: List<Gap>,
  total_squared_gap: F64,
  // The links whose joints ended on a limit, in order. It leaves out joints that can't turn at all.
  at_limit: List<Int>,
  // The most sweeps that any search took. If it's max_sweeps, then more might have come closer.
  sweeps: Int,
}

// How far a link still is from its target. A part that the target doesn't ask for is 0.
pub data Gap {
  // From the tip to the point.
  distance: F64,
  is_reached: Bool,
  // The turn that the link still needs, from -pi to pi, with counterclockwise positive.
  error: F64 = 0.0,
  // The error as a length: 2 × lever × |sin(error / 2)|.
  miss: F64 = 0.0,
}

// Returns the whole gap, √(distance² + miss²), which is what the tolerance and the total go by.
pub fn Gap.length(self) -> F64 { gap_length(@distance, @miss) }

// Whether every target was reached.
pub fn Solution.is_reached(self) -> Bool {
  claim result == every each in @gaps { each.is_reached }

  @gaps.all(each => each.is_reached)
}

// Works out the whole report from the angles, so that none of it can be out of date.
pub fn report(
  rig: Rig,
  take angles: List<F64>,
  targets: [Target],
  options: Options,
  sweeps: Int,
) -> Solution {
  proved require angles.size == rig.links.size and are_on_links(targets, rig.links.size)
  claim identical(result.angles, old angles)
  claim identical(result.positions, place(rig.links, rig.parents, rig.mount(), result.angles))
  claim result.has_true_gaps(targets, rig.links, options.tolerance)
  claim identical(
    result.total_squared_gap,
    sum_of_squared_gaps(targets, rig.links, result.positions),
  )
  claim lists_limits(result.at_limit, rig, result.angles, options.locked)

  positions = place(rig.links, rig.parents, rig.mount(), angles)
  gaps = targets.map(target => {
    position = positions[target.link]
    distance = target.distance_from(position)
    miss = target.miss_of(rig.links[target.link], position)
    is_reached = gap_length(distance, miss) <= options.tolerance
    Gap { distance, is_reached, error: target.error_of(position), miss }
  })

  total = total_squared_gap(targets, rig.links, positions)
  at_limit = joints_at_limit(rig, angles, options.locked)
  Solution { angles, positions, gaps, total_squared_gap: total, at_limit, sweeps }
}

fn joints_at_limit(rig: Rig, angles: [F64], locked: [Int]) -> List<Int> {
  proved require angles.size == rig.links.size
  claim lists_limits(result, rig, angles, locked)

  locks = Set.of(locked)
  var found = List<Int>()
  for index, link in rig.links {
    if link.is_at_limit(angles[index]) and link.can_turn() and not locks.has(index) {
      found.push(index)
    }
  }

  found
}

// Each gap is that of its target, and is reached just if it's within tolerance.
pub spec fn Solution.has_true_gaps(self, targets: [Target], links: [Link], tolerance: F64) -> Bool {
  @gaps.size == targets.size and every index, target in targets {
    gap = @gaps[index]
    links.get(target.link) is some(link)
      and @positions.get(target.link) is some(position)
      and identical((gap.distance, gap.error, gap.miss), true_parts(target, link, position))
      and identical(gap.length(), true_gap(target, links, @positions))
      and gap.is_reached == (gap.length() <= tolerance)
  }
}

// A joint is listed, once and in order, just if it isn't locked, and is on one limit but not both.
pub spec fn lists_limits(listed: [Int], rig: Rig, angles: [F64], locked: [Int]) -> Bool {
  (every at in 1..listed.size { listed[at - 1] < listed[at] })
    and (every index in listed { 0 <= index < rig.links.size })
    and every index, link in rig.links {
      angles.get(index) is some(angle)
        and listed.has(index)
          == (not locked.has(index) and (angle == link.min_angle) != (angle == link.max_angle))
    }
}
