// Targets, and how far a pose is from them.
import ./geometry { Point, distance }
import ./rig { Position }

// Asks for the tip of a link to be at a point. Any link may have one, or several.
pub data Target { link: Int, at: Point }

pub spec fn are_on_links(targets: [Target], link_count: Int) -> Bool {
  every target in targets { 0 <= target.link < link_count }
}

pub fn gap(target: Target, positions: [Position]) -> F64 {
  proved require 0 <= target.link < positions.size

  distance(positions[target.link].tip, target.at)
}

pub fn total_squared_gap(targets: [Target], positions: [Position]) -> F64 {
  proved require are_on_links(targets, positions.size)
  claim identical(result, sum_of_squared_gaps(targets, positions))

  var total = 0.0
  for target in targets {
    length = gap(target, positions)
    total += length * length
  }

  total
}

pub spec fn sum_of_squared_gaps(targets: [Target], positions: [Position]) -> F64 {
  target = targets.last() else return 0.0
  link = positions.get(target.link) else return F64.nan()
  length = (link.tip.x - target.at.x).hypot(link.tip.y - target.at.y)
  sum_of_squared_gaps(targets[..targets.size - 1], positions) + length * length
}
