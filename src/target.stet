// Targets, and how far a pose is from them.
import vectors { vec2 }
import ./geometry { Point, angle_between, direction_of, distance }
import ./link { Link }
import ./rig { Position }

// Asks for the tip of a link to be at a point, for the link to point some way, or for both. Any
// link may have one, or several.
pub data Target {
  link: Int,
  at: Point,
  // The way that the link should point, in radians counterclockwise from the x axis.
  heading: F64? = none,
  // A length that says how much the heading matters. It's the link's own unless this is given.
  lever: F64? = none,
  // If this is false, then `at` is ignored.
  has_point: Bool = true,
}

// Returns a target that has a heading and no point.
pub fn Target.facing(link: Int, heading: F64, lever: F64? = none) -> Target {
  Target { link, at: vec2(0.0, 0.0), heading, lever, has_point: false }
}

pub spec fn are_on_links(targets: [Target], link_count: Int) -> Bool {
  every target in targets { 0 <= target.link < link_count }
}

internal fn Target.lever_on(self, link: Link) -> F64 { @lever else link.length }

internal fn Target.distance_from(self, position: Position) -> F64 {
  if @has_point { distance(position.tip, @at) } else { 0.0 }
}

// Returns the turn that the link still needs, from -pi to pi.
internal fn Target.error_of(self, position: Position) -> F64 {
  heading = @heading else return 0.0
  angle_between(position.direction, direction_of(heading))
}

// Returns how far the end of the lever is from where the heading would put it.
internal fn Target.miss_of(self, link: Link, position: Position) -> F64 {
  if @heading is none { return 0.0 }

  2.0 * @lever_on(link) * (@error_of(position) / 2.0).sin().abs()
}

// Puts a gap's two parts together. However `hypot` rounds, the whole is no less than either part.
pub fn gap_length(distance: F64, miss: F64) -> F64 {
  if miss == 0.0 { distance } else { max(distance.hypot(miss), max(distance, miss)) }
}

pub inline fn gap(target: Target, links: [Link], positions: [Position]) -> F64 {
  proved require 0 <= target.link < positions.size == links.size

  position = positions[target.link]
  if target.heading is none { return target.distance_from(position) }

  gap_length(target.distance_from(position), target.miss_of(links[target.link], position))
}

pub fn total_squared_gap(targets: [Target], links: [Link], positions: [Position]) -> F64 {
  proved require are_on_links(targets, positions.size) and positions.size == links.size
  claim identical(result, sum_of_squared_gaps(targets, links, positions))

  var total = 0.0
  for target in targets {
    length = gap(target, links, positions)
    total += length * length
  }

  total
}

// A target's distance, error and miss. A part that it doesn't ask for is 0.
pub spec fn true_parts(target: Target, link: Link, position: Position) -> (F64, F64, F64) {
  (tip, facing) = (position.tip, position.direction)
  apart = if target.has_point { (tip.x - target.at.x).hypot(tip.y - target.at.y) } else { 0.0 }
  heading = target.heading else return (apart, 0.0, 0.0)
  wanted = vec2(heading.cos_full_range(), heading.sin_full_range())
  (along, across) = (facing.dot(wanted), facing.cross(wanted))
  error = if along == 0.0 and across == 0.0 { 0.0 } else { across.atan2(along) }
  (apart, error, 2.0 * (target.lever else link.length) * (error / 2.0).sin().abs())
}

pub spec fn true_gap(target: Target, links: [Link], positions: [Position]) -> F64 {
  link = links.get(target.link) else return F64.nan()
  position = positions.get(target.link) else return F64.nan()
  (apart, _, miss) = true_parts(target, link, position)
  if miss == 0.0 { apart } else { max(apart.hypot(miss), max(apart, miss)) }
}

pub spec fn sum_of_squared_gaps(targets: [Target], links: [Link], positions: [Position]) -> F64 {
  target = targets.last() else return 0.0
  length = true_gap(target, links, positions)
  sum_of_squared_gaps(targets[..targets.size - 1], links, positions) + length * length
}
