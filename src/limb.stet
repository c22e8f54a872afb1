// The part of a rig that a solver works on: one branch, hanging from a mount that doesn't move.
import ./branch { Branch, leads_to_target }
import ./geometry { Point, angle_between, direction_of }
import ./link { Link, within_limits }
import ./rig { Position, Rig, is_layout, is_tree, place }
import ./target { Target, are_on_links, gap, total_squared_gap }

// How much of a gap may be rounding, as a share of the size of the coordinates.
const rounding = 1e-14

// A locked joint has both its limits at its angle here, so the solvers only deal with limits.
pub type Limb {
  pub readonly links: List<Link>,
  pub readonly parents: List<Int?>,
  pub readonly mount: Position,
  pub readonly start: List<F64>,
  pub readonly targets: List<Target>,
}
  claim @links.size > 0 and is_tree(@parents, @links.size)
  claim within_limits(@links, @start)
  claim are_on_links(@targets, @links.size)

// A pose of a limb, and how well it does.
pub type Attempt {
  pub readonly pose: List<F64>,
  pub readonly positions: List<Position>,
  pub readonly squared_gap: F64,
}
  claim @positions.size == @pose.size

// Returns where a joint has to be, for the links beyond it to meet the target as one rigid piece.
pub fn Attempt.place_for(self, joint: Int, target: Target) -> Point {
  proved require 0 <= joint < @pose.size and 0 <= target.link < @pose.size

  hand = @positions[target.link]
  piece = hand.tip - @positions[joint].start
  target.at - piece.rotate(direction_of(target.error_of(hand)))
}

// `links` are the rig's with their locks, and `positions` are where `pose` puts them.
pub fn Limb.new(
  rig: Rig,
  branch: Branch,
  links: [Link],
  pose: [F64],
  positions: [Position],
) -> Limb {
  proved require rig.links.size == links.size == positions.size
  proved require branch.fits(links.size) and within_limits(links, pose)
  claim identical(result.links, branch.members.map(index => links[index]))
  claim identical(result.start, branch.members.map(index => pose[index]))

  parent = rig.parents[branch.members[0]]
  Limb {
    links: branch.members.map(index => links[index]),
    parents: branch.parents,
    mount: if parent is some(index) { positions[index] } else { rig.mount() },
    start: branch.members.map(index => pose[index]),
    targets: branch.targets,
  }
}

// Returns the limb with other links, which have to allow its starting pose.
pub fn Limb.with_links(self, take links: List<Link>) -> Limb {
  proved require within_limits(links, @start)
  claim identical(result.links, old links) and identical(result.start, @start)

  Limb { ..self, links }
}

// Returns the limb with other targets.
pub fn Limb.with_targets(take self, take targets: List<Target>) -> Limb {
  proved require are_on_links(targets, @links.size)
  claim identical(result.links, old @links)

  Limb { ..self, targets }
}

// Locks a joint at an angle, which is then where it starts.
pub fn Limb.lock(edit self, joint: Int, angle: F64) {
  proved require @has_link(joint) and angle.is_finite()
  claim @links.size == old @links.size and identical(@targets, old @targets)
  claim every index, link in old @links {
    identical(@links[index], if index == joint { link.locked_at(angle) } else { link })
  }

  @links[joint] = @links[joint].locked_at(angle)
  @start[joint] = angle
}

// Says of each joint whether turning it could change the gap of one of these targets.
pub fn Limb.joints_that_matter(self, targets: [Target]) -> List<Bool> {
  proved require are_on_links(targets, @links.size)
  claim result.size == @links.size

  leads_to_target(@parents, @before_wrists(targets))
}

// A link of no length can turn for a heading without moving its tip. So this moves each target
// that's only a point back to the last link that has a length, or else to the first link.
fn Limb.before_wrists(self, targets: [Target]) -> List<Target> {
  proved require are_on_links(targets, @links.size)
  claim are_on_links(result, @links.size)

  var movers = List<Int>()
  for index, link in @links {
    invariant movers.size == index and every each in movers { @has_link(each) }

    movers.push(
      if link.length == 0.0 and @parents[index] is some(above) { movers[above] } else { index }
    )
  }

  targets.map(each => Target {
    ..each,
    link: if each.heading is none { movers[each.link] } else { each.link },
  })
}

pub fn Limb.has_heading(self) -> Bool { @targets.any(target => target.heading is not none) }

// Whether it has as many links as the other, and allows no angle that the other doesn't.
pub spec fn Limb.is_no_looser_than(self, other: Limb) -> Bool {
  @links.size == other.links.size and every index, link in @links {
    other.links[index].min_angle <= link.min_angle
      and link.max_angle <= other.links[index].max_angle
  }
}

pub spec fn Limb.has_link(self, index: Int) -> Bool { 0 <= index < @links.size }

pub spec fn Limb.allows(self, pose: [F64]) -> Bool { within_limits(@links, pose) }

pub fn Limb.attempt(self, take pose: List<F64>) -> Attempt {
  proved require pose.size == @links.size
  claim identical(result.pose, old pose)
  claim is_layout(result.positions, @links, @parents, @mount, result.pose)

  positions = place(@links, @parents, @mount, pose)
  squared_gap = total_squared_gap(@targets, @links, positions)
  Attempt { pose, positions, squared_gap }
}

pub fn Limb.gap(self, target: Target, attempt: Attempt) -> F64 {
  proved require @has_link(target.link) and attempt.pose.size == @links.size

  gap(target, @links, attempt.positions)
}

// Returns how much of the total squared gap may be rounding.
pub fn Limb.total_rounding(self, attempt: Attempt) -> F64 {
  proved require @allows(attempt.pose)

  @targets.sum(target => {
    length = @gap(target, attempt)
    far = if target.has_point { target.at.length() } else { 0.0 }
    lever = if target.heading is none { 0.0 } else { target.lever_on(@links[target.link]) }
    rounding * length * (length + far + lever + @mount.tip.length())
  })
}

pub fn Limb.is_solved_by(self, attempt: Attempt, tolerance: F64) -> Bool {
  proved require attempt.pose.size == @links.size
  claim result == every target in @targets { @gap(target, attempt) <= tolerance }

  @targets.all(target => @gap(target, attempt) <= tolerance)
}

// Whether any target is reached before, and not after.
pub fn Limb.loses_target(self, before: Attempt, after: Attempt, tolerance: F64) -> Bool {
  proved require before.pose.size == after.pose.size == @links.size

  @targets.any(each => {
    @gap(each, before) <= tolerance and not @gap(each, after) <= tolerance
  })
}

// Returns how far each link's tip would be from the mount if every joint were straight.
pub fn Limb.spans(self) -> List<F64> {
  claim result.size == @links.size

  var spans = List<F64>()
  for index, link in @links {
    spans.push(link.length + if @parents[index] is some(parent) { spans[parent] } else { 0.0 })
  }

  spans
}

pub fn Limb.longest_span(self) -> F64 { @spans().max_by(each => each) else never }

pub fn Limb.turning_joints(self) -> List<Int> {
  claim every index in result { @has_link(index) }
  claim every index, link in @links { result.has(index) == (link.min_angle < link.max_angle) }
  claim every at in 1..result.size { result[at - 1] < result[at] }

  List.filled_by(@links.size, index => index).filter(index => @links[index].can_turn())
}

// Tries a pose, but without any whole turn that a joint has gained since the start.
pub fn Limb.unwound(self, pose: [F64]) -> Attempt {
  proved require pose.size == @links.size
  claim @allows(result.pose)

  @attempt(List.filled_by(pose.size, index => {
    @links[index].closest_angle(pose[index], near: @start[index])
  }))
}

// Turns one joint as near to an angle as its limits allow.
pub fn Limb.with_angle(self, from: Attempt, joint: Int, angle: F64) -> Attempt {
  proved require @has_link(joint)
  proved require @allows(from.pose)
  claim @allows(result.pose)

  @with_exact_angle(from, joint, @links[joint].closest_angle(angle, near: @start[joint]))
}

// Does the same, but without adding or taking away whole turns.
pub fn Limb.with_exact_angle(self, from: Attempt, joint: Int, angle: F64) -> Attempt {
  proved require @has_link(joint)
  proved require @allows(from.pose)
  claim @allows(result.pose)

  var pose = copy from.pose
  pose[joint] = @links[joint].clamp(angle)
  @attempt(pose)
}

// Turns one joint to bring a tip as near to its target as that joint can.
pub fn Limb.aimed(self, from: Attempt, joint: Int, target: Target) -> Attempt {
  proved require @has_link(joint) and @has_link(target.link)
  proved require @allows(from.pose)
  claim @allows(result.pose)

  pivot = from.positions[joint].start
  turn = angle_between(from.positions[target.link].tip - pivot, target.at - pivot)
  @with_angle(from, joint, from.pose[joint] + turn)
}

// Turns one joint to point a link as near to its heading as that joint can.
pub fn Limb.faced(self, from: Attempt, joint: Int, target: Target) -> Attempt {
  proved require @has_link(joint) and @has_link(target.link)
  proved require @allows(from.pose)
  claim @allows(result.pose)

  @with_angle(from, joint, from.pose[joint] + target.error_of(from.positions[target.link]))
}

// Moves each joint this share of the way from one pose to another, as far as its limits allow.
// A share over 1 goes past the other pose, and one under 0 goes away from it.
pub fn Limb.blend(self, from: [F64], to: [F64], share: F64) -> Attempt {
  proved require from.size == to.size == @links.size
  claim @allows(result.pose)

  @attempt(List.filled_by(@links.size, index => {
    @links[index].clamp(from[index] + share * (to[index] - from[index]))
  }))
}
