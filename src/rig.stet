// A tree of links, and where a pose puts them.
import vectors { vec2 }
import ./geometry { Point, direction_of, is_in_range, max_distance }
import ./link { Link, within_limits }
import ./problem { Problem }

// A chain or a tree of links, which are numbered from 0 in the order that they were added. A pose
// is a list with an angle for each. A link that has no parent starts at the base, and its angle is
// measured from the x axis.
pub type Rig {
  pub readonly base: Point,
  pub readonly links: List<Link>,
  pub readonly parents: List<Int?>,
}
  claim is_in_range(@base)
  claim every link in @links { link.is_valid() }
  claim is_tree(@parents, @links.size)

// There's a parent or none for each link, and a parent comes before its child, so there's no cycle.
pub spec fn is_tree(parents: [Int?], link_count: Int) -> Bool {
  parents.size == link_count and every index, parent in parents {
    if parent is some(above) { 0 <= above < index }
  }
}

// Where a link lies. Its direction has a length of 1.
pub data Position { start: Point, tip: Point, direction: Point }

// Returns a rig with no links, whose base is at (0, 0).
pub fn Rig.new() -> Rig { Rig { base: vec2(0.0, 0.0), links: [], parents: [] } }

// Returns a rig in which each link hangs from the one before it.
pub fn Rig.chain(links: [Link]) -> Rig fails Problem {
  claim never panics
  claim succeeds == every link in links { link.is_valid() }
  claim if succeeds { identical(result.links, links) and is_chain(result.parents) }

  var rig = Rig.new(), last: Int? = none
  for index, link in links {
    invariant identical(rig.links, links[..index]) and is_chain(rig.parents)
    invariant last == if index == 0 { none } else { index - 1 }

    last = rig.add(link, parent: last)
  }

  rig
}

pub spec fn is_chain(parents: [Int?]) -> Bool {
  every index, parent in parents {
    if parent is some(above) { above == index - 1 } else { index == 0 }
  }
}

// Hangs a link from the tip of its parent, or else from the base, and returns its index.
pub fn Rig.add(edit self, link: Link, parent: Int? = none) -> Int fails Problem {
  claim never panics
  claim succeeds == (link.is_valid() and if parent is some(above) { 0 <= above < old @links.size })
  claim if fails { identical(self, old self) }
  claim if succeeds {
    result == old @links.size
      and identical(@links, old @links + [link])
      and identical(@parents, old @parents + [parent])
      and identical(@base, old @base)
  }

  index = @links.size
  if not 0.0 <= link.length <= max_distance { fail :bad_length(index) }
  if not link.allows_some_angle() { fail :bad_limits(index) }
  if parent is some(above) and not @has_link(above) { fail :no_such_link(above) }

  @links.push(link)
  @parents.push(parent)
  index
}

pub fn Rig.move_base(edit self, base: Point) fails Problem {
  claim never panics
  claim succeeds == (base.x.abs() <= 1e100 and base.y.abs() <= 1e100)
  claim identical(@base, if succeeds { base } else { old @base })
  claim identical(@links, old @links) and identical(@parents, old @parents)

  if not is_in_range(base) { fail :bad_base }
  @base = base
}

pub fn Rig.has_link(self, index: Int) -> Bool { 0 <= index < @links.size }

// Returns where each link lies in a pose, which needn't be within the limits.
pub fn Rig.positions(self, pose: [F64]) -> List<Position> fails Problem {
  claim never panics
  claim succeeds == (pose.size == @links.size and pose.all(angle => angle.is_finite()))
  claim if succeeds { @lays_out(pose, result) }

  @check_angles(pose)
  place(@links, @parents, @mount(), pose)
}

// Returns the pose with each angle that's past a limit moved back to that limit.
pub fn Rig.clamp(self, pose: [F64]) -> List<F64> fails Problem {
  claim never panics
  claim succeeds == (pose.size == @links.size and pose.all(angle => angle.is_finite()))
  claim if succeeds {
    within_limits(@links, result) and every index, link in @links {
      angle = pose[index]
      result[index]
        == if angle < link.min_angle {
          link.min_angle
        } else if angle > link.max_angle {
          link.max_angle
        } else {
          angle
        }
    }
  }

  @check_angles(pose)
  List.filled_by(pose.size, index => @links[index].clamp(pose[index]))
}

// Fails unless the pose has an angle for each link, within that link's limits.
pub fn Rig.check_pose(self, pose: [F64]) fails Problem {
  claim never panics
  claim succeeds == within_limits(@links, pose)

  @check_angles(pose)
  for index, link in @links {
    if not link.allows(pose[index]) { fail :outside_limits(index) }
  }
}

fn Rig.check_angles(self, pose: [F64]) fails Problem {
  if pose.size != @links.size { fail :wrong_pose_size }
  if pose.find_where(angle => not angle.is_finite()) is some(index) {
    fail :angle_not_finite(index)
  }
}

// The base acts as a parent that has no length, and points along the x axis.
internal fn Rig.mount(self) -> Position {
  Position { start: @base, tip: @base, direction: vec2(1.0, 0.0) }
}

// Lays out links, with those that have no parent hanging from the mount. It turns each parent's
// direction, and doesn't add up angles, since one huge angle would swallow the others.
internal fn place(links: [Link], parents: [Int?], mount: Position, pose: [F64]) -> List<Position> {
  proved require is_tree(parents, links.size) and pose.size == links.size
  claim result.size == links.size
  claim is_layout(result, links, parents, mount, pose)

  var positions = List<Position>()
  positions.reserve(links.size)
  for index, link in links {
    parent = if parents[index] is some(above) { positions[above] } else { mount }
    direction = parent.direction.rotate(direction_of(pose[index]))
    tip = parent.tip + direction * link.length
    positions.push(Position { start: parent.tip, tip, direction })
  }

  positions
}

// Each link starts at its parent's tip, turns from its direction by the angle, and has its length.
pub spec fn is_layout(
  positions: [Position],
  links: [Link],
  parents: [Int?],
  mount: Position,
  pose: [F64],
) -> Bool {
  is_tree(parents, links.size)
    and positions.size == pose.size == links.size
    and every index, position in positions {
      parent = if parents[index] is some(above) { positions[above] } else { mount }
      turn = vec2(pose[index].cos_full_range(), pose[index].sin_full_range())
      identical(position.start, parent.tip)
        and identical(position.direction, parent.direction.rotate(turn))
        and identical(position.tip, position.start + position.direction * links[index].length)
    }
}

pub spec fn Rig.lays_out(self, pose: [F64], positions: [Position]) -> Bool {
  base = Position { start: @base, tip: @base, direction: vec2(1.0, 0.0) }
  is_layout(positions, @links, @parents, base, pose)
}
