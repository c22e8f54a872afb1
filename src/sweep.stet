// One pass of cyclic coordinate descent: each joint in turn, from the tips to the base, goes to the
// angle that leaves the least total squared gap.
import vectors { vec2 }
import ./geometry { Point, angle_of, direction_of, turn_between }
import ./limb { Attempt, Limb }

// Sums over the targets beyond a joint, with every point measured from that joint. Handing them
// down the tree lets a sweep visit each link and each target just once.
pub type Pull {
  count: F64 = 0.0,
  tips: Point = vec2(0.0, 0.0),
  goals: Point = vec2(0.0, 0.0),
  // The sum of turn_between(tip, goal). Its angle is the joint's best turn.
  turns: Point = vec2(0.0, 0.0),
}

pub Pull is vector

// Returns the sums for each link's own targets, measured from its tip.
pub fn pulls_at_tips(limb: Limb, attempt: Attempt) -> List<Pull> {
  proved require limb.allows(attempt.pose)
  claim result.size == limb.links.size

  var pulls = List.filled(limb.links.size, Pull {})
  for target in limb.targets {
    position = attempt.positions[target.link]
    if target.has_point {
      pulls[target.link] += Pull { count: 1.0, goals: target.at - position.tip }
    }

    // A heading pulls like a tip that's a lever's length from the joint, whichever joint that is.
    if target.heading is some(heading) {
      lever = target.lever_on(limb.links[target.link])
      turn = turn_between(position.direction, direction_of(heading))
      pulls[target.link].turns += turn * (lever * lever)
    }
  }

  pulls
}

// Returns the same sums with `offset` added to every tip and goal.
pub fn Pull.shifted(self, offset: Point) -> Pull {
  goals = @goals + offset * @count
  turns = @turns + turn_between(@tips, offset) + turn_between(offset, goals)
  Pull { count: @count, tips: @tips + offset * @count, goals, turns }
}

// Returns the sums after the tips have swung around the joint.
pub fn Pull.turned(self, angle: F64) -> Pull {
  turn = direction_of(angle)
  Pull { ..self, tips: @tips.rotate(turn), turns: turn_between(turn, @turns) }
}

// Returns what that swing adds to the total squared gap.
pub fn Pull.loss(self, angle: F64) -> F64 {
  half = direction_of(angle / 2.0)
  4.0 * half.y * @turns.cross(half)
}

// Returns the pose after each joint has been turned once. Damping, which is a squared length, acts
// like one more target that holds each joint where it is.
pub fn sweep(limb: Limb, from: Attempt, damping: F64) -> List<F64> {
  proved require limb.allows(from.pose)
  claim limb.allows(result)

  var pose = copy from.pose, pulls = pulls_at_tips(limb, from)

  // Children come after their parents, so a link hasn't moved yet when its turn comes.
  for index, link in reverse limb.links {
    pull = pulls[index].shifted(from.positions[index].direction * link.length)
    turn = angle_of(pull.turns + vec2(damping, 0.0))
    pose[index] = link.closest_angle(pose[index] + turn, near: limb.start[index])
    if limb.parents[index] is some(parent) {
      pulls[parent] += pull.turned(pose[index] - from.pose[index])
    }
  }

  pose
}

// One joint's best angle while the others stay still, and what it takes off the total squared gap.
pub data SingleTurn { joint: Int, angle: F64, gain: F64 }

pub fn single_turns(limb: Limb, from: Attempt) -> List<SingleTurn> {
  proved require limb.allows(from.pose)
  claim every turn in result { limb.has_link(turn.joint) }

  var turns = List<SingleTurn>(), pulls = pulls_at_tips(limb, from)
  for joint, link in reverse limb.links {
    pull = pulls[joint].shifted(from.positions[joint].direction * link.length)
    angle = link.closest_angle(from.pose[joint] + angle_of(pull.turns), near: from.pose[joint])
    turns.push(SingleTurn { joint, angle, gain: -pull.loss(angle - from.pose[joint]) })
    if limb.parents[joint] is some(parent) { pulls[parent] += pull }
  }

  turns
}

// Returns the pose after another kind of pass, in which the next joints turn back by as much as
// each joint turns. So the links beyond those slide along, and keep their headings. Without this, a
// heading that has a long lever would hold every joint still. A joint that's on a limit stays
// there.
pub fn slide(limb: Limb, from: Attempt, damping: F64) -> List<F64> {
  proved require limb.allows(from.pose)
  claim limb.allows(result)

  var pulls = pulls_at_tips(limb, from), turns = List.filled(limb.links.size, 0.0)

  // The least and the most that each link can turn, if the next joints are to turn back.
  var rooms = List.filled(limb.links.size, (-F64.infinity(), F64.infinity()))
  for index, link in reverse limb.links {
    angle = from.pose[index]
    var pull = pulls[index].shifted(from.positions[index].direction * link.length)
    var room = rooms[index]
    if not link.is_at_limit(angle) {
      wanted = max(room.0, min(angle_of(pull.turns + vec2(damping, 0.0)), room.1))
      turned = link.clamp(angle + wanted)
      turns[index] = turned - angle
      pull = Pull { count: pull.count, goals: pull.goals - pull.turned(turns[index]).tips }
      room = (turned - link.max_angle, turned - link.min_angle)
    }

    parent = limb.parents[index] else continue
    pulls[parent] += pull
    rooms[parent] = (max(rooms[parent].0, room.0), min(rooms[parent].1, room.1))
  }

  var pose = copy from.pose
  for index, link in limb.links {
    above = if limb.parents[index] is some(parent) { turns[parent] } else { 0.0 }
    if link.is_at_limit(from.pose[index]) { turns[index] = above }
    pose[index] = link.closest_angle(pose[index] + (turns[index] - above), near: limb.start[index])
  }

  pose
}
