import math { pi }
import ./geometry { distance }

fn has_tips(positions: [Position], tips: [Point]) -> Bool {
  positions.size == tips.size
    and every index, tip in tips { distance(positions[index].tip, tip) < 1e-12 }
}

test "each angle is measured from the link before" {
  rig = Rig.chain([Link { length: 3.0 }, Link { length: 2.0 }, Link { length: 1.0 }])
  positions = rig.positions([pi / 2.0, -pi / 2.0, 0.0])
  expect has_tips(positions, [vec2(0.0, 3.0), vec2(2.0, 3.0), vec2(3.0, 3.0)])
}

test "branches start at their parent's tip, and roots at the base" {
  var rig = Rig.new()
  rig.move_base(vec2(10.0, 20.0))
  spine = rig.add(Link { length: 2.0 })
  left = rig.add(Link { length: 1.0 }, parent: spine)
  right = rig.add(Link { length: 1.0 }, parent: spine)
  tail = rig.add(Link { length: 4.0 })

  positions = rig.positions([pi / 2.0, pi / 2.0, -pi / 2.0, pi])
  expect has_tips(positions, [vec2(10.0, 22.0), vec2(9.0, 22.0), vec2(11.0, 22.0), vec2(6.0, 20.0)])
  expect positions[each(left, right)].start == positions[spine].tip
  expect positions[tail].start == vec2(10.0, 20.0)
}

test "a huge angle doesn't swallow the next one" {
  rig = Rig.chain([Link { length: 3.0 }, Link { length: 4.0 }])
  expect rig.positions([1e300, pi / 2.0])[1].tip.length().is_near(5.0, 1e-12)
}

test "a bad link or base is refused, and changes nothing" {
  var rig = Rig.chain([Link { length: 1.0 }])
  endless = F64.infinity()
  for length in [-1.0, 1e101, endless, F64.nan()] {
    expect rig.add(Link { length }) fails :bad_length(1)
  }

  for (low, high) in [(1.0, 0.0), (F64.nan(), 0.0), (endless, endless), (-endless, -endless)] {
    expect rig.add(Link { length: 1.0, min_angle: low, max_angle: high }) fails :bad_limits(1)
  }

  expect rig.add(Link { length: 1.0 }, parent: 1) fails :no_such_link(1)
  expect rig.add(Link { length: 1.0 }, parent: -1) fails :no_such_link(-1)
  expect rig.move_base(vec2(0.0, each(F64.nan(), -1e101))) fails :bad_base
  expect rig == Rig.chain([Link { length: 1.0 }])
}

test "a pose needs a finite angle for each link" {
  rig = Rig.chain([Link { length: 1.0 }, Link { length: 1.0 }])
  expect rig.positions([0.0]) fails :wrong_pose_size
  expect rig.clamp([0.0, 0.0, 0.0]) fails :wrong_pose_size
  expect rig.positions([0.0, each(F64.nan(), F64.infinity())]) fails :angle_not_finite(1)
}

test "clamping brings a pose within its limits" {
  rig = Rig.chain(List.filled(3, Link { length: 1.0, min_angle: -1.0, max_angle: 2.0 }))
  expect rig.check_pose([0.5, -3.0, 9.0]) fails :outside_limits(1)
  expect rig.clamp([0.5, -3.0, 9.0]) == [0.5, -1.0, 2.0]
  rig.check_pose([0.5, -1.0, 2.0])
}
