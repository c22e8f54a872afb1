fn hinge(min_angle: F64, max_angle: F64) -> Link { Link { length: 1.0, min_angle, max_angle } }

test "a free joint turns the short way, and keeps its whole turns" {
  free = Link { length: 1.0 }
  expect free.closest_angle(-3.0, near: 3.0).is_near(tau - 3.0, 1e-12)
  expect free.closest_angle(0.5, near: 5.0 * tau).is_near(5.0 * tau + 0.5, 1e-12)
}

test "a joint goes the long way round if a limit is in the way" {
  expect hinge(-3.0, 3.0).closest_angle(-2.9, near: 2.9).is_near(-2.9, 1e-12)
  expect hinge(0.0, F64.infinity()).closest_angle(-1.0, near: 0.0).is_near(tau - 1.0, 1e-12)
}

test "a joint that can't point the way stops at the better limit" {
  expect hinge(0.0, 2.0).closest_angle(-0.5, near: each(0.0, 2.0)) == 0.0
  expect hinge(0.0, 2.0).closest_angle(-3.0, near: each(0.0, 2.0)) == 2.0
}

test "rounding neither lifts a joint off its limit nor sends it the long way round" {
  expect hinge(0.0, 7.0).closest_angle(each(1e-16, -1e-16), near: 1.0) == 0.0
}

test "an angle that's just inside a limit isn't put on it" {
  expect hinge(0.0, 7.0).closest_angle(1e-13, near: 1.0) == 1e-13
}

test "angles whose difference would overflow still give an allowed one" {
  link = hinge(-F64.infinity(), F64.max_value())
  expect link.allows(link.closest_angle(F64.max_value(), near: -F64.max_value()))
}

test "no allowed angle points closer" (low: i8, width: u8, wanted_tenths: i8, is_near_low: Bool) {
  link = hinge(F64(low) / 10.0, F64(low) / 10.0 + F64(width) / 30.0)
  wanted = F64(wanted_tenths) / 10.0
  angle = link.closest_angle(wanted, if is_near_low { link.min_angle } else { link.max_angle })
  expect link.min_angle <= angle <= link.max_angle
  for step in 0..=Int(width) {
    other = link.min_angle + F64(step) / 30.0
    expect (other - wanted).cos() <= (angle - wanted).cos() + 1e-12
  }
}
