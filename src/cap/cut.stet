// The cap on how far a joint turns in one solve.
import ../link { Link }

// A joint that's making for its limit is left at least this far short of it. That's enough for a
// solve to move for, even where the limb is almost straight, and the gain goes as its square.
const least_remainder = 5e-4

// But a turn never gives up more than this share of the cap for that.
const most_given_up = 0.1

pub spec fn is_within_cap(from: [F64], to: [F64], max_turn: F64) -> Bool {
  to.size == from.size and every index, angle in from { (to[index] - angle).abs() <= max_turn }
}

pub fn keeps_cap(from: [F64], to: [F64], max_turn: F64) -> Bool {
  proved require from.size == to.size
  claim result == is_within_cap(from, to, max_turn)

  for index, angle in from {
    if not (to[index] - angle).abs() <= max_turn { return false }
  }

  true
}

// A turn that's within the cap is made in full. Any other goes the same way round, if it moves at
// all, and stops within the cap.
pub spec fn is_cut(from: F64, to: F64, max_turn: F64, angle: F64) -> Bool {
  if (to - from).abs() <= max_turn { return identical(angle, to) }

  identical(angle, from)
    or ((from < angle < to or to < angle < from) and (angle - from).abs() <= max_turn)
}

// Returns the pose `to`, with each joint cut as `cut_joint` does.
pub fn cut_joints(links: [Link], from: [F64], to: [F64], max_turn: F64) -> List<F64> {
  proved require links.size == from.size == to.size
  claim result.size == from.size
  claim every index, angle in result { is_cut(from[index], to[index], max_turn, angle) }

  List.filled_by(from.size, index => cut_joint(links[index], from[index], to[index], max_turn))
}

// Cuts one joint's turn, unless that would leave a sliver between the joint and its limit. No later
// solve would close one, since that gains next to nothing. So the joint stops a little sooner, and
// the next solve takes it there.
pub fn cut_joint(link: Link, from: F64, to: F64, max_turn: F64) -> F64 {
  claim is_cut(from, to, max_turn, result)

  angle = cut_turn(from, to, max_turn)
  remainder = min(least_remainder, most_given_up * max_turn)
  if link.is_at_limit(to) and 0.0 < (to - angle).abs() < remainder {
    cut_turn(from, angle, (to - from).abs() - remainder)
  } else {
    angle
  }
}

// Returns the angle that's as far toward `to` as the cap allows.
pub fn cut_turn(from: F64, to: F64, max_turn: F64) -> F64 {
  claim is_cut(from, to, max_turn, result)

  if (to - from).abs() <= max_turn { return to }

  // The sum may be rounded to just over the cap.
  stop = if to > from { from + max_turn } else { from - max_turn }
  for angle in [stop, stop.nextafter(from)] {
    if (from < angle < to or to < angle < from) and (angle - from).abs() <= max_turn {
      return angle
    }
  }

  from  // The cap is too small to change this angle.
}
