// A plain model of the elbow rule for the arms of a searched limb, and for a leg's knee.
import math { tau }
import reach { Link, Rig }
import ./basics { Puzzle, turn }

// Returns a link and then each one above it.
fn lineage(rig: Rig, link: Int) -> List<Int> {
  var links: List<Int> = [link]
  while rig.parents[links[links.size - 1]] is some(parent) { links.push(parent) }

  links
}

// Returns the shoulder and the elbow of the arm that ends at a tip, if it has one, and its wrist.
fn arm_of(puzzle: Puzzle, tip: Int) -> (Int, Int, Int?)? {
  own = puzzle.targets.filter(each => each.link == tip)
  if not own.any(each => each.has_point) { return none }

  var joints = List<Int>(), length = 0.0, wrist: Int? = none
  for index in lineage(puzzle.rig, tip) {
    link = puzzle.rig.links[index]
    can_turn = link.min_angle < link.max_angle and not puzzle.options.locked.has(index)
    if wrist is none and own.any(each => each.heading is not none) {
      if can_turn { wrist = index }
      continue
    }

    length += link.length
    if can_turn and length > 0.0 { joints.push(index) }
  }

  [elbow, shoulder, ..] = joints else return none
  others = puzzle.targets.filter(each => each.link != tip)
  if others.any(each => lineage(puzzle.rig, each.link).has(shoulder)) { return none }
  (shoulder, elbow, wrist)
}

// Whether the joint can point this way, with some number of whole turns.
fn can_point(link: Link, angle: F64) -> Bool {
  [-3.0, -2.0, -1.0, 0.0, 1.0, 2.0, 3.0].any(turns => {
    link.min_angle - 1e-14 <= angle + turns * tau <= link.max_angle + 1e-14
  })
}

// Whether no arm's elbow has a mirror image that's allowed, and is nearer to where it began. A
// difference that's under this share of the arm's size is taken to be rounding.
pub fn has_nearer_elbows(puzzle: Puzzle, angles: [F64], share: F64 = 1e-12) -> Bool {
  (before, after) = (puzzle.rig.positions(puzzle.pose), puzzle.rig.positions(angles))
  puzzle.targets.all(target => {
    (first, second, wrist) = arm_of(puzzle, target.link) else return true
    shoulder = after[first].start
    end = if wrist is some(third) { after[third].start } else { after[target.link].tip }
    (elbow, hand) = (after[second].start - shoulder, end - shoulder)
    size = elbow.length() + hand.length()
    if hand.length() <= share * size { return true }  // There's no line to mirror it in.

    rounding = share * size + 1e-14 * size * elbow.length() / hand.length()
    mirrored = hand * (2.0 * elbow.dot(hand) / hand.dot(hand)) - elbow
    bending = turn(mirrored, hand - mirrored) - turn(elbow, hand - elbow)
    began = before[second].start - shoulder
    (elbow - began).length() <= (mirrored - began).length() + rounding
      or not can_point(puzzle.rig.links[first], angles[first] + turn(elbow, mirrored))
      or not can_point(puzzle.rig.links[second], angles[second] + bending)
      or (wrist is some(third)
        and not can_point(
          puzzle.rig.links[third],
          angles[third] + turn(hand - mirrored, hand - elbow),
        ))
  })
}
