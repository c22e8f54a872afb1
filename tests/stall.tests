// A cap never stops a limb for good while a small turn of one joint would clearly bring it closer.
import reach { Options }
import ./animation { animate }
import ./helpers { Puzzle, rope, target }

fn curled(size: Size, bend: F64, x: F64, y: F64, max_turn: F64 = 0.05) -> Puzzle {
  (pose, options) = (List.filled(size, bend), Options { max_turn })
  Puzzle { rig: rope(size), pose, targets: [target(size - 1, x, y)], options }
}

test "a long curled chain sets off in its first solve" {
  expect animate(curled(50, 0.1, 44.0, 19.0), 1).gaps[0].distance < 55.32
}

test "a long curled chain reaches" {
  puzzle = each(
    curled(50, 0.1, 44.0, 19.0),
    curled(50, 0.1, 44.0, 19.0, max_turn: 0.06),
    curled(50, 0.1, 43.0, 19.0),
    curled(50, 0.1, 39.0, 25.0),
    curled(100, 0.2, -66.0, 68.0),
  )
  expect animate(puzzle, 100).is_reached()
}
