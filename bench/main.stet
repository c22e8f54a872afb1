// Measures how often and how fast the solver reaches targets. Each puzzle takes its targets from a
// random pose, so they can all be reached, and starts from another. Each shape is tried with points
// alone, and then with a heading at each point too.
import random
import reach { Link, Rig, Target }

data Shape { name: Text, rig: Rig, tips: List<Int>, puzzles: Int = 1_000 }

// Returns a link that can bend this far each way.
fn hinge(bend: F64) -> Link { Link { length: 1.0, min_angle: -bend, max_angle: bend } }

fn chain(size: Size, bend: F64, puzzles: Int = 1_000) -> Shape {
  rig = Rig.chain(List.filled(size, hinge(bend)))
  Shape { name: "chain of {size}, bending {bend}", rig, tips: [size - 1], puzzles }
}

// A spine of three links, with arms of three links.
fn tree(arms: Size, bend: F64) -> Shape {
  var rig = Rig.chain(List.filled(3, hinge(bend))), tips = List<Int>()
  for _ in 0..arms {
    var tip = 2
    for _ in 0..3 { tip = rig.add(hinge(bend), parent: tip) }
    tips.push(tip)
  }

  Shape { name: "{arms} arms, bending {bend}", rig, tips }
}

fn random_pose(rig: Rig, edit rng: random.Rng) -> List<F64> {
  rig.links.map(link => link.max_angle * (2.0 * rng.float() - 1.0))
}

// Returns how many of the puzzles were solved, and the sweeps that they all took.
fn solve_puzzles(shape: Shape, has_headings: Bool) -> (Int, Int) {
  var rng = random.new(7), solved = 0, sweeps = 0
  for _ in 0..shape.puzzles {
    known = shape.rig.positions(random_pose(shape.rig, edit rng))
    targets = shape.tips.map(link => {
      heading = known[link].direction.y.atan2(known[link].direction.x)
      Target { link, at: known[link].tip, heading: if has_headings { heading } else { none } }
    })

    solution = reach.solve(shape.rig, random_pose(shape.rig, edit rng), targets)
    if solution.is_reached() { solved += 1 }
    sweeps += solution.sweeps
  }

  (solved, sweeps)
}

fn measure(shape: Shape, has_headings: Bool) {
  began = Clock.monotonic()
  (solved, sweeps) = solve_puzzles(shape, has_headings)
  micros = (Clock.monotonic() - began).micros() / shape.puzzles
  cost = "{sweeps / shape.puzzles} sweeps and {micros} us each"
  Console.print("{shape.name.pad_end(30)} reached {solved} of {shape.puzzles}, in {cost}")
}

fn main() {
  shapes = [
    chain(2, 2.0),
    chain(3, 0.5),
    chain(3, 2.0),
    chain(3, 9.0),
    chain(4, 0.5),
    chain(4, 2.0),
    chain(10, 0.2),
    chain(10, 1.0),
    chain(100, 0.1),
    chain(100, 1.0),
    chain(10_000, 0.1, puzzles: 10),
    tree(2, 0.5),
    tree(2, 1.5),
    tree(2, 9.0),
    tree(5, 0.5),
    tree(5, 1.5),
    tree(5, 9.0),
  ]

  for has_headings in [false, true] {
    Console.print(if has_headings { "\nWith headings:" } else { "With points alone:" })
    for shape in shapes { measure(shape, has_headings) }
  }
}
