// Poses a few rigs, and prints an SVG picture of them.
import math { pi }
import reach { Link, Options, Rig, Target }
import vectors { vec2 }
import ./picture { Scene }

// Returns a link whose limits are given in degrees.
fn hinge(length: F64, low: F64, high: F64) -> Link {
  Link { length, min_angle: low.to_radians(), max_angle: high.to_radians() }
}

fn scene(title: Str, rig: Rig, pose: [F64], targets: [Target], locked: [Int] = []) -> Scene {
  solution = reach.solve(rig, pose, targets, Options { locked })
  Scene { title, before: rig.positions(pose), targets, solution }
}

fn arm(title: Str, forearm: Link) -> Scene {
  var rig = Rig.chain([Link { length: 3.0 }, forearm])
  rig.move_base(vec2(-2.0, 2.0))
  scene(title, rig, [0.7, 0.2], [Target { link: 1, at: vec2(2.0, 2.0) }])
}

fn puppet(title: Str, is_stiff: Bool) -> Scene {
  var rig = Rig.new()
  hips = rig.add(hinge(1.6, 60.0, 120.0))
  chest = rig.add(hinge(1.6, -30.0, 30.0), parent: hips)
  _ = rig.add(hinge(0.8, -40.0, 40.0), parent: chest)  // The head has no target, so it rides along.
  left_arm = rig.add(hinge(1.4, 10.0, 170.0), parent: chest)
  left_hand = rig.add(hinge(1.2, -150.0, 0.0), parent: left_arm)
  right_arm = rig.add(hinge(1.4, -170.0, -10.0), parent: chest)
  right_hand = rig.add(hinge(1.2, 0.0, 150.0), parent: right_arm)

  lamp = Target { link: left_hand, at: vec2(-0.8, 4.2) }
  doorknob = Target { link: right_hand, at: vec2(3.3, 2.4) }
  locked: List<Int> = if is_stiff { [hips, chest] } else { [] }
  scene(title, rig, [pi / 2.0, 0.0, 0.0, 2.7, -0.2, -2.7, 0.2], [lamp, doorknob], locked)
}

fn tentacle(title: Str, x: F64, y: F64) -> Scene {
  rig = Rig.chain([hinge(0.6, 45.0, 135.0)] + List.filled(9, hinge(0.6, -60.0, 60.0)))
  scene(title, rig, [pi / 2.0] + List.filled(9, 0.0), [Target { link: 9, at: vec2(x, y) }])
}

fn scenes() -> List<Scene> {
  [
    arm("The nearer elbow", Link { length: 2.5 }),
    puppet("Two hands share a spine", is_stiff: false),
    tentacle("A long chain", 3.0, 3.0),
    arm("An elbow that bends one way", hinge(2.5, 0.0, 75.0)),
    puppet("The spine is locked", is_stiff: true),
    tentacle("Out of a straight line", 0.0, 4.5),
  ]
}

fn main() { Console.print(picture.draw(scenes()).text()) }
