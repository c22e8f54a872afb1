# reach
Poses a flat chain or tree of rigid links so that its tips reach targets (2D inverse kinematics).
You give it links, a current pose and targets. It returns the angles, the positions, the gap that's
left at each target, and the joints that ended on a limit.

Add it to your project with `stet add PATH/TO/THIS/FOLDER local/reach`.

```stet
import local/reach { Link, Rig, Target }
import vectors { vec2 }

fn main() {
  var arm = Rig.new()
  upper = arm.add(Link { length: 3.0 })
  forearm = arm.add(Link { length: 4.0, min_angle: 0.0, max_angle: 2.5 }, parent: upper)

  doorknob = Target { link: forearm, at: vec2(5.0, 0.0) }
  solution = reach.solve(arm, [0.0, 0.0], [doorknob])
  if solution.is_reached() {
    Console.print("bend the elbow {solution.angles[forearm].to_degrees().to_fixed(0)} degrees")
  } else {
    Console.print("{solution.gaps[0].distance} away, with {solution.at_limit} at their limits")
  }
}
```
This prints `bend the elbow 90 degrees`. demo/main.stet also poses a puppet and a tentacle, and
draws them: `stet build demo/main.stet -o tmp/demo && tmp/demo > tmp/demo.svg`.

## Using it
Each link has a joint at its start. Its angle is in radians, counterclockwise from its parent's
direction (with y up), or from the x axis if it has no parent. A pose is a list with an angle for
each link, in the order that they were added. A link with no limits turns freely.

| Call | What it does |
|-|-|
| `Rig.new()`, `rig.add(link, parent)` | Build a tree. `add` returns the link's index. |
| `Rig.chain(links)` | Builds a chain. |
| `rig.move_base(point)` | Moves the whole rig, which starts at (0, 0). |
| `rig.positions(pose)` | Returns each link's `start`, `tip` and `direction`. |
| `rig.check_pose(pose)`, `rig.clamp(pose)` | Test that a pose is within the limits, or bring it within them. |
| `reach.solve(rig, pose, targets, options)` | Returns `angles`, `positions`, `gaps`, `total_squared_gap`, `at_limit` and `sweeps`. |

| Option | Default | What it sets |
|-|-|-|
| `tolerance` | `1e-6` | The largest gap that counts as reached, in the units of your lengths. |
| `locked` | `[]` | The links whose joints mustn't turn, as in `Options { locked: [hips] }`. |
| `max_sweeps` | `2000` | The most passes over the joints of a long limb. |
| `max_nudges` | `24` | The most times that a stuck limb is shaken loose. |

A target that's out of reach isn't an error. Bad input, such as a NaN or a pose that's outside its
limits, fails with a `Problem` that says what's wrong.

To animate, pass each solution's `angles` as the next pose. Later nudges are large, so a stuck limb
may jump to a different pose that comes closer. A low `max_nudges` makes that rarer.

## How well it does
A limb with one target and just two joints that can turn is solved directly, by intersecting
circles. Any other is solved by turning one joint at a time. That's a search, so "not reached"
doesn't show that no pose could reach. Tips that share a joint settle for the least total squared
gap, so an impossible target can pull another tip off its own.

bench/main.stet starts from random poses, with random targets that can all be reached:

| Rig | Reached | Time for one solve |
|-|-|-|
| 2 links | 100% | 2 µs |
| A chain of 10 | 100% | 50 µs |
| A chain of 100 | 100% | 0.3 to 0.7 ms |
| A spine with 2 arms | over 99% | about 0.1 ms |
| A spine with 5 arms | 91% to 100%, by how tight its limits are | up to 0.7 ms |

A chain of a million links takes about 5 seconds.

## What's proved
For every call of `solve` that returns:
- Every angle is finite and within its limits, and locked joints come back exactly as given.
- Each gap is the distance from the reported tip to its target, and it's called reached exactly when
  that's within the tolerance.
- The positions are what `rig.positions` gives for the returned angles.
- `at_limit` has exactly the joints that can turn and are on a limit.
- It fails only for bad input, and always does for that (`is_valid_input` in reach.stet).

It's also proved that, of the elbow positions that were found and judged close enough, the one
nearest the current elbow is picked. Finding and measuring them is only tested.

**Checked on every call:** the total squared gap doesn't grow. `solve` compares its answer with the
pose that it was given, and returns that pose if rounding made the answer worse.

**Only tested:** that positions and the total are geometrically right (against a plain model), that
a two-link limb gets its best pose (against a grid search), that longer limbs reach their targets
and escape straight lines, and that no accepted input causes a panic or a NaN.
