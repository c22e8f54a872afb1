# reach
To put a puppet's hand on a doorknob, a program has to work out its shoulder and elbow. This package
does that for any flat chain or tree of rigid links, which is called 2D inverse kinematics. You give
it the links, their current pose and some targets for their tips. It returns the new angles, the
positions, the gap that's left at each target, and the joints that ended on a limit.

No joint is ever bent past its limits, a locked joint doesn't move, and a solve never leaves the
total squared gap larger than it found it. "What's proved", below, says how sure each rule is.

## A first example
Add the package to your project with `stet add PATH/TO/THIS/FOLDER local/reach`. This program builds
an arm, starts it straight, and asks for the tip of its forearm to be at (5, 0):

```stet
import local/reach { Link, Rig, Target }
import vectors { vec2 }

fn main() {
  var arm = Rig.new()
  upper = arm.add(Link { length: 3.0 })
  forearm = arm.add(Link { length: 4.0, min_angle: 0.0, max_angle: 2.5 }, parent: upper)

  doorknob = Target { link: forearm, at: vec2(5.0, 0.0) }
  solution = reach.solve(arm, [0.0, 0.0], [doorknob])
  if solution.is_reached() {
    Console.print("bend the elbow {solution.angles[forearm].to_degrees().to_fixed(0)} degrees")
  } else {
    Console.print("{solution.gaps[0].distance} away, with {solution.at_limit} at their limits")
  }
}
```
It prints `bend the elbow 90 degrees`. For more, demo/main.stet poses a puppet and a tentacle, and
draws them: `stet build demo/main.stet -o tmp/demo && tmp/demo > tmp/demo.svg`.

## Using it
A rig is a tree of links, each with a joint at its start. A joint's angle is in radians,
counterclockwise from its parent's direction (with y up), or from the x axis if it has no parent. A
pose is a list with an angle for each link, in the order that they were added. A link with no limits
turns freely.

| Call | What it does |
|-|-|
| `Rig.new()`, `rig.add(link, parent)` | Build a tree. `add` returns the link's index. |
| `Rig.chain(links)` | Builds a chain. |
| `rig.move_base(point)` | Moves the whole rig, which starts at (0, 0). |
| `rig.positions(pose)` | Returns each link's `start`, `tip` and `direction`. |
| `rig.check_pose(pose)`, `rig.clamp(pose)` | Test that a pose is within the limits, or bring it within them. |
| `reach.solve(rig, pose, targets, options)` | Returns `angles`, `positions`, `gaps`, `total_squared_gap`, `at_limit` and `sweeps`. |

| Option | Default | What it sets |
|-|-|-|
| `tolerance` | `1e-6` | The largest gap that counts as reached, in the units of your lengths. |
| `locked` | `[]` | The links whose joints mustn't turn, as in `Options { locked: [hips] }`. |
| `max_sweeps` | `2000` | The most passes over the joints of a long limb, in one search. |
| `max_nudges` | `24` | The most times that a stuck limb is shaken loose. |
| `max_turn` | infinity | The cap: the most that any joint may turn in one solve, in radians. |

A target's gap is how far it still is from being met, and a solve makes the total of the squared
gaps as small as it can. A target that's out of reach isn't an error. Bad input, such as a NaN or a
pose that's outside its limits, fails with a `Problem` that says what's wrong.

## Headings
A target can also say which way its link points, in radians counterclockwise from the x axis. This
plants a foot flat on the ground:

```stet
import local/reach { Link, Rig, Target }
import vectors { vec2 }

fn main() {
  thigh = Link { length: 0.45, min_angle: -2.3, max_angle: 0.4 }
  shin = Link { length: 0.43, min_angle: -2.6, max_angle: 0.0 }
  foot = Link { length: 0.18, min_angle: 0.7, max_angle: 2.6 }

  planted = Target { link: 2, at: vec2(0.48, -0.8), heading: 0.0 }
  solution = reach.solve(Rig.chain([thigh, shin, foot]), [-1.2, -0.5, 1.7], [planted])
  Console.print("bend the ankle {solution.angles[2].to_degrees().to_fixed(0)} degrees")
}
```
This prints `bend the ankle 84 degrees`. `Target.facing(link, heading)` makes a target with a
heading and no point. Whole turns make no difference to a heading.

A heading's `lever` is a length that says how much it matters. It's the link's own length unless you
give one, so a link of no length needs one. Where a point and a heading conflict, the limb settles
for the least total squared gap, and a longer lever favors the heading.

| Each of `solution.gaps` has | Which is |
|-|-|
| `distance` | How far the tip is from the point, or 0 if there's none. |
| `error` | The turn that the link still needs, from -π to π, or 0 if there's no heading. |
| `miss` | 2 × lever × \|sin(error / 2)\|. |
| `length()` | The gap, √(distance² + miss²). |
| `is_reached` | Whether the gap is within the tolerance. |

## Animating
To animate, pass each solution's `angles` as the next pose. A limb that's stuck is shaken loose by
ever larger nudges, so it may jump to a different pose that comes closer. A low `max_nudges` makes
that rarer. To rule out jumps, set a cap, which spreads a move over several frames:

```stet
import local/reach { Link, Options, Rig, Target }
import vectors { vec2 }

fn main() {
  arm = Rig.chain([Link { length: 3.0 }, Link { length: 4.0 }])
  doorknob = Target { link: 1, at: vec2(5.0, 0.0) }
  var pose: List<F64> = [0.8, -0.9]
  for _ in 0..3 {
    solution = reach.solve(arm, pose, [doorknob], Options { max_turn: 0.25 })
    Console.print("{solution.gaps[0].distance.to_fixed(2)} away")
    pose = solution.angles
  }
}
```
This prints `1.67 away`, `0.68 away` and `0.00 away`. A cap mostly just slows a move down, but it
can also stop a limb short or change its elbow. "How a cap behaves", below, says when.

## How it chooses a pose
This section is about the pose that a solve makes for, before any cap.

The rig is split into limbs, and each is solved by itself. A limb is a joint that can turn and has
none above it that can, along with every link on the way to its targets. A limb whose targets are
all within tolerance doesn't move, and nor does a joint that has no target beyond it.

A limb with just two joints that can turn, and with its targets on one tip and no heading, is solved
directly, by intersecting circles. Of its two elbow positions, it takes the one nearer the current
elbow. If a limit stops that one short of the target, it's still taken so long as the gap is within
the tolerance. If only rounding separates the two, it takes the one that needs less turning, and
then the counterclockwise bend, so a straight arm bends the same way whichever way it faces. A tip
with several targets goes to their middle.

A leg is a limb with just three joints that can turn, whose only target has a point and a heading.
If any pose within its limits meets them, it finds one directly, to within rounding. It takes the
nearer knee, and breaks a tie as a two-link limb does. If a limb's only target is a heading, and its
last joint can meet that, then no other joint moves.

Any other limb is searched, even one with two joints that has a heading, or targets on more than one
link. Each sweep of the search turns one joint at a time. If the limb has a heading, a sweep also
tries each joint with the next ones turning back, which keeps the headings beyond them. Since it's a
search, "not reached" doesn't show that no pose could reach.

A searched limb's arms take the nearer elbow too. An arm is the last two joints that can turn before
a tip that has targets, so long as no other link with a target lies beyond the first of them. A
joint with only links of no length between it and the tip doesn't count. The elbow has two places
that leave the hand where it is, one on each side of the line from shoulder to hand. If the limits
allow both, it takes the one nearer to where it was in your pose. Bends farther up the limb aren't
covered, so a spine may end up bent the other way.

If a link has both a point and a heading, the last joint that can turn before its tip is its wrist,
and its arm ends there. The wrist turns to keep the heading, so its limits have to allow both places
too. A link with only a heading has no arm.

If the search turns a joint to within 1e-4 of a limit, it goes exactly onto that limit, so that a
straightened finger is listed in `at_limit`. It stays off only if that would lose a reached target,
add more than one part in a million to its limb's total squared gap, leave that total larger than in
your pose, or give an arm its farther elbow. `at_limit` itself has no margin.

Tips that share a joint settle for the least total squared gap, so an impossible target can pull
another tip off its own. It only does so by moving the joints that they share, and the search still
uses the other tip's own joints to make up for that.

## How well it does
bench/main.stet starts from random poses, with random targets that can all be reached. It tries each
rig with points alone, and then with a heading at each point. The times are for one solve with no
cap, and all come from one machine.

| Rig | Reached, with points | Time | Reached, with headings | Time |
|-|-|-|-|-|
| 2 links | 100% | 3 µs | 100% | 20 µs |
| 3 links, which with a heading is a leg | 100% | 10 to 35 µs | 100% | 15 µs |
| A chain of 4 | 100% | 30 µs | 100% | 60 to 90 µs |
| A chain of 10 | 100% | 75 µs | 100% | about 0.15 ms |
| A chain of 100 | 100% | 0.5 to 1.4 ms | 100% | 0.6 to 1.3 ms |
| A spine with 2 arms | over 99% | 0.05 to 0.2 ms | over 99% | 0.1 to 0.3 ms |
| A spine with 5 arms | 91% to 100% | up to 1.4 ms | 97% to 100% | up to 1.8 ms |

The ranges depend on how tight the limits are. Even with no cap, other rigs can do worse:
- **A long chain with a target on every link is seldom reached** before the sweeps run out. Asked
  to follow an even curve, a straight chain of 20 links gets there, but one of 100 is left about a
  tenth of a link away. You can tell, because `sweeps` is then `max_sweeps`.
- **A searched limb aims poorly at an extremely far target.** Three links of length 1 do so at a
  distance of 1e12, and don't move at all at 1e14. A two-link limb, which is solved directly, still
  turns toward it.
- **A chain can loop against its limits, and miss.** A chain of 8 that bends 2.5 radians each way
  does so in about 1 solve of 250.
- **Unusual levers do a little worse.** With levers from 1e-4 to 1e4 times a link, 5 arms reached
  as few as 91% of their targets.
- **A huge chain is slow.** A million links take about 5 seconds to reach a target, but about two
  minutes if their limits stop them. A lower `max_nudges` or `max_sweeps` cuts that.

## How a cap behaves
A joint that would have turned farther than the cap is cut: it turns by just the cap, the same way
round, and the others turn as they would have. The solution describes that capped pose. The cap
isn't a limit, so it doesn't put a joint in `at_limit`. A joint that's pressed against its limit
still ends exactly on it, and is listed. For that, it may turn up to 0.0005 less than the cap on its
way, and take one more solve.

Sometimes that pose would make the total squared gap grow, or leave an arm of a longer limb with its
farther elbow. Then the limbs at fault take a detour: another pose within the cap that does neither,
in which a joint may turn less, more or the other way. That can take a second search. No limb stops
for good while a small turn of one joint would clearly bring it closer and keep the rules.

A leg or a two-link arm, with or without a wrist of no length, first tries turning all its joints
evenly toward the pose that it takes with no cap. If doing that all the way would keep the rules,
its way is clear. Then it gets there in at most twice as many solves, and a leg has the same knee as
with no cap. But a cap can still do more than slow a move down:
- **A limb may stop short** if it would have to move away first, as when a limit makes it go the
  long way round. A solve with no cap may free it. That never happens to a two-link arm with no
  limits and no heading. It can to any other limb, and often does to one with limits.
- **A limb may end with the other elbow or knee,** since each solve takes the one that's nearer by
  then. That goes for an arm of a longer limb, an arm with limits or a wrist, and a leg whose way
  isn't clear or whose hip goes the long way round. Limits that bend it only one way rule that out.
- **A clear way can be lost.** Turns are cut to the cap wherever that keeps the rules, even if that
  leads a limb to where its way is blocked. From random poses, about 1 in 1,000 legs with limits
  then stops short, and 1 in 10,000 two-link arms. A few legs take longer, or change their knee.
- **A long chain may take hundreds of solves over a short move,** since no solve may carry its last
  two links so far that their other elbow is the nearer. So may a limb with one very short link.

## What's proved
The proofs are about floating-point numbers as the program works them out, and not exact geometry.
None of them says that a target gets reached. That's only tested.

**Every `Rig`** is a tree of valid links, with each parent before its child. `add` and `move_base`
refuse exactly the bad input, and then change nothing. `chain` hangs each link from the one before,
and `clamp` moves just the angles that are past a limit. None of these panics, and nor does
`positions` or `check_pose`.

**Every call of `solve`** ends, and can only panic at the check for NaNs below, or by running out of
memory. Unless it does:
- It fails only for bad input, and always does for that (`is_valid_input` in reach.stet).
- Every angle is finite and within its limits. A joint that's locked, or has no target beyond it,
  comes back exactly as given.
- Each link starts at its parent's tip, is turned from it by the returned angle, and has its length.
- Each gap's distance, error and miss are those of the reported link and its target. It's called
  reached exactly when the gap is within the tolerance, and so only if its distance and its miss
  both are. `is_reached()` is true exactly when every gap is.
- `total_squared_gap` is the sum of the gaps' squares.
- `at_limit` has just the joints that can turn and are exactly on a limit, in order.
- Unless `solve` decides on a detour, a turn that's within the cap is made in full, and a longer one
  goes the same way round if it moves at all. How far it goes is only tested.

**The pose that `solve` finds before any cap** keeps three more rules. That pose is its answer,
unless a turn is over the cap or the total would grow.
- A limb whose targets are all within tolerance doesn't move.
- A two-link limb with its targets on one tip, and no heading, takes the nearest elbow of the poses
  that it finds and judges valid. But it stays put if it judges that this pose neither reaches nor
  comes closer.
- A leg takes the nearest knee of the poses that it finds and judges to meet its target. But it
  stays put if that pose would make its total grow.

"Nearest" is measured from the current elbow or knee. It allows for rounding, of at most 1e-10 of
the sum of the limb's length and its distance from the origin.

Those three proofs rely on the solver's own findings. They don't show that:
- a limb is given the right targets and the right place to hang from,
- every leg is recognized as one, or a tip with several targets aims for their middle,
- the poses that it finds include both elbows or knees, or
- it judges rightly which poses are valid, and which come closer.

**Checked on every call,** with a proof that the check can't be skipped:
- The total squared gap doesn't grow, and isn't a NaN. `solve` compares its answer with the pose
  that it was given, and returns that pose unless the answer's total is no larger.
- No joint turns by more than the cap. Each turn is measured, and one that's over isn't taken.
- Putting a searched limb's joints on their limits loses no target that the limb had reached.
- No angle or total that's returned is infinite or a NaN. The prover can't follow sines and cosines,
  so the package has one `panic`, for an angle or a starting total that isn't finite.

**Only tested:**
- All that those three proofs don't show, and how a tie between elbows is broken. Two-link limbs
  are compared with searches that try many poses, and random legs with a pose that's known to fit.
- That each arm of a searched limb takes the nearer elbow or knee, with or without a cap.
- That a capped solve makes for the same pose as one with no cap, and only takes a detour if a rule
  calls for one.
- That a capped two-link arm with no limits gets to any point within its reach, with the elbow that
  was nearer when it set out.
- That a capped leg or two-link arm gets there in time where its way is clear, and a leg with the
  same knee, apart from the exceptions under "How a cap behaves".
- That no capped limb stalls while one joint could clearly gain.
- That a capped joint that's pressed against its limit ends on it, and in time.
- That a head turns at the neck alone.
- That with no cap, a searched joint goes onto a limit that it's near, at little cost to the total.
- That no accepted input reaches the panic, even with the most extreme numbers.
- That the estimate of rounding covers a straight arm's tie, and doesn't cover 1e-9 of a radian.
- That rounding keeps positions and errors close to those of a plain model.
- That with no cap, rounding doesn't flip a two-link limb's elbow, or keep its joints just off their
  limits.
- That longer limbs reach their targets and escape straight lines, even beside a hopeless target.
- That a free joint turns the short way round, and that `sweeps` stays within `max_sweeps`.

## Working on the package
NOTES.md has the rules that must always hold, and the finer ones that this page leaves out. A change
has to pass `stet prove --thorough`, and then `stet test --thorough --scripts`.

| To see | Start at | Its tests are in |
|-|-|-|
| `solve`, and the claims about it | reach.stet | tests/solve.tests and tests/rules.tests |
| How a rig is split, and which solver each limb gets | src/solver.stet | tests/limbs.tests |
| A two-link limb | src/two_link.stet | tests/two_link/ |
| A leg or a head | src/leg.stet, src/head.stet | tests/leg.tests and tests/head.tests |
| The search | src/iterative.stet | tests/search/ and tests/headings.tests |
| The cap, and which limb tries which detour | src/cap/limbs.stet, src/cap/detour.stet | tests/cap/ |

The files in tests/helpers/ have no tests of their own. Their models, like the spec functions in
src/, are kept apart from the code that they check, so that one slip can't change both.
