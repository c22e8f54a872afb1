# Notes
There are no open questions.

## Rules that must always hold
1. No joint is ever bent past its limits.
2. A joint that I locked comes back exactly as I gave it.
3. When a two-link limb's elbow could be in either of two places, it goes to the one nearer where it
   is now. It could be wherever the gap is least, and wherever a limit stops it within my tolerance.
   So does the elbow of each arm in a longer limb, reached or not, whatever the options. Its two
   places are those that leave the hand and every other joint as returned, if the limits allow both.
   If the hand has a heading too, the elbow is a knee. Its two places leave the hand where it is and
   pointing as it does, by turning the wrist as well, and all three joints' limits must allow both.
   "Nearer" is the elbow's distance from where it is in the pose that I gave.
4. A target is called reached only if its distance and its miss are both within my tolerance.
5. Solving never makes things worse: the total squared gap doesn't grow.
6. The positions, the gaps and the joints at their limits are those of the angles that I get back.
7. No joint turns by more than my cap in one solve. Its turn is the plain difference between the
   angle that I get back and the one that I gave. The rules above hold in each capped solve, even
   where that slows a limb down or stops it short.
8. Fed its own answers under an ordinary cap, such as 0.05, a leg or a two-link arm gets there if
   its way is clear. The way is clear if turning all its joints evenly, toward the pose that reaches
   with no cap, would keep every rule in each solve. It takes at most twice as many solves as that
   would, with or without a wrist of no length, and a leg has the knee that it would with no cap.
   A two-link arm with no limits and no heading gets to any point within its reach, clear way or
   not. For the rest of this rule, there are two exceptions:
   - A cut that keeps the other rules comes before even turns, though it may lose a clear way.
   - The nearer knee holds in each solve, though a hip that goes the long way round may then end
     with the other knee.
9. A cap never stops a limb for good while a small turn of one joint would clearly bring it closer
   and keep every rule.
10. Under a cap, a joint that's pressed against its limit ends exactly on it, and is listed. That's
    at most one solve later than the cap calls for, unless its limb takes a detour.

## Other rules
These are the ones that neither SPEC.md nor README.md gives.

### Any solve
- The same call always gives the same answer.
- A link may have no length. Any link may have a target, or several.
- Lengths and coordinates beyond 1e100 are refused, so that their squares can't overflow. A rig
  that's smaller than about 1e-150 is accepted, but its squares underflow, so it may not reach.
- A target with neither a point nor a heading is refused. A lever with no heading does nothing, but
  is still refused if it's out of range.
- A new feature may add new kinds of `Problem`.
- Angles aren't wrapped into one turn. A joint keeps the whole turns that it had, and goes the long
  way round only if a limit blocks the short way.
- A joint counts as at its limit if it ends there, even if it started there. One that's locked, or
  whose two limits are equal, never counts.
- If rounding would make the total squared gap grow, then no limb moves at all. So a gap may be left
  if it's some hundred million times smaller than the largest in the same solve.

### A two-link limb, before any cap
- It has to be a limit that holds its elbow back: a loose tolerance alone never leaves it short. If
  its tip has several targets, an elbow that a limit stops is valid only if the gap to their middle,
  plus the distance from there to the farthest, is within tolerance.
- If it can't reach, it takes the pose with the least gap, even if that flips its elbow. It doesn't
  move for a gain that's only rounding.
- Two of its poses are equally good if their gaps differ by under 1e-14 of its coordinates, or 1e-15
  of the gap. So a tolerance that's as fine as that may be missed, to keep the nearer elbow.
- In a tie between elbows, turnings that differ only by rounding are equal too. If the bend doesn't
  break the tie, the larger elbow angle wins, so a straight arm folds flat counterclockwise too.
  After that, the larger shoulder angle wins.
- The rounding in a tie is about 2e-15 of the arm's own coordinates. It's more if the arm has made
  many turns, or its target is close to the shoulder, but for distances it's never over 1e-10 of
  them. Rounding from a much larger locked body isn't allowed for, and on rare occasions decides.
- A joint that's within 1e-6 of a limit is put on it, if that's equally good.

### A leg or a head, before any cap
- A leg takes a pose that meets its target to within rounding, if there's one, however loose the
  tolerance is. So a knee that a limit stops just short isn't valid if the other knee is exact.
  If there's none, it's searched. If that doesn't reach, but a pose that it tried outright is within
  tolerance, it takes that one.
- Where a leg is folded flat, or its shoulder makes exactly half a turn, rounding may decide which
  way round that joint goes.
- A neck can meet a heading if it comes within tolerance or within rounding. If it can't, the whole
  limb is searched from the pose that I gave, so the neck needn't end on its limit.
- A leg or a head stays put if its lever is so huge that rounding would make its total grow.

### A searched limb, before any cap
- If a lever is under 1/40 of its limb's length, up to half of the limb's `max_sweeps` and
  `max_nudges` go to a search with longer levers first. The answer still goes by my levers.
- Gaps that are over 500 times smaller than the largest in their limb are also swept and nudged by
  themselves. Those sweeps count toward the limb's `max_sweeps`.
- If the sweeps run out during a nudge, it isn't kept at the cost of a target that was reached.
- If only rounding separates an arm's two elbows, either may be returned. An arm with an angle
  beyond about 1e10 may keep the farther, since that's too coarse to leave the hand where it is.
- Choosing an arm's elbow moves its hand by rounding. If that loses a target, the limb is swept
  again, out of the same `max_sweeps`. If that's worse than it began, the limb stays put.
- When its joints are put on their limits, each is judged by itself, so each may add its own part in
  a million to the total. One stays off if it would leave its limb's total larger than at the start,
  even if another limb gains more. One that's within 1e-4 of both its limits tries the nearer first.
- An arm with a wrist of no length is searched. So with links of very unequal length, it can be slow
  to close the last of its gap from a pose that's near its target, with or without a cap. If one
  of its elbows is right on a limit, the search may take either, and a capped arm may waver.

### A cap
- A cap of 0 moves nothing, and an infinite one is the same as none. One that's negative or a NaN is
  refused, even with no targets.
- A joint that the cap stops isn't put on a limit that's near, and the cap doesn't rule out one of
  an elbow's two places.
- Rounding may leave a cut just short of the cap. A joint that's making for its limit is never cut
  to within 5e-4 of it, or a tenth of the cap if that's less. It stops that far short, and the next
  solve takes it there.
- But a cap doesn't make a move that a solve with no cap wouldn't. So a joint stays short if I gave
  it 1e-16 from its limit, or if its limb is within tolerance by then. So may a straightening joint
  whose target is millions of lengths away, or whose arm would then have its farther elbow.
- If the cuts break rule 3 or 5, only limbs with a farther elbow or a larger total take a detour.
- A leg's or a two-link arm's even turns take the fewest equal steps, and a wrist that can't change
  a gap stays still. If they break a rule, the joint that has farthest to go keeps its pace, and the
  others make up for it as little as they can. A two-link limb with no limits skips that.
- Failing those, its shoulder turns only toward the elbow that it would have taken, and a two-link
  limb takes the least gap within the cap. If that gains nothing, its shoulder may turn either way.
- In any other limb, and in a leg or an arm with a wrist that none of that helps, an arm that a
  capped move leaves with its farther elbow takes the nearer one. If that's over the cap, the arm
  turns toward it, and the rest of the limb's move is halved until both rules hold. Failing that,
  the whole move is halved.
- If that fails too, or the cut wouldn't gain, the limb is solved again within the cap. That search
  has its own `max_sweeps` and `max_nudges`, and `sweeps` is the most that any one search took.
- If a detour gains under 1e-8 of what one joint could by itself, the limb turns just the joint that
  would gain most, or the next if the elbows hold that one back. Failing that, it stays put.
