# Notes

## Open questions
- Rule 10 clashes with cutting each turn to the cap wherever that keeps the other rules. Cuts can
  lead a limb off a clear way, to where it would have to move away first. The cut wins, since only
  playing the whole move ahead in each solve could tell. About 1 in 1,000 random legs with limits
  and a clear way stops short for this, and 1 in 10,000 two-link arms. Fewer legs end with the other
  knee or take too long. For example, take lengths 1 and 0.71, with limits of -1.82 to 1.34 on the
  elbow, the pose [0.28, 1.26], the point (0.27, 1.23) and a cap of 0.05. It makes 17 cuts, and then
  stops 0.09 away. Should even turns come before cuts?
- Rule 10 also clashes with rule 3. If a limit sends a shoulder the long way round, it passes poses
  from which the other knee is the nearer, and then makes for that one. Rule 3 wins. Is that right?

## Rules that must always hold
1. No joint is ever bent past its limits.
2. A joint that I locked comes back exactly as I gave it.
3. When a two-link limb's elbow could be in either of two places, it goes to the one nearer where it
   is now. It could be wherever the gap is least, and wherever a limit stops it within my tolerance.
   So does the elbow of each arm in a longer limb, reached or not, whatever the options. Its two
   places are those that leave the hand and every other joint as returned, if the limits allow both.
   If the hand has a heading too, the elbow is a knee. Its two places leave the hand where it is and
   pointing as it does, by turning the wrist as well, and all three joints' limits must allow both.
4. A target is called reached only if its distance and its miss are both within my tolerance.
5. Solving never makes things worse: the total squared gap doesn't grow. A heading, choosing an
   elbow, or putting a joint on its limit never breaks this rule or the first two.
6. The positions, the gaps and the joints at their limits are those of the angles that I get back.
7. A program that uses no headings gets exactly the answers that it did before there were any.
   Likewise, one that sets no cap gets exactly the answers that it did before there was a cap.
8. No joint turns by more than my cap in one solve. Its turn is the plain difference between the
   angle that I get back and the one that I gave.
9. An ordinary cap, such as 0.05, only slows a move down: fed its own answers, a two-link arm with
   no limits still gets to any point within its reach.
10. Where the way is clear, a capped leg or two-link arm gets there, and the leg has the knee that
    it would with no cap. The way is clear if turning all its joints evenly, toward the pose that
    reaches with no cap, would keep every rule in each solve. It takes at most twice as many solves
    as that would, with or without a wrist of no length. The open questions have the exceptions.
11. A cap never stops a limb for good while a small turn of one joint would clearly bring it closer
    and keep every rule.
12. Under a cap, a joint that's pressed against its limit ends exactly on it, and is listed. That's
    at most one solve later than the cap calls for, unless its limb takes a detour.

## Other rules
- Rules 3 and 5 hold in each capped solve, even where that slows a limb down or stops it short.
- A joint that would have turned farther than the cap turns by just the cap, the same way round.
  Rounding or a near limit may leave it short. The others turn as they would have. Only if that
  breaks rule 3 or 5 is it changed, and then only in limbs with a farther elbow or a larger total.
- Such a leg or two-link arm turns its joints evenly toward the pose that it would have taken, in
  the fewest equal steps. A wrist that can't change a gap stays still. If that breaks a rule too,
  the joint that has farthest to go keeps its pace, and the others make up for it as little as they
  can. A two-link limb with no limits skips that.
- Failing those, its shoulder turns only toward the elbow that it would have taken, and a two-link
  limb takes the least gap within the cap. If that gains nothing, its shoulder may turn either way.
- An arm with a wrist of no length is searched. So with links of very unequal length, it can be slow
  to close the last of its gap from a pose that's near its target, with or without a cap. If one
  of its elbows is right on a limit, the search may take either, and a capped arm may waver.
- Any other limb whose total would be larger is solved again, within the cap, and so is a leg or an
  arm with a wrist that none of that helps. That search has its own `max_sweeps` and `max_nudges`,
  and `sweeps` is the most that any one search took.
- If a capped move leaves an arm of a longer limb or a leg with its farther elbow, the arm takes the
  nearer one. If that's over the cap, the arm turns toward it, and the rest of the limb's move is
  halved until both rules hold. Failing that, the whole move is halved, and then the limb is solved
  again within the cap.
- If all that gains under 1e-8 of what one joint could by itself, the limb turns just the joint that
  would gain most, or the next if the elbows hold that one back. Failing that, it stays put.
- A joint that's making for its limit is never cut to within 5e-4 of it, or a tenth of the cap if
  that's less. It stops that far short, and the next solve takes it there.
- But a cap doesn't make a move that a solve with no cap wouldn't. So a joint stays short if I gave
  it 1e-16 from its limit, or if its limb is within tolerance by then. So may a straightening joint
  whose target is millions of lengths away, or whose arm would then have its farther elbow.
- The cap isn't a limit. A joint that it stops isn't listed in `at_limit`, or put on a limit that's
  near, and the cap doesn't rule out one of an elbow's two places.
- A cap of 0 moves nothing, and an infinite one is the same as none. One that's negative or a NaN is
  refused, even with no targets.
- A new feature may add new kinds of `Problem`.
- The rules below on which pose a limb takes are about its pose before any cap.
- "Nearer" is the elbow's distance from where it is in the pose that I gave. How far the joints turn
  only breaks a tie.
- A two-link limb's elbow that a limit stops within tolerance is valid. It has to be the limit that
  holds it back: a loose tolerance alone never leaves a two-link limb short.
- A starting pose that's outside its limits is refused.
- A limb whose targets are all within tolerance already doesn't move, and nor does a joint that has
  no target beyond it.
- A limb with two joints is searched like a longer one if it has targets on more than one link, or
  has a heading.
- A leg takes a pose that meets its target to within rounding, if there's one, however loose the
  tolerance is. So a knee that a limit stops just short isn't valid if the other knee is exact.
- If no pose meets a leg's target to within rounding, it's searched. If that doesn't reach, but a
  pose that it tried outright is within tolerance, it takes that one.
- A leg or a head stays put if its lever is so huge that rounding would make its total grow.
- Where a leg is folded flat, or its shoulder makes exactly half a turn, rounding may decide which
  way round that joint goes.
- If a lever is under 1/40 of its limb's length, up to half of the limb's `max_sweeps` and
  `max_nudges` go to a search with longer levers first. The answer still goes by my levers.
- A neck can meet a heading if it comes within tolerance or within rounding. If it can't, the whole
  limb is searched from the pose that I gave, so the neck needn't end on its limit.
- A target with neither a point nor a heading is refused. A lever with no heading does nothing, but
  is still refused if it's out of range.
- In a two-link limb, elbows whose distances differ only by rounding are equally near, and turnings
  that differ only by rounding are equal. A tie goes to the least turning, and then to the
  counterclockwise bend. If that's a tie too, the larger elbow angle wins, so a straight arm folds
  flat counterclockwise too. After that, the larger shoulder angle wins.
- That rounding is about 2e-15 of the arm's own coordinates. It's more if the arm has made many
  turns, or its target is close to the shoulder, but for distances it's never over 1e-10 of them.
  Rounding from a much larger locked body isn't allowed for, and on rare occasions decides.
- If a two-link limb's tip has several targets, an elbow that a limit stops is valid only if the gap
  to their middle, plus the distance from there to the farthest, is within tolerance.
- A two-link limb that can't reach takes the pose with the least gap, even if that flips its elbow.
  It doesn't move for a gain that's only rounding.
- Two of its poses are equally good if their gaps differ by under 1e-14 of its coordinates, or 1e-15
  of the gap. So a tolerance that's as fine as that may be missed, to keep the nearer elbow.
- If rounding would make the total squared gap grow, then no limb moves at all. So a gap may be left
  if it's some hundred million times smaller than the largest in the same solve.
- Gaps that are over 500 times smaller than the largest in their limb are also swept and nudged by
  themselves. Those sweeps count toward the limb's `max_sweeps`.
- If the sweeps run out during a nudge, it isn't kept at the cost of a target that was reached.
- If only rounding separates the two elbows of an arm in a longer limb, either may be returned.
- Choosing an arm's elbow moves its hand by rounding. If that loses a target, the limb is swept
  again, out of the same `max_sweeps`. If that's worse than it began, the limb stays put.
- An arm with an angle beyond about 1e10 may keep the farther elbow, since such an angle is too
  coarse to leave the hand where it is.
- Angles aren't wrapped into one turn. A joint keeps the whole turns that it had, and goes the long
  way round only if a limit blocks the short way.
- A joint counts as at its limit if it ends there, even if it started there. One that's locked, or
  whose two limits are equal, never counts. A two-link limb's joint that's within 1e-6 of a limit is
  put on it, if that's equally good.
- When a searched limb's joints are put on their limits, each is judged by itself, so each may add
  its own part in a million to the total. One stays off if it would leave its limb's total larger
  than at the start, even if another limb gains more.
- A searched joint that's within 1e-4 of both its limits tries the nearer first.
- A link may have no length. Any link may have a target, or several.
- Lengths and coordinates beyond 1e100 are refused, so that their squares can't overflow. A rig
  that's smaller than about 1e-150 is accepted, but its squares underflow, so it may not reach.
- The same call always gives the same answer.
