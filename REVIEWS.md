# Reviews

## 2027-01-08, after the cap on turning (cdc1808)
Below, the base is (0, 0), other options are the defaults, a link has no limits unless they're
given, and each solve starts from the last one's angles.

### Bug: an ordinary cap can freeze a long chain that has no limits
- **Input.** A chain of 50 links of length 1, with every angle 0.1. Link 49 has the point (44, 19),
  and the cap is 0.05.
- **Right answer.** It comes closer, and reaches in later solves. The ticket says that an ordinary
  cap "only slows a move down", and README.md excepts only a limb that would have to move away
  first. This one needn't. Turning just its last joint to 0.15 takes the gap from 55.329 to 55.279,
  moves no elbow, and keeps every rule. With no cap it reaches at once, and no joint turns even 0.2.
- **What it did.** It returns the pose exactly as given, so every later solve does too. The gap is
  55.329, `at_limit` is empty, and `sweeps` is 622 of 2,000. A cap of 0.06 freezes it as well, but
  0.04 reaches in 9 solves, and 0.1 in 2.
- **How often.** It froze 5 of about 4,000 curled chains of 50 or 100 links, and none of about 8,000
  with 15 to 40. The same chain freezes for (43, 19) and (39, 25). So does a chain of 100 with every
  angle 0.2, for (-66, 68), at a gap of 95.41. NOTES.md says that a limb stays put if its detours
  can't gain, but nothing there or in README.md warns that a free chain may never set off.

### For the owner to decide
These follow NOTES.md, but could hurt a user. The cap is 0.05 in each.
1. **Under a cap, a joint that's pressed against its limit often never shows in `at_limit`.** Take
   the ticket's cases 4 and 7 with this cap. One link of length 1, with limits of ±0.5, the pose [0]
   and the heading 1, stays at 0.4999999999999999. The finger of three links stays 7e-16 short of
   straight. Neither ever lists a joint, so a program that waits for that waits forever. It's common
   with round numbers: over half of 15,000 short chains with far targets ended so when their poses
   had one decimal, and under 1% when they were random.
2. **A capped limb with limits often stops for good, far from a target that it could reach** (the
   first open question). Lengths 3 and 1, with limits of ±2.5 and ±0.1, the pose [2, 0] and the
   point (-2.95, -2.7), stop 5.02 away. About 1 puppet in 5 stopped short, from random poses.
3. **It can also stop short when it never had to move away,** which README.md doesn't say. Take
   lengths 1 and 4, with limits of ±2 on link 0, the pose [1.7, -1.1] and the point (1, 4). With no
   cap it reaches at [0, 1.5708], and turning both joints evenly toward that narrows the gap all the
   way. With the cap, its shoulder goes the other way, and it ends at [2, -0.859], 0.60 away. That
   happened to about 1 in 400 two-link arms with mixed limits, and 1 in 30 puppets with two arms.
4. **A long chain can crawl** (the second open question). The bug's chain, with the point (9, 45),
   takes 417 solves for a move that's only 6 caps long.

### Tried, with nothing else found
- 150,000 two-link limbs and legs built from known poses, with locks, odd limits, joints on their
  limits, links of no length and far bases. All reached, and none took a farther elbow or knee.
- 530,000 random trees with headings, locks, caps and few sweeps, 210,000 of them with extreme
  numbers. None panicked or overran `max_sweeps`. Among those with ordinary numbers, a separate
  model found no farther elbow in 79,000 arms, and no free joint went the long way round.
- 3,000 capped two-link arms with no limits, some with a far base, a tolerance of 1e-12, or a
  hopeless target on another limb. All got there.
- Chains of up to 16,000 links and trees of up to 16,000 arms, with and without a cap. Time grew in
  step with size, to 13 s at most.

## 2027-01-08, a second look at the same code (6a2c5d2)
This looked where the review above didn't, and found no new bug. That review's bug and questions
still stand. The inputs below follow its conventions.

### For the owner to decide
These follow NOTES.md, but could hurt a user. The worst is first, and the cap is 0.05 in 1 to 3.
1. **A cap can bend a leg's knee backward, if its limits allow that.** Take lengths 0.45, 0.43 and
   0.18, the pose [-1.6, -0.1, 1.7], and on link 2 the point (0.03, -0.65) and the heading 0.
   - With no cap the knee stays on its side, and bends to -1.4214. Turning all three joints evenly
     toward that pose takes 27 solves, and keeps every rule in each.
   - With the cap, the knee shakes from side to side for 16 solves, and ends at +1.4214 after 45.
     That's the farther knee: 0.39 from where it set out, against 0.22.
   - No one solve breaks rule 3, but the ticket says that a cap "only slows a move down". Of 1,260
     lifts of a foot, the bend was reversed in 60 from a knee bent by 0.02, in 16 from 0.1, and in
     none from 0.3. README.md's leg, whose knee bends one way, is safe.
   - A straight leg's knee also goes by which way it faces, which you had mended for arms. Take
     lengths 1, 1 and 0.2, with a point 1.6 along its own line and a heading along that line. With
     no cap it always bends counterclockwise. With the cap it bends clockwise at about 165 of the
     360 whole degrees, such as 4 but not 0.
2. **Rule 9 doesn't hold once the hand has a heading.** Take lengths 1 and 1, the pose [0, -1.7],
   and on link 1 the point (0, -1) and the heading -π/6. With no cap it reaches at once. With the
   cap it stops for good at a gap of 1.41. That's the first open question, but with two links and
   no limits. It happened to 4 of 2,500 such arms.
3. **A short limb can crawl too** (the second open question). Take lengths 1 and 10, the pose
   [0, 3.13] and the point (10.67, -2.67). That takes 63 solves. Add a wrist of no length, with the
   point on it, and it takes 579. Lengths 5, 1 and 1 took up to 402.
4. **With no cap, a chain that has targets all along it is seldom reached,** as when a rope is
   fitted to a curve. Take 100 links of length 1, all straight, and give each the point that its tip
   would have if every angle were 0.1. It's left 0.10 away, and needs a `max_sweeps` of 961,000.
   From random poses, 10 such links always reached, 20 did 5 times in 100, and 30 never did. With
   50, a tip was typically left 0.3 away, and 97 in 100 hadn't reached after 30 solves. `sweeps`
   shows that it ran out, but README.md has only "Other shapes can do worse", beside its 100% for a
   chain of 100.

### Tried, with nothing else found
- Rule 7, against builds from before the cap and before headings, with 40,000 random trees each.
  The angles, distances, totals, limits and sweeps were the same, and the times within 1%.
- Smoothly moving targets, on 11 rigs for 18,000 frames each, with and without a cap.
- Rule 9, on 50,000 arms with caps from 0.01 to 3, locked links, a repeated target or up to 1,000
  whole turns. All got there. Of 145,000 more, none ended with the farther elbow.
- About 100,000 capped puppets, legs and chains of up to 10 links, run until they stopped. None
  froze as the bug above does, where a small turn of one joint would gain and keep every rule.
- A capped hand beside a hopeless one on the same spine. It always reached while the other's target
  was up to 1e7 away. At 1e9, 35 of 500 stopped up to 7.8 short. NOTES.md warns of gaps so unequal.
- 25,000 random trees, scaled by up to 2^±300. The uncapped ones were also solved again, and beside
  an unrelated limb. No answer changed for the scale or the neighbor, no pose jumped for nothing,
  and no joint with limits went the long way round needlessly.
- 5,000 limbs of up to three links with conflicting targets, against random sampling. That found a
  smaller total for 2 of them, as a search allows.
- Up to 6,400 joints that are all near a limit, and up to 6,400 targets on one limb. None took over
  5 s. A million links took 6 s to reach, and 71 s when their limits stopped them.
- README.md's three examples from another project, the demo, and the benchmark's reach rates. All
  are as it says.
