# Reviews

## 2027-01-08, after the cap on turning (cdc1808)
Below, the base is (0, 0), other options are the defaults, a link has no limits unless they're
given, and each solve starts from the last one's angles.

### Bug: an ordinary cap can freeze a long chain that has no limits
- **Input.** A chain of 50 links of length 1, with every angle 0.1. Link 49 has the point (44, 19),
  and the cap is 0.05.
- **Right answer.** It comes closer, and reaches in later solves. The ticket says that an ordinary
  cap "only slows a move down", and README.md excepts only a limb that would have to move away
  first. This one needn't. Turning just its last joint to 0.15 takes the gap from 55.329 to 55.279,
  moves no elbow, and keeps every rule. With no cap it reaches at once, and no joint turns even 0.2.
- **What it did.** It returns the pose exactly as given, so every later solve does too. The gap is
  55.329, `at_limit` is empty, and `sweeps` is 622 of 2,000. A cap of 0.06 freezes it as well, but
  0.04 reaches in 9 solves, and 0.1 in 2.
- **How often.** It froze 5 of about 4,000 curled chains of 50 or 100 links, and none of about 8,000
  with 15 to 40. The same chain freezes for (43, 19) and (39, 25). So does a chain of 100 with every
  angle 0.2, for (-66, 68), at a gap of 95.41. NOTES.md says that a limb stays put if its detours
  can't gain, but nothing there or in README.md warns that a free chain may never set off.

### For the owner to decide
These follow NOTES.md, but could hurt a user. The cap is 0.05 in each.
1. **Under a cap, a joint that's pressed against its limit often never shows in `at_limit`.** Take
   the ticket's cases 4 and 7 with this cap. One link of length 1, with limits of ±0.5, the pose [0]
   and the heading 1, stays at 0.4999999999999999. The finger of three links stays 7e-16 short of
   straight. Neither ever lists a joint, so a program that waits for that waits forever. It's common
   with round numbers: over half of 15,000 short chains with far targets ended so when their poses
   had one decimal, and under 1% when they were random.
2. **A capped limb with limits often stops for good, far from a target that it could reach** (the
   first open question). Lengths 3 and 1, with limits of ±2.5 and ±0.1, the pose [2, 0] and the
   point (-2.95, -2.7), stop 5.02 away. About 1 puppet in 5 stopped short, from random poses.
3. **It can also stop short when it never had to move away,** which README.md doesn't say. Take
   lengths 1 and 4, with limits of ±2 on link 0, the pose [1.7, -1.1] and the point (1, 4). With no
   cap it reaches at [0, 1.5708], and turning both joints evenly toward that narrows the gap all the
   way. With the cap, its shoulder goes the other way, and it ends at [2, -0.859], 0.60 away. That
   happened to about 1 in 400 two-link arms with mixed limits, and 1 in 30 puppets with two arms.
4. **A long chain can crawl** (the second open question). The bug's chain, with the point (9, 45),
   takes 417 solves for a move that's only 6 caps long.

### Tried, with nothing else found
- 150,000 two-link limbs and legs built from known poses, with locks, odd limits, joints on their
  limits, links of no length and far bases. All reached, and none took a farther elbow or knee.
- 530,000 random trees with headings, locks, caps and few sweeps, 210,000 of them with extreme
  numbers. None panicked or overran `max_sweeps`. Among those with ordinary numbers, a separate
  model found no farther elbow in 79,000 arms, and no free joint went the long way round.
- 3,000 capped two-link arms with no limits, some with a far base, a tolerance of 1e-12, or a
  hopeless target on another limb. All got there.
- Chains of up to 16,000 links and trees of up to 16,000 arms, with and without a cap. Time grew in
  step with size, to 13 s at most.
