# Notes

## Open questions
- **What makes an elbow "nearer the current pose"?** It's taken to be the distance from where the
  elbow is now. The other reading, the least turning of the joints, only breaks a tie.
- **What if the current pose is outside its limits?** Bringing it inside could widen a gap or move a
  locked joint, so no answer could keep every rule. Such a pose is refused.

## Rules that must always hold
1. No joint is ever bent past its limits.
2. A joint that I locked comes back exactly as I gave it.
3. When the elbow could be in either of two places, it goes to the one nearer where it is now.
4. A target is called reached only if its tip is within my tolerance of it.
5. Solving never makes things worse: the total squared gap doesn't grow.
6. The positions, the gaps and the joints at their limits are those of the angles that I get back.
