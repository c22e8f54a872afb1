// What a caller may choose about one solve.

pub data Options {
  // A target is reached if its gap is no more than this, in the units of the lengths.
  tolerance: F64 = 1e-6,
  // The links whose joints mustn't turn.
  locked: List<Int> = [],
  // The most times that each joint of a long limb is turned. It bounds how long a solve takes.
  // With a cap, a limb may need a second search, which gets as many sweeps and nudges again.
  max_sweeps: Size = 2_000,
  // The most times that a long limb is shaken loose when it's stuck. The first few nudges are
  // small. Later ones can find a very different pose, which an animation may not want.
  max_nudges: Size = 24,
  // The cap: the most that any joint may turn in one solve, in radians.
  max_turn: F64 = F64.infinity(),
}
