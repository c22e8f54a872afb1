// What a caller may choose about one solve.

pub data Options {
  // A target is reached if its gap is no more than this, in the units of the lengths.
  tolerance: F64 = 1e-6,
  // The links whose joints mustn't turn.
  locked: List<Int> = [],
  // The most times that each joint of a long limb is turned. It bounds how long a solve takes.
  max_sweeps: Size = 2_000,
}
