// Helpers that feed a capped solver its own answers.
import reach { Options, Rig, Solution, Target }
import ./basics { Puzzle }
import ./elbow_model { has_nearer_elbows }

pub const ordinary_cap = Options { max_turn: 0.05 }

pub fn uncapped(puzzle: Puzzle) -> Solution {
  Puzzle { ..puzzle, options: Options { ..puzzle.options, max_turn: F64.infinity() } }.solve()
}

// A plain model of the cut: a joint that would have turned farther than the cap turns by just that.
pub fn plain_cut(puzzle: Puzzle) -> List<F64> {
  (cap, wanted) = (puzzle.options.max_turn, uncapped(puzzle).angles)
  List.filled_by(wanted.size, at => wanted[at].clamp(puzzle.pose[at] - cap, puzzle.pose[at] + cap))
}

pub fn total_of(puzzle: Puzzle, pose: [F64]) -> F64 {
  locked = List.filled_by(pose.size, index => index)
  Puzzle { ..puzzle, pose, options: Options { locked } }.solve().total_squared_gap
}

// Whether one solve may go to these angles, as far as the total and the elbows are concerned. The
// rig is one limb, and a two-link limb's elbow is judged only by where it's going.
pub fn can_step_to(puzzle: Puzzle, angles: [F64], rounding: F64 = 1e-12) -> Bool {
  is_two_link = angles.size == 2 and puzzle.targets.all(target => target.heading is none)
  total_of(puzzle, angles) <= total_of(puzzle, puzzle.pose)
    and (is_two_link or has_nearer_elbows(puzzle, angles, rounding))
}

// Solves again and again until it reaches, and checks the cap and the total in each solve.
pub fn frames_of(puzzle: Puzzle, most_frames: Int) -> List<Solution> {
  var pose = copy puzzle.pose, frames = List<Solution>()
  loop {
    solution = Puzzle { ..puzzle, pose }.solve()
    expect solution.total_squared_gap <= total_of(puzzle, pose)
    for index, angle in pose {
      expect (solution.angles[index] - angle).abs() <= puzzle.options.max_turn
    }

    frames.push(solution)
    if solution.is_reached() or frames.size == most_frames { return frames }
    pose = solution.angles
  }
}

// Returns the last of those frames.
pub fn animate(puzzle: Puzzle, most_frames: Int) -> Solution {
  frames = frames_of(puzzle, most_frames)
  frames[frames.size - 1]
}

// Returns a chain whose target is where the pose `known` has its tip.
pub fn reaching(rig: Rig, pose: [F64], known: [F64]) -> Puzzle {
  link = pose.size - 1
  targets: List<Target> = [Target { link, at: rig.positions(known)[link].tip }]
  Puzzle { rig, pose, targets, options: ordinary_cap }
}
