// The reasons that input is refused.
import ./geometry { max_distance }

// Each number is the index of a link, except that bad_target, bad_heading, bad_lever and no_lever
// have the index of a target.
pub type Problem =
  | bad_length(Int)
  | bad_limits(Int)
  | no_such_link(Int)
  | bad_base
  | wrong_pose_size
  | angle_not_finite(Int)
  | outside_limits(Int)
  | bad_target(Int)
  | bad_tolerance
  | bad_heading(Int)
  | bad_lever(Int)
  | no_lever(Int)
  | bad_max_turn

pub Problem is Shown {
  fn text(self) -> Text {
    match self {
      :bad_length(link) => "the length of link {link} must be from 0 to {max_distance}"
      :bad_limits(link) => "the limits of link {link} allow no angle"
      :no_such_link(link) => "the rig has no link {link}"
      :bad_base => "the base's coordinates must be within {max_distance} of 0"
      :wrong_pose_size => "the pose must have one angle for each link"
      :angle_not_finite(link) => "the angle of link {link} isn't finite"
      :outside_limits(link) => "the angle of link {link} is outside its limits"
      :bad_target(target) => "the coordinates of target {target} must be within {max_distance} of 0"
      :bad_tolerance => "the tolerance must be 0 or more"
      :bad_heading(target) => "target {target} doesn't have a finite heading"
      :bad_lever(target) => "the lever of target {target} must be over 0 and at most {max_distance}"
      :no_lever(target) => "target {target} needs a lever, since its link has no length"
      :bad_max_turn => "the cap on turning, max_turn, must be 0 or more"
    }
  }
}
