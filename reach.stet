// Poses a flat chain or tree of rigid links so that its tips reach targets.

pub module

import ./src/geometry
import ./src/link as links
import ./src/problem
import ./src/rig as rigs

pub type Link = links.Link
pub type Point = geometry.Point
pub type Position = rigs.Position
pub type Problem = problem.Problem
pub type Rig = rigs.Rig
