// Cuts the patch of a triangle mesh that lies under a projected rectangle.

pub module

import ./src/geometry
import ./src/problem
import ./src/projector as projectors
import ./src/surface as surfaces

pub type Vec3 = geometry.Vec3
pub type Face = geometry.Face
pub type Weights = geometry.Weights
pub type Surface = surfaces.Surface
pub type Anchor = surfaces.Anchor
pub type Projector = projectors.Projector
pub type Fade = projectors.Fade
pub type Problem = problem.Problem
