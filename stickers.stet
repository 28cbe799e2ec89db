// Cuts the patch of a triangle mesh that lies under a projected rectangle.

pub module

must not panic

import ./src/cut as cutting
import ./src/geometry
import ./src/patch
import ./src/problem
import ./src/projector as projectors
import ./src/surface as surfaces

pub type Vec3 = geometry.Vec3
pub type Face = geometry.Face
pub type Weights = geometry.Weights
pub type Surface = surfaces.Surface
pub type Anchor = surfaces.Anchor
pub type Projector = projectors.Projector
pub type Fade = projectors.Fade
pub type Patch = patch.Patch
pub type Vertex = patch.Vertex
pub type Triangle = patch.Triangle
pub type Problem = problem.Problem

// Cuts the patch that's in the projector's box and connected to `start`. The work depends on the
// size of the patch, and not on the size of the mesh.
pub fn cut(surface: Surface, start: Anchor, projector: Projector) -> Patch fails Problem {
  // So the claims on that function, which are the package's rules, hold of this one.
  claim same as cutting.cut
  claim terminates

  cutting.cut(surface, start, projector)
}
