// Cuts the patch of a triangle mesh that lies under a rectangle, which is either projected flat or
// wrapped round an axis.

pub module

must not panic

import ./src/axis as axes
import ./src/cut as cutting
import ./src/fade as fades
import ./src/geometry
import ./src/patch
import ./src/problem
import ./src/projector as projectors
import ./src/surface as surfaces
import ./src/wrap as wraps

pub type Vec3 = geometry.Vec3
pub type Face = geometry.Face
pub type Weights = geometry.Weights
pub type Surface = surfaces.Surface
pub type Anchor = surfaces.Anchor
pub type Projector = projectors.Projector
pub type Fade = fades.Fade
pub type Axis = axes.Axis
pub type Wrap = wraps.Wrap
pub type Width = wraps.Width
pub type Side = wraps.Side
pub type Patch = patch.Patch
pub type Vertex = patch.Vertex
pub type Triangle = patch.Triangle
pub type Problem = problem.Problem

// Cuts the patch that's in the projector's box and connected to `start`. The work depends on the
// size of the patch, and not on the size of the mesh.
pub fn cut(surface: Surface, start: Anchor, projector: Projector) -> Patch fails Problem {
  // So the package's rules, which are claimed in src/cut.stet, hold of this function.
  claim same as cutting.cut
  claim terminates

  cutting.cut(surface, start, projector)
}

// Like `cut`, but wraps the picture round an axis, with its middle at `start`.
pub fn wrap(surface: Surface, start: Anchor, label: Wrap) -> Patch fails Problem {
  claim same as cutting.wrap
  claim terminates

  cutting.wrap(surface, start, label)
}
