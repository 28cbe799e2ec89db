// Stickers across hairline faces.

import stickers { Anchor, Face, Patch, Projector, Surface, Vec3 }
import vectors { vec3 }
import ./shapes { faces_of, from_above, share_shown }

const panel_faces: List<Face> = [[0, 1, 2], [0, 4, 1], [0, 3, 4], [4, 3, 1]]

// A flat panel with a T-junction at `middle`, which face 1 fills.
fn panel(middle: Vec3) -> Surface {
  rim = [vec3(-4.0, 0.0, 1.0), vec3(4.0, 0.0, 1.0), vec3(0.0, 4.0, 1.0), vec3(0.0, -4.0, 1.0)]
  Surface.new(rim.map(corner => corner + vec3(middle.x, 0.0, 0.0)) + [middle], panel_faces)
}

const beside_junction = Anchor { face: 0, weights: [0.28125, 0.65625, 0.0625] }
const on_junction = Anchor { face: 1, weights: [0.25, 0.25, 0.5] }

fn label(surface: Surface, start: Anchor = beside_junction) -> Patch {
  projector = Projector { ..from_above(surface.position(start), 1.0, 1.0), depth: 1.0 }
  stickers.cut(surface, start, projector)
}

fn expect_shown(patch: Patch, faces: [Int], share: F64) {
  expect faces_of(patch) == faces
  expect (share_shown(patch) - share).abs() < 1e-6
  expect patch.triangles.all(triangle => triangle.opacity == 1.0)
  expect patch.vertex_opacities.all(opacity => opacity == 1.0)
}

test "a label crosses a sliver that's upright or upside down" {
  middle = each(vec3(0.0, 0.0, 1.0000001), vec3(0.0, 1e-7, 1.0))
  expect_shown(label(panel(middle)), [0, 3], 1.0)
}

test "a sliver that looks at the projector keeps its triangles" {
  expect_shown(label(panel(vec3(0.0, -1e-7, 1.0))), [0, 1, 3], 1.0)
}

test "a sliver is at most a millionth of its largest coordinate wide" {
  expect_shown(label(panel(vec3(0.0, 0.0, 1.000003))), [0, 3], 1.0)
  expect_shown(label(panel(vec3(0.0, 0.0, 1.000005))), [0], 0.75)
}

test "far from the origin, a sliver is at most a thousandth of its longest edge wide" {
  expect_shown(label(panel(vec3(1e6, 0.0, 1.004))), [0, 3], 1.0)
  expect_shown(label(panel(vec3(1e6, 0.0, 1.1))), [0], 0.75)
}

test "a label can start on a sliver that's turned away" {
  expect_shown(label(panel(vec3(0.0, 0.0, 1.0000001)), on_junction), [0, 3], 1.0)
}
