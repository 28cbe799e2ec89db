// Stickers across slivers.

import math { tau }
import random
import stickers { Anchor, Face, Patch, Projector, Surface, Vec3 }
import vectors { vec3 }
import ./checks { expect_shown }
import ./model
import ./shapes { faces_of, from_above, random_axes, random_point, share_shown, sheet, turn }

const panel_faces: List<Face> = [[0, 1, 2], [0, 4, 1], [0, 3, 4], [4, 3, 1]]

// A flat panel with a T-junction at `middle`, which face 1 fills.
fn panel(middle: Vec3) -> Surface {
  rim = [vec3(-4.0, 0.0, 1.0), vec3(4.0, 0.0, 1.0), vec3(0.0, 4.0, 1.0), vec3(0.0, -4.0, 1.0)]
  Surface.new(rim.map(corner => corner + vec3(middle.x, 0.0, 0.0)) + [middle], panel_faces)
}

const beside_junction = Anchor { face: 0, weights: [0.28125, 0.65625, 0.0625] }
const on_junction = Anchor { face: 1, weights: [0.25, 0.25, 0.5] }

fn label(surface: Surface, start: Anchor = beside_junction) -> Patch {
  projector = Projector { ..from_above(surface.position(start), 1.0, 1.0), depth: 1.0 }
  stickers.cut(surface, start, projector)
}

test "a label crosses a sliver that's upright or upside down" {
  middle = each(vec3(0.0, 0.0, 1.0000001), vec3(0.0, 1e-7, 1.0))
  expect_shown(label(panel(middle)), [0, 3], 1.0)
}

test "a sliver that looks at the projector keeps its triangles" {
  expect_shown(label(panel(vec3(0.0, -1e-7, 1.0))), [0, 1, 3], 1.0)
}

test "a label crosses a sliver that runs along an edge the same way as its neighbor" {
  faces: List<Face> = [[0, 1, 2], [1, 4, 0], [0, 3, 4], [4, 3, 1]]
  expect_shown(label(Surface.new(panel(vec3(0.0, 1e-7, 1.0)).positions, faces)), [0, 1, 3], 1.0)
}

test "a sliver is at most a millionth of its largest coordinate wide" {
  expect_shown(label(panel(vec3(0.0, 0.0, 1.000003))), [0, 3], 1.0)
  expect_shown(label(panel(vec3(0.0, 0.0, 1.000005))), [0], 0.75)
}

test "far from the origin, a sliver is at most a thousandth of its longest edge wide" {
  expect_shown(label(panel(vec3(1e6, 0.0, 1.004))), [0, 3], 1.0)
  expect_shown(label(panel(vec3(1e6, 0.0, 1.1))), [0], 0.75)
}

test "a label can start on a sliver that's turned away" {
  expect_shown(label(panel(vec3(0.0, 0.0, 1.0000001)), on_junction), [0, 3], 1.0)
}

test "a label crosses a filler that has no area, or is a sliver, until it's welded" {
  positions = panel(vec3(0.0, 0.0, 1.00005)).positions + [vec3(0.0, 0.0, each(1.0, 1.0000001))]
  surface = Surface.welded(positions, [[0, 1, 2], [0, 5, 1], [0, 3, 4], [4, 3, 1]], within: 1e-4)
  expect_shown(label(surface, each(beside_junction, on_junction)), [0, 3], 1.0)
}

test "a panel that's stored in F32 shows the whole label, however it's turned" (seed: u64) {
  var rng = random.new(seed)
  (x, y) = random_axes(edit rng)
  shift = random_point(edit rng) * 10.0.powi(rng.between(-1, 3))
  scale = 10.0.powi(rng.between(-30, 30))
  var surface = panel(vec3(0.0, 0.0, 1.0))
  surface.move_to(surface.positions.map(p => ((turn(p, x, y) + shift) * scale).to_f32().to_f64()))

  for start in [beside_junction, on_junction] {
    projector = Projector {
      center: surface.position(start),
      direction: y.cross(x),
      up: y,
      width: scale,
      height: scale,
      depth: scale,
    }

    patch = stickers.cut(surface, start, projector)
    expect (share_shown(patch) - 1.0).abs() < 2e-7 * (5.0 + shift.length())
    for face in faces_of(patch) {
      expect model.opacity(projector, model.corners(panel_faces[face], surface.positions)) != 0.0
    }
  }
}

// The step's width is from a quarter to four times a sliver's, by whichever bound is the tighter.
test "a step in a floor stops a patch only if it's turned away and isn't a sliver" (seed: u64) {
  var rng = random.new(seed)
  shift = random_point(edit rng) * 10.0.powi(rng.between(0, 5))
  width = min(1e-6 * (shift + 1.0).max_abs_component(), 1e-3) * 4.0.pow(2.0 * rng.float() - 1.0)
  angle = tau * rng.float()
  step = vec3(0.0, angle.cos(), angle.sin()) * width
  stepped = sheet(3, (x, y) => {
    shift + if y < 2.0 { vec3(x, y, 0.0) } else { vec3(x, y - 1.0, 0.0) + step }
  })

  faces = stepped.faces.map(([a, b, c]) => [[a, b, c], [b, c, a], [c, a, b]][rng.below(3)])
  surface = Surface.new(stepped.positions, faces)
  start = Anchor { face: rng.below(faces.size), weights: [0.25, 0.25, 0.5] }
  projector = from_above(surface.position(start), 0.2 + 4.0 * rng.float(), 0.2 + 4.0 * rng.float())
  expected = model.coverage(surface, faces, start, projector)
  if expected.all(fraction => fraction == 0.0) {
    expect stickers.cut(surface, start, projector) fails :start_turned_away
    return
  }

  covered = faces_of(stickers.cut(surface, start, projector))
  for face, fraction in expected { expect covered.has(face) == (fraction > 0.0) }
}
