// Stickers on closed meshes, in a box that holds all of the mesh.

import stickers { Fade, Patch, Projector, Surface, Vec3 }
import vectors { vec3 }
import ./shapes { cut_at_center, sphere, torus }

// Looks at the origin from `center`, and leaves out only the faces that are edge-on or turned away.
fn cut_all_in_view(surface: Surface, center: Vec3) -> Patch {
  cut_at_center(surface, Projector {
    center,
    direction: -center,
    up: vec3(0.0, 1.0, 0.0),
    width: 20.0,
    height: 20.0,
    depth: 20.0,
    fade: Fade { start_degrees: 90.0, end_degrees: 90.0 },
  })
}

// How many sides of a patch's triangles have no triangle beyond them. A crack would add to these.
fn border_size(patch: Patch) -> Int {
  var sides = Set<(Int, Int)>()
  for triangle in patch.triangles {
    [a, b, c] = triangle.vertices
    sides.extend([(a, b), (b, c), (c, a)])
  }

  sides.count(((from, to)) => not sides.has((to, from)))
}

test "a sphere gets the picture on its near half, whose only border is the equator" {
  surface = sphere(12)
  patch = cut_all_in_view(surface, vec3(0.0, 0.0, 2.0))
  expect patch.follow(surface.positions).all(point => point.z > -1e-12)
  expect (patch.vertices.size, border_size(patch)) == (1 + 6 * 12, 12)
}

test "a patch that goes around a torus meets itself with no crack" {
  surface = torus(12)
  patch = cut_all_in_view(surface, vec3(0.0, 0.0, 4.0))
  expect patch.follow(surface.positions).all(point => point.z > -1e-12)
  expect (patch.triangles.size, border_size(patch)) == (12 * 12, 2 * 12)
}

test "a torus seen from the side gets no picture across its hole, though that faces it" {
  surface = torus(12)
  patch = cut_all_in_view(surface, vec3(3.0, 0.0, 0.0))
  expect patch.follow(surface.positions).all(point => point.x > -1e-12)
  expect (patch.triangles.size, border_size(patch)) == (2 * 6 * 6, 4 * 6)
}
