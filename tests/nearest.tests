// Finding a start with `nearest`, and cutting from there, as README.md's example does.

import stickers { Face, Surface }
import vectors { vec3 }
import ./shapes { from_above, sheet }

fn valley() -> Surface {
  sheet(4, (x, y) => vec3(x, y, 0.2 * (x - 2.0).powi(2) + 0.1 * y))
}

test "a start isn't put on the degenerate faces that join two triangle strips" {
  plain = valley()
  stitches: List<Face> = [[14, 14, 10], [14, 10, 10]]
  stitched = Surface.new(plain.positions, plain.faces + stitches)
  start = stitched.nearest(vec3(2.1, 2.2, 1.0))
  projector = from_above(stitched.position(start), 1.0, 1.0)
  expect stickers.cut(stitched, start, projector) == stickers.cut(plain, start, projector)
}

test "a start on a peak isn't put on a face that has collapsed to that vertex" {
  peak = vec3(0.0, 0.0, 1.0)
  surface = Surface.new(
    [peak, vec3(1.0, 0.0, 0.0), vec3(-1.0, 1.0, 0.0), vec3(-1.0, -1.0, 0.0)],
    [[0, 0, 0], [0, 1, 2], [0, 2, 3], [0, 3, 1]],
  )

  patch = stickers.cut(surface, surface.nearest(peak * 5), from_above(peak, 4.0, 4.0))
  expect patch.triangles.map(triangle => triangle.face).sorted() == [1, 2, 3]
}
