// Meshes and projectors that several tests use.

import stickers { Face, Patch, Projector, Surface, Vec3 }
import vectors { vec3 }

// A sheet of n by n cells, each of two faces, whose vertex (i, j) is at `position(i, j)`.
pub fn sheet(n: Size, position: fn(F64, F64) -> Vec3) -> Surface {
  var positions = List<Vec3>(), faces = List<Face>()
  for j in 0..=n {
    for i in 0..=n {
      at = positions.size
      positions.push(position(F64(i), F64(j)))
      if i < n and j < n {
        faces.extend([[at, at + 1, at + n + 2], [at, at + n + 2, at + n + 1]])
      }
    }
  }

  Surface.new(positions, faces)
}

pub fn floor(n: Size) -> Surface { sheet(n, (x, y) => vec3(x, y, 0.0)) }

pub fn from_above(center: Vec3, width: F64, height: F64) -> Projector {
  direction = vec3(0.0, 0.0, -1.0)
  Projector { center, direction, up: vec3(0.0, 1.0, 0.0), width, height, depth: 10.0 }
}

pub fn cut_at_center(surface: Surface, projector: Projector) -> Patch {
  stickers.cut(surface, surface.nearest(projector.center), projector)
}
