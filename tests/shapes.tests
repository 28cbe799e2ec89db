// Meshes, projectors and measures that several tests use.

import math { pi, tau }
import random { Rng }
import stickers { Anchor, Axis, Face, Patch, Projector, Surface, Vec3, Weights }
import vectors { vec3 }
import ./model

pub fn random_point(edit rng: Rng) -> Vec3 { vec3(rng.float(), rng.float(), rng.float()) * 2 - 1 }

// Nearly half of these are about 1, and the rest are out to the limits.
pub fn wild_length(edit rng: Rng) -> F64 {
  [1e-50, 1e-10, 1e-9, 1.0, 1.0, 1.0, 1.0, 2.0, 1e9, 1e11, 1e50][rng.below(11)]
}

// Two directions that are 1 long and square to each other.
pub fn random_axes(edit rng: Rng) -> (Vec3, Vec3) {
  x = random_point(edit rng).normalize_or_zero()
  (x, x.cross(random_point(edit rng)).normalize_or_zero())
}

pub fn random_start(surface: Surface, edit rng: Rng) -> Anchor {
  weights = [[0.25, 0.25, 0.5], [0.5, 0.0, 0.5], [0.0, 1.0, 0.0]][rng.below(3)]
  Anchor { face: rng.below(surface.faces.size), weights }
}

// Weights from a ray cast, each of which may be off by a third of what's allowed.
pub fn rounded(weights: Weights, edit rng: Rng) -> Weights {
  error = random_point(edit rng) * 3e-6 * 10.0.powi(-rng.between(0, 12))
  [weights[0] + error.x, weights[1] + error.y, weights[2] + error.z]
}

// Turns a point so that the x and y axes go to these.
pub fn turn(point: Vec3, x: Vec3, y: Vec3) -> Vec3 {
  x * point.x + y * point.y + x.cross(y) * point.z
}

// A sheet of n by n cells, each of two faces, whose vertex (i, j) is at `position(i, j)`.
pub fn sheet(n: Size, position: fn(F64, F64) -> Vec3) -> Surface {
  var positions = List<Vec3>(), faces = List<Face>()
  for j in 0..=n {
    for i in 0..=n {
      at = positions.size
      positions.push(position(F64(i), F64(j)))
      if i < n and j < n {
        faces.extend([[at, at + 1, at + n + 2], [at, at + n + 2, at + n + 1]])
      }
    }
  }

  Surface.new(positions, faces)
}

pub fn floor(n: Size) -> Surface { sheet(n, (x, y) => vec3(x, y, 0.0)) }

pub fn valley() -> Surface {
  sheet(4, (x, y) => vec3(x, y, 0.2 * (x - 2.0).powi(2) + 0.1 * y))
}

// Two leaves that face up and reach out along x, one just over the other. They meet only at the
// spine, which is on the y axis.
pub fn two_leaves(size: F64) -> Surface {
  corners = [vec3(0.0, -1.0, 0.0), vec3(0.0, 1.0, 0.0), vec3(1.0, 0.0, 0.0), vec3(1.0, 0.0, 0.01)]
  Surface.new(corners.map(corner => corner * size), [[2, 1, 0], [3, 1, 0]])
}

// Joins a sheet to itself wherever its vertices meet.
pub fn closed(surface: Surface) -> Surface {
  Surface.new(surface.positions, model.weld(surface.positions, surface.faces))
}

// A mesh's positions and faces, with three vertices of its own for each face.
pub fn loose(surface: Surface) -> (List<Vec3>, List<Face>) {
  (
    surface.faces.flat_map(face => face.map(vertex => surface.positions[vertex])),
    List.filled_by(surface.faces.size, face => [3 * face, 3 * face + 1, 3 * face + 2]),
  )
}

// A pose that parts a welded surface's copies. Half of the time, only the first copies move, so
// that many faces keep their shapes exactly.
pub fn torn_pose(surface: Surface, edit rng: Rng) -> List<Vec3> {
  first_copies = Set.of(surface.faces.flat_map(face => copy face[..]))
  moves_all = rng.chance(0.5)
  var pose = copy surface.positions
  for vertex in 0..pose.size {
    if moves_all or first_copies.has(vertex) { pose[vertex] += random_point(edit rng) * 0.1 }
  }

  pose
}

// The point that's `step` nths of the way around the z axis. A whole turn ends just where it began.
pub fn around(step: F64, n: Size, radius: F64, z: F64) -> Vec3 {
  angle = tau * (step % F64(n)) / F64(n)
  vec3(radius * angle.cos(), radius * angle.sin(), z)
}

// Its radius is 2. As on most globes, half of the faces at each pole have collapsed to an edge.
pub fn sphere(n: Size) -> Surface {
  closed(sheet(n, (i, j) => {
    angle = pi * j / F64(n)
    around(i, n, if j == F64(n) { 0.0 } else { 2.0 * angle.sin() }, -2.0 * angle.cos())
  }))
}

// A tube of radius 1, around a circle of radius 2.
pub fn torus(n: Size) -> Surface {
  closed(sheet(n, (i, j) => {
    section = around(j, n, 1.0, 0.0)
    around(i, n, 2.0 + section.x, section.y)
  }))
}

pub const upright = Axis { point: vec3(0.0, 0.0, 0.0), direction: vec3(0.0, 1.0, 0.0) }

pub fn rim(degrees: F64, y: F64) -> Vec3 {
  vec3(degrees.to_radians().sin(), y, degrees.to_radians().cos())
}

// It stands on the y axis, and has eight sides, of two faces each, and no lids.
pub fn can() -> Surface {
  positions = List.filled_by(16, at => rim(45.0 * F64(at % 8), if at < 8 { -1.0 } else { 1.0 }))
  var faces = List<Face>()
  for k in 0..8 {
    n = (k + 1) % 8
    faces.extend([[k, n, 8 + n], [k, 8 + n, 8 + k]])
  }

  Surface.new(positions, faces)
}

// A can of eight sides, whose last column of vertices, 8 and 17, is 1e-7 from its first.
pub const open_can_positions: List<Vec3> = List.filled_by(18, at => {
  (angle, y) = ((45.0 * F64(at % 9)).to_radians(), if at < 9 { -1.0 } else { 1.0 })
  if at % 9 == 8 { vec3(-1e-7, y, 1.0) } else { vec3(angle.sin(), y, angle.cos()) }
})

pub const open_can_faces: List<Face> = List.filled_by(16, face => {
  k = face / 2
  if face % 2 == 0 { [k, k + 1, 10 + k] } else { [k, 10 + k, 9 + k] }
})

pub fn welded_can(within: F64) -> Surface {
  Surface.welded(open_can_positions, open_can_faces, within)
}

// Lists each face again, after all the others, with its corners backward from the one numbered `k`.
pub fn two_sided(surface: Surface, k: Int = 2) -> Surface {
  backs: List<Face> = surface.faces.map(face => [face[k], face[(k + 2) % 3], face[(k + 1) % 3]])
  Surface.new(surface.positions, surface.faces + backs)
}

pub fn from_above(center: Vec3, width: F64, height: F64) -> Projector {
  direction = vec3(0.0, 0.0, -1.0)
  Projector { center, direction, up: vec3(0.0, 1.0, 0.0), width, height, depth: 10.0 }
}

// A flat cut from above, in a box of 4 by 4 by 1 at the origin.
pub fn cut_at_origin(surface: Surface, weights: Weights = [0.25, 0.25, 0.5]) -> Patch {
  projector = Projector { ..from_above(Vec3.zero(), 4.0, 4.0), depth: 1.0 }
  stickers.cut(surface, Anchor { face: 0, weights }, projector)
}

pub fn cut_at_center(surface: Surface, projector: Projector) -> Patch {
  stickers.cut(surface, surface.nearest(projector.center), projector)
}

// How much of the picture a patch shows, where 1 is all of it. An overlap counts twice.
pub fn share_shown(patch: Patch) -> F64 {
  var share = 0.0
  for triangle in patch.triangles {
    uvs = triangle.vertices.map(vertex => patch.vertices[vertex].uv)
    share += (uvs[2] - uvs[0]).cross(uvs[1] - uvs[0]) / 2.0
  }

  share
}

pub fn area_of(patch: Patch, positions: [Vec3]) -> F64 {
  points = patch.follow(positions)
  patch.triangles.sum(triangle => {
    [a, b, c] = triangle.vertices
    (points[b] - points[a]).cross(points[c] - points[a]).length() / 2.0
  })
}

pub fn faces_of(patch: Patch) -> List<Int> {
  Set.of(patch.triangles.map(triangle => triangle.face)).keys().sorted()
}
