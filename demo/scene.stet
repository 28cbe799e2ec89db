// The demo's mesh and pictures.

import math { tau }
import stickers { Face, Surface, Vec3 }
import vectors { Vec2, vec2, vec3 }
import ./canvas { Color }

pub const clay: Color = vec3(0.25, 0.55, 0.62)
pub const paper: Color = vec3(1.0, 0.97, 0.9)
pub const ink: Color = vec3(0.15, 0.1, 0.1)
const red: Color = vec3(0.9, 0.2, 0.2)
const yellow: Color = vec3(1.0, 0.8, 0.1)

const rings = 30
const spokes = 56

pub fn vase() -> Surface {
  var positions = List<Vec3>(), faces = List<Face>()
  for ring in 0..=rings {
    for spoke in 0..spokes {
      (y, angle) = (2.0 * F64(ring) / F64(rings) - 1.0, tau * F64(spoke) / F64(spokes))
      radius = (0.47 + 0.22 * (3.0 * y + 1.0).cos()) * (1.0 + 0.03 * (7.0 * angle).cos())
      positions.push(vec3(radius * angle.sin(), y, radius * angle.cos()))
      if ring == rings { continue }

      (here, next) = (ring * spokes + spoke, ring * spokes + (spoke + 1) % spokes)
      faces.extend([[here, next, next + spokes], [here, next + spokes, here + spokes]])
    }
  }

  Surface.new(positions, faces)
}

pub fn bend(point: Vec3) -> Vec3 {
  height = point.y + 1.0
  angle = 0.9 * (0.7 - height)
  twisted = point.xz().rotate(vec2(angle.cos(), angle.sin()))
  vec3(twisted.x + 0.12 * height * height, point.y - 0.2 * twisted.x * height, twisted.y)
}

pub fn turn_round(point: Vec3) -> Vec3 { vec3(-point.x, point.y, -point.z) }

pub fn winking_face(uv: Vec2<F64>) -> Color {
  at = (uv - 0.5) * vec2(3.0, 2.0)
  if at.x.abs() > 1.38 or at.y.abs() > 0.88 { red } else { face_at(at) }
}

// There are seven, inside one border.
pub fn row_of_faces(uv: Vec2<F64>) -> Color {
  at = (uv - 0.5) * vec2(12.6, 2.0)
  if at.x.abs() > 6.2 or at.y.abs() > 0.88 { return red }
  face_at(vec2(at.x - 1.75 * (at.x / 1.75).round(), at.y))
}

fn face_at(at: Vec2<F64>) -> Color {
  if at.length() > 0.76 { return paper }

  is_eye = (at - vec2(-0.26, -0.22)).length() < 0.11
  is_wink = (at.x - 0.26).abs() < 0.14 and (at.y + 0.22).abs() < 0.04
  is_mouth = at.y > 0.14 and 0.4 < at.length() < 0.49
  if is_eye or is_wink or is_mouth or at.length() > 0.71 { ink } else { yellow }
}
