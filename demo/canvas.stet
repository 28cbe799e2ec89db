// A small renderer that stands in for your own. x goes right, y goes up and z comes toward you.

import stickers { Vec3, Weights }
import vectors { vec2, vec3 }

// Red, green and blue, from 0 to 1.
pub type Color = Vec3

data Pixel { color: Color, z: F64 }

pub type Canvas { width: u16, height: u16, pixels: List<Pixel> }

const toward_light: Vec3 = vec3(-0.36, 0.48, 0.8)

pub fn Canvas.new(width: u16, height: u16) -> Canvas {
  background = Pixel { color: vec3(0.1, 0.11, 0.14), z: -F64.infinity() }
  Canvas { width, height, pixels: List.filled(Int(width) * height, background) }
}

// Draws a lit triangle. `paint` gives the color at each point of it.
pub fn Canvas.fill(edit self, points: [Vec3], triangle: [Int; 3], paint: fn(Weights) -> Color) {
  (a, b, c) = (points[triangle[0]], points[triangle[1]], points[triangle[2]])
  normal = (b - a).cross(c - a)
  if normal.z <= 0.0 { return }

  light = 0.35 + 0.65 * max(normal.normalize_or_zero().dot(toward_light), 0.0)
  (low, high) = (a.min(b).min(c), a.max(b).max(c) + 1)
  for y in low.y.to_int_clamped(0, @height)..high.y.to_int_clamped(0, @height) {
    for x in low.x.to_int_clamped(0, @width)..high.x.to_int_clamped(0, @width) {
      at = vec2(F64(x), F64(y)) + 0.5
      (p, q, r) = (a.xy() - at, b.xy() - at, c.xy() - at)
      weights = [q.cross(r) / normal.z, r.cross(p) / normal.z, p.cross(q) / normal.z]
      z = a.z * weights[0] + b.z * weights[1] + c.z * weights[2]
      if weights.all(weight => weight >= 0.0) and z > @pixels[y * @width + x].z {
        @pixels[y * @width + x] = Pixel { color: paint(weights) * light, z }
      }
    }
  }
}

pub fn Canvas.to_bmp(self) -> List<u8> {
  var file = copy "BM".bytes

  // The file's size, a reserved field, where the pixels start, and the second header's size.
  for field in [54 + 4 * @pixels.size, 0, 54, 40] { file.put_le32(u32(field)) }
  file.put_le32(@width)
  file.put_le32(@height)
  file.put_le16(1)   // Planes.
  file.put_le16(32)  // Bits in a pixel.
  file.grow_to(54, 0)

  for pixel in @pixels {
    for level in [pixel.color.z, pixel.color.y, pixel.color.x, 1.0] {
      file.push(u8((level * 255.0).to_int_clamped(0, 255)))
    }
  }

  file
}
