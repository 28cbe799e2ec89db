// Puts labels on a fluted vase, and draws them in sticker.bmp. The top row has a flat cut: the
// patch's triangles, the label, and the same patch after the vase has been bent and twisted. The
// bottom row has a wrap that goes all the way round: its triangles, its front, and the back, where
// its two ends meet.

import io
import stickers { Axis, Fade, Patch, Projector, Surface, Triangle, Vec3, Weights, Wrap }
import vectors { Vec2, vec2, vec3 }
import ./canvas { Canvas, Color }
import ./scene

fn main() {
  vase = scene.vase()
  start = vase.nearest(vec3(0.2, -0.3, 0.7))
  label = stickers.cut(vase, start, Projector {
    center: vase.position(start),
    direction: vec3(-0.3, 0.0, -1.0),
    up: vec3(0.1, 1.0, 0.0),
    width: 1.2,
    height: 0.8,
    depth: 3.0,  // The box takes in the back of the vase too, but the label won't go there.
    fade: Fade { start_degrees: 45.0, end_degrees: 80.0 },
  })

  band = stickers.wrap(vase, vase.nearest(vec3(0.0, -0.3, 0.7)), Wrap {
    axis: Axis { point: vec3(0.0, 0.0, 0.0), direction: vec3(0.0, 1.0, 0.0) },
    width: :all_round,
    height: 0.7,
    depth: 1.0,
  })

  var picture = Canvas.new(1200, 1040)
  (bent, from_behind) = (vase.positions.map(scene.bend), vase.positions.map(scene.turn_round))
  draw(edit picture, vec2(200.0, 780.0), vase, vase.positions, label, :triangles)
  draw(edit picture, vec2(570.0, 780.0), vase, vase.positions, label, :face)
  draw(edit picture, vec2(940.0, 780.0), vase, bent, label, :face)
  draw(edit picture, vec2(200.0, 260.0), vase, vase.positions, band, :triangles)
  draw(edit picture, vec2(570.0, 260.0), vase, vase.positions, band, :row_of_faces)
  draw(edit picture, vec2(940.0, 260.0), vase, from_behind, band, :row_of_faces)
  io.save("sticker.bmp", picture.to_bmp())
  (cut, wrapped) = (label.triangles.size, band.triangles.size)
  Console.print("Wrote sticker.bmp. The flat cut has {cut} triangles, and the wrap has {wrapped}.")
}

type Look = triangles | face | row_of_faces

fn draw(
  edit picture: Canvas,
  at: Vec2<F64>,
  vase: Surface,
  pose: [Vec3],
  label: Patch,
  look: Look,
) {
  on_screen = pose.map(p => vec3(at.x + 220.0 * p.x, at.y + 220.0 * p.y, 220.0 * p.z))
  for face in vase.faces { picture.fill(on_screen, face, _ => scene.clay) }

  // The patch lies exactly on the vase, so it needs a nudge toward the viewer to show.
  points = label.follow(on_screen).map(point => point + vec3(0.0, 0.0, 0.01))
  for triangle in label.triangles {
    picture.fill(points, triangle.vertices, weights => match look {
      :triangles => if weights.any(weight => weight < 0.06) { scene.ink } else { scene.paper }
      :face => color_at(label, triangle, weights, scene.winking_face)
      :row_of_faces => color_at(label, triangle, weights, scene.row_of_faces)
    })
  }
}

// This is what a fragment shader would do.
fn color_at(
  label: Patch,
  triangle: Triangle,
  weights: Weights,
  paint: fn(Vec2<F64>) -> Color,
) -> Color {
  var uv = vec2(0.0, 0.0), opacity = 0.0
  for k, vertex in triangle.vertices {
    uv += label.vertices[vertex].uv * weights[k]
    opacity += label.vertex_opacities[vertex] * weights[k]
  }

  scene.clay.mix(paint(uv), opacity)
}
