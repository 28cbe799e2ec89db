// Puts a label on a fluted vase, and draws three views of it in sticker.bmp: the patch's triangles,
// the label, and the same patch after the vase has been bent and twisted.

import io
import stickers { Fade, Patch, Projector, Surface, Triangle, Vec3, Weights }
import vectors { vec2, vec3 }
import ./canvas { Canvas, Color }
import ./scene

fn main() {
  vase = scene.vase()
  start = vase.nearest(vec3(0.2, -0.3, 0.7))
  label = stickers.cut(vase, start, Projector {
    center: vase.position(start),
    direction: vec3(-0.3, 0.0, -1.0),
    up: vec3(0.1, 1.0, 0.0),
    width: 1.2,
    height: 0.8,
    depth: 3.0,  // The box takes in the back of the vase too, but the label won't go there.
    fade: Fade { start_degrees: 45.0, end_degrees: 80.0 },
  })

  var picture = Canvas.new(1200, 520)
  draw(edit picture, 200.0, vase, vase.positions, label, :triangles)
  draw(edit picture, 570.0, vase, vase.positions, label, :picture)
  draw(edit picture, 940.0, vase, vase.positions.map(scene.bend), label, :picture)
  io.save("sticker.bmp", picture.to_bmp())
  Console.print("Wrote sticker.bmp. The label has {label.triangles.size} triangles.")
}

type Look = triangles | picture

fn draw(edit picture: Canvas, x: F64, vase: Surface, pose: [Vec3], label: Patch, look: Look) {
  on_screen = pose.map(p => vec3(x + 220.0 * p.x, 260.0 + 220.0 * p.y, 220.0 * p.z))
  for face in vase.faces { picture.fill(on_screen, face, _ => scene.clay) }

  // The patch lies exactly on the vase, so it needs a nudge toward the viewer to show.
  points = label.follow(on_screen).map(point => point + vec3(0.0, 0.0, 0.01))
  for triangle in label.triangles {
    picture.fill(points, triangle.vertices, weights => match look {
      :triangles => if weights.any(weight => weight < 0.06) { scene.ink } else { scene.paper }
      :picture => color_at(label, triangle, weights)
    })
  }
}

// This is what a fragment shader would do.
fn color_at(label: Patch, triangle: Triangle, weights: Weights) -> Color {
  var uv = vec2(0.0, 0.0), opacity = 0.0
  for k, vertex in triangle.vertices {
    uv += label.vertices[vertex].uv * weights[k]
    opacity += label.vertex_opacities[vertex] * weights[k]
  }

  scene.clay.mix(scene.winking_face(uv), opacity)
}
