// Wraps on coarse faces, where the even measures can mirror the picture.

import random
import stickers { Anchor, Axis, Face, Fade, Patch, Side, Surface, Vec3, Wrap }
import vectors { vec3 }
import ./checks { expect_shown }
import ./shapes { random_point, upright }

const cube_positions: List<Vec3> =
  List.filled_by(8, at => { vec3(F64(at / 4), F64(at / 2 % 2), F64(at % 2)) * 2 - 1 })

const cube_faces: List<Face> = [
  [0, 1, 3],
  [0, 3, 2],
  [4, 6, 7],
  [4, 7, 5],
  [0, 4, 5],
  [0, 5, 1],
  [2, 3, 7],
  [2, 7, 6],
  [0, 2, 6],
  [0, 6, 4],
  [1, 5, 7],
  [1, 7, 3],
]

// Its faces look toward this side.
fn cube(side: Side) -> Surface {
  faces = cube_faces.map(([a, b, c]) => if side == :outside { [a, b, c] } else { [b, a, c] })
  Surface.new(cube_positions, faces)
}

fn wrap(surface: Surface, face: Int, label: Wrap) -> Patch {
  stickers.wrap(surface, Anchor { face, weights: [0.25, 0.25, 0.5] }, label)
}

const tilted = Axis { point: vec3(0.0, 0.0, 0.0), direction: vec3(7.0, 6.0, 10.0) }

test "a start on a face that would mirror the picture is turned away" {
  side = each(Side.all)
  label = Wrap { axis: tilted, width: :length(0.1), height: 0.02, depth: 1.0, side }
  expect wrap(cube(side), 11, label) fails :start_turned_away
}

test "a label on a cube leaves out the faces that would mirror it" {
  label = Wrap { axis: tilted, width: :length(2.0), height: 2.0, depth: 2.0 }
  expect_shown(wrap(cube(:outside), 6, label), [1, 2, 3, 6, 7], 0.698622)
}

// It's thin while `y` is -5.2 or more.
fn blade(y: F64) -> Surface {
  Surface.new([vec3(-8.0, -8.0, 1.0), vec3(-2.0, y, 1.0), vec3(8.0, 8.0, 1.0)], [[0, 1, 2]])
}

const small = Wrap { axis: upright, width: :length(0.1), height: 0.1, depth: 1.0 }

test "a face may only mirror the picture if its height is at most a tenth of its longest edge" {
  expect_shown(wrap(blade(-5.0), 0, small), [0], -1.0)
  expect_shown(wrap(blade(-5.199), 0, Wrap { ..small, depth: 2.0 }), [0], -1.0)
  expect wrap(blade(each(-5.4, -5.201)), 0, small) fails :start_turned_away
}

// This goes by the picture alone, and not by the model. With its copies apart, a face can be turned
// one way by its own corners and another by its first copies.
test "round any axis, only a thin face of a coarse mesh mirrors the picture" (seed: u64) {
  var rng = random.new(seed), whole = cube(Side.all[rng.below(2)])
  stretch = random_point(edit rng).abs() + 0.05
  whole.move_to(cube_positions.map(position => position * stretch))
  (positions, faces) = shapes.loose(whole)
  var surface = Surface.welded(positions, faces)
  if rng.chance(0.5) { surface.move_to(shapes.torn_pose(surface, edit rng)) }

  axis = Axis { point: random_point(edit rng) * stretch, direction: random_point(edit rng) }
  fade = Fade { start_degrees: 90.0, end_degrees: 90.0 }
  for side in Side.all {
    label = Wrap { axis, width: :all_round, height: 9.0, depth: 9.0, side, fade }
    for face in 0..faces.size {
      patch = wrap(surface, face, label) catch problem {
        expect problem is :start_turned_away | :start_outside_box
        continue
      }

      checks.expect_not_mirrored(surface, faces, patch)
    }
  }
}

// The blade mirrors the picture if its second corner is at y = -5.4, and not if that's at y = -6.5.
test "a face is turned away if its own corners or its first copies would mirror the picture" {
  (first, own) = each((-5.4, -6.5), (-6.5, -5.4), (-6.5, -6.6))
  positions = blade(first).positions + [blade(own).positions[1]]
  surface = Surface.welded(positions, [[1, 1, 1], [0, 3, 2]], within: 2.0)
  if own == -6.6 {
    expect shapes.share_shown(wrap(surface, 1, small)) > 0.0
  } else {
    expect wrap(surface, 1, small) fails :start_turned_away
  }
}
