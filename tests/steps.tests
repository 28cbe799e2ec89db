// Narrow faces that welding would turn another way.

import stickers { Anchor, Axis, Face, Patch, Projector, Surface, Vec3, Wrap }
import vectors { vec3 }
import ./checks { expect_shown }
import ./shapes { faces_of, from_above }

// The floor, face 3, begins at x = `floor`. The wall, faces 1 and 2, has its foot at x = `foot`.
fn step_positions(floor: F64, foot: F64) -> List<Vec3> {
  [
    vec3(floor, -1.0, -0.0015),
    vec3(floor, 1.0, -0.0015),
    vec3(1.0, 0.0, -0.0015),
    vec3(-1.0, 0.0, 0.0),
    vec3(0.0, -1.0, 0.0),
    vec3(0.0, 1.0, 0.0),
    vec3(foot, -1.0, -0.0015),
    vec3(foot, 1.0, -0.0015),
  ]
}

const step_faces: List<Face> = [[3, 4, 5], [4, 6, 7], [4, 7, 5], [0, 2, 1]]

// It's either welded within a distance, or welded exactly and then pulled apart.
fn step(floor: F64, foot: F64) -> Surface {
  if each(true, false) {
    return Surface.welded(step_positions(floor, foot), step_faces, 0.001)
  }

  var surface = Surface.welded(step_positions(0.0, 0.0), step_faces)
  surface.move_to(step_positions(floor, foot))
  surface
}

const on_top = Anchor { face: 0, weights: [0.1, 0.45, 0.45] }
const on_wall = Anchor { face: 1, weights: [0.5, 0.0001, 0.4999] }
const projector = Projector { ..from_above(vec3(0.0, 0.0, 0.0), 0.5, 0.5), depth: 1.0 }

fn wrap(surface: Surface, start: Anchor) -> Patch {
  axis = Axis { point: vec3(0.0, 0.0, -10.0), direction: vec3(0.0, 1.0, 0.0) }
  stickers.wrap(surface, start, Wrap { axis, width: :length(0.5), height: 0.5, depth: 1.0 })
}

test "an upright wall stops a sticker, though its foot is welded to one side" {
  surface = step(0.0009, 0.0)
  expect_shown(stickers.cut(surface, on_top, projector), [0], 0.5)
  expect faces_of(wrap(surface, on_top)) == [0]
}

test "a start on an upright wall is turned away, though its foot is welded to one side" {
  surface = step(0.0009, 0.0)
  expect stickers.cut(surface, on_wall, projector) fails :start_turned_away
  expect wrap(surface, on_wall) fails :start_turned_away
}

test "a slope takes a sticker, though its foot is welded to right under its top" {
  surface = step(0.0, 0.0009)
  expect_shown(stickers.cut(surface, on_top, projector), [0, 1, 2, 3], 1.0)
  expect_shown(wrap(surface, on_top), [0, 1, 2, 3], 1.0)
}

test "a wall whose foot is welded to its top has no area, and doesn't stop a sticker" {
  surface = Surface.welded(step_positions(0.0, each(0.0, 0.0009)), step_faces, within: 0.002)
  expect_shown(stickers.cut(surface, on_top, projector), [0, 3], 1.0)
  expect_shown(wrap(surface, on_top), [0, 3], 1.0)
}

test "a face whose first copies are in line gets an opacity at each of its vertices" {
  in_line = [vec3(-1.0, 0.0, 0.0), vec3(1.0, 0.0, 0.0), vec3(0.0, 0.0, 0.0)]
  surface = Surface.welded(in_line + [vec3(0.0, 0.0009, 0.0)], [[0, 1, 3], [2, 2, 2]], 0.001)
  expect_shown(stickers.cut(surface, on_top, Projector { ..projector, width: 4.0 }), [0], 0.0)
}
