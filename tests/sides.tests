// Which side of a two-sided sheet `nearest` picks.

import stickers { Face, Projector, Surface, Vec3 }
import vectors { vec3 }
import ./shapes { faces_of, from_above, share_shown }

const card_positions: List<Vec3> = [
  vec3(-1.0, -1.0, 0.0),
  vec3(1.0, -1.0, 0.0),
  vec3(1.0, 1.0, 0.0),
  vec3(-1.0, 1.0, 0.0),
]

const card_front: List<Face> = [[0, 1, 2], [0, 2, 3]]

fn card() -> Surface {
  Surface.new(card_positions, card_front + [[2, 1, 0], [3, 2, 0]])
}

test "a sticker goes on the back of a card" {
  start = card().nearest(vec3(0.5, -0.5, -1.0))
  center = card().position(start)
  expect start.face == 2 and center == vec3(0.5, -0.5, 0.0)

  direction = vec3(0.0, 0.0, 1.0)
  projector = Projector { ..from_above(center, 0.5, 0.5), direction, depth: 0.5 }
  patch = stickers.cut(card(), start, projector)
  expect faces_of(patch) == [2] and (share_shown(patch) - 1.0).abs() < 1e-6
}

fn face_of_card(x: F64, y: F64, z: F64) -> Int { card().nearest(vec3(x, y, z)).face }

test face_of_card {
  0.5, -0.5, 1.0  => 0
  0.5, -0.5, 0.0  => 0
  0.0, 0.0, -1.0  => 2
  -3.0, 0.0, -1.0 => 3
  -3.0, 0.0, 0.0  => 1
}

test "a card with one side is picked from behind too" {
  expect Surface.new(card_positions, card_front).nearest(vec3(0.5, -0.5, -1.0)).face == 0
}

test "two sides that don't coincide go by distance alone" {
  gap = vec3(0.0, 0.0, each(1e-3, 1e-13))
  positions = card_positions + card_positions.map(position => position + gap)
  back: List<Face> = [[6, 5, 4], [7, 6, 4]]
  expect Surface.new(positions, card_front + back).nearest(vec3(0.5, -0.5, -1.0)).face == 0
  expect Surface.new(positions, back + card_front).nearest(vec3(0.5, -0.5, -1.0)).face == 2
}
