// Stickers on sheets that list each face once for each side.

import random
import stickers { Anchor, Axis, Patch, Projector, Side, Surface, Wrap }
import vectors { vec3 }
import ./shapes { can, faces_of, from_above, random_point, share_shown, two_sided }

// Faces 0 to 15 are its outside, and 16 to 31 are its inside.
fn cup() -> Surface {
  whole = two_sided(can())
  (positions, faces) = shapes.loose(whole)
  if each(false, true) { Surface.welded(positions, faces) } else { whole }
}

const deep = Projector { ..from_above(vec3(0.0, 0.0, 1.0), 2.2, 1.0), depth: 5.0 }

fn cut_from(face: Int, weights: [F64; 3] = [0.5, 0.0, 0.5]) -> Patch {
  stickers.cut(cup(), Anchor { face, weights }, deep)
}

test "a label on the front of a cup doesn't land inside its far wall" {
  patch = cut_from(0)
  expect faces_of(patch) == [0, 1, 2, 3, 12, 13, 14, 15]
  expect (share_shown(patch) - 0.909091).abs() < 1e-6
}

test "a label inside a cup's far wall doesn't land on its front" {
  patch = cut_from(24)
  expect faces_of(patch) == [20, 21, 22, 23, 24, 25, 26, 27]
  expect (share_shown(patch) - 0.909091).abs() < 1e-6
}

test "a start on a cup's outline begins on both of its sides" {
  expect faces_of(cut_from(2, [0.0, 0.5, 0.5]))
    == [0, 1, 2, 3, 12, 13, 14, 15, 20, 21, 22, 23, 24, 25, 26, 27]
}

test "a wrap round an axis that's beside a cup doesn't land inside it" {
  axis = Axis { point: vec3(0.0, 0.0, -100.0), direction: vec3(0.0, 1.0, 0.0) }
  label = Wrap { axis, width: :length(3.0), height: 1.0, depth: 5.0 }
  patch = stickers.wrap(cup(), Anchor { face: 0, weights: [0.5, 0.0, 0.5] }, label)
  expect faces_of(patch) == [0, 1, 2, 3, 12, 13, 14, 15]
}

// The patch, or none if the start is refused.
fn stickers_on(surface: Surface, start: Anchor, projector: Projector, label: Wrap) -> [Patch?; 2] {
  [
    stickers.cut(surface, start, projector) catch _ { none },
    stickers.wrap(surface, start, label) catch _ { none },
  ]
}

// This doesn't go by the model. The box holds the whole mesh, so it has all of the outline.
test "a sheet's other side makes no difference to a sticker that starts inside a face" (seed: u64) {
  var rng = random.new(seed)
  var front = copy [can(), shapes.torus(rng.between(3, 8)), shapes.floor(5)][rng.below(3)]
  roughness = rng.float()
  front.move_to(front.positions.map(position => position + random_point(edit rng) * roughness))
  both = two_sided(front)
  axis = Axis { point: random_point(edit rng) * 5, direction: random_point(edit rng) }
  projector = Projector {
    ..from_above(vec3(0.0, 0.0, 0.0), 30.0, 30.0),
    direction: random_point(edit rng),
    depth: 30.0,
  }

  for side in Side.all {
    start = Anchor { face: rng.below(front.faces.size), weights: [0.25, 0.25, 0.5] }
    label = Wrap { axis, width: :all_round, height: 30.0, depth: 30.0, side }
    expect stickers_on(both, start, projector, label) == stickers_on(front, start, projector, label)
  }
}
