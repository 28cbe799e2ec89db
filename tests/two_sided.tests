// Sheets that list each face once for each side.

import random { Rng }
import stickers { Anchor, Axis, Face, Patch, Projector, Side, Surface, Vec3, Wrap }
import vectors { vec3 }
import ./checks { is_near }
import ./model
import ./shapes {
  can, cut_at_origin, faces_of, floor, from_above, random_axes, random_point, share_shown, turn,
  two_leaves, two_sided, valley,
}

// Which side `nearest` picks.

const card_positions: List<Vec3> = [
  vec3(-1.0, -1.0, 0.0),
  vec3(1.0, -1.0, 0.0),
  vec3(1.0, 1.0, 0.0),
  vec3(-1.0, 1.0, 0.0),
]

const card_front: List<Face> = [[0, 1, 2], [0, 2, 3]]

fn card() -> Surface { two_sided(Surface.new(card_positions, card_front)) }

test "a sticker goes on the back of a card" {
  start = card().nearest(vec3(0.5, -0.5, -1.0))
  center = card().position(start)
  expect start.face == 2 and center == vec3(0.5, -0.5, 0.0)

  direction = vec3(0.0, 0.0, 1.0)
  projector = Projector { ..from_above(center, 0.5, 0.5), direction, depth: 0.5 }
  patch = stickers.cut(card(), start, projector)
  expect faces_of(patch) == [2] and is_near(share_shown(patch), 1.0)
}

fn face_of_card(x: F64, y: F64, z: F64) -> Int { card().nearest(vec3(x, y, z)).face }

test face_of_card {
  0.5, -0.5, 1.0  => 0
  0.5, -0.5, 0.0  => 0
  0.0, 0.0, -1.0  => 2
  -3.0, 0.0, -1.0 => 3
  -3.0, 0.0, 0.0  => 1
}

test "a card with one side is picked from behind too" {
  expect Surface.new(card_positions, card_front).nearest(vec3(0.5, -0.5, -1.0)).face == 0
}

test "two sides that don't coincide go by distance alone" {
  gap = vec3(0.0, 0.0, each(1e-3, 1e-13))
  positions = card_positions + card_positions.map(position => position + gap)
  back: List<Face> = [[6, 5, 4], [7, 6, 4]]
  expect Surface.new(positions, card_front + back).nearest(vec3(0.5, -0.5, -1.0)).face == 0
  expect Surface.new(positions, back + card_front).nearest(vec3(0.5, -0.5, -1.0)).face == 2
}

test "beyond a sharp fold, an inner face may be picked, and the outside still gets the sticker" {
  folded = two_sided(two_leaves(1.0))
  start = folded.nearest(vec3(-1.0, 0.0, 0.5))
  expect start.face == 0
  expect faces_of(stickers.cut(folded, start, from_above(Vec3.zero(), 1.0, 1.0))) == [0, 1]
}

test "on a sheet that's listed front first and then back, a start is on the front" {
  front = valley()
  both = two_sided(front, each(0..3))
  start = both.nearest(vec3(F64(each(5..35)) / 10.0, 1.3, 1.5))
  projector = from_above(both.position(start), 1.0, 1.0)
  expect stickers.cut(both, start, projector) == stickers.cut(front, start, projector)
}

// A floor from 0 to 3 that lists each face both ways round, in any order and from any corner. Half
// of the time, it's welded from two copies of its vertices.
fn two_sided_floor(edit rng: Rng) -> Surface {
  front = floor(3)
  var faces =
    two_sided(front).faces.map(([a, b, c]) => [[a, b, c], [b, c, a], [c, a, b]][rng.below(3)])
  rng.shuffle(edit faces)
  if rng.chance(0.5) { return Surface.new(front.positions, faces) }

  for edit face in faces {
    for edit vertex in face { vertex += front.positions.size * rng.below(2) }
  }

  Surface.welded(front.positions + front.positions, faces)
}

// A way to stretch, turn, move and scale a floor.
data Pose { length: F64, axes: (Vec3, Vec3), shift: Vec3, scale: F64 }

// Some are square to the axes, where a face is no farther off than its bounding box.
fn random_pose(edit rng: Rng) -> Pose {
  square = (vec3(1.0, 0.0, 0.0), vec3(0.0, 1.0, 0.0))
  Pose {
    length: 10.0.powi(max(rng.between(-6, 9), 0)),
    axes: if rng.chance(0.3) { square } else { random_axes(edit rng) },
    shift: random_point(edit rng) * 10.0.powi(rng.between(-1, 9)),
    scale: 10.0.powi(rng.between(-25, 25)),
  }
}

fn Pose.place(self, point: Vec3) -> Vec3 {
  (turn(point * vec3(@length, 1.0, 1.0), @axes.0, @axes.1) + @shift) * @scale
}

fn Pose.apply(self, take surface: Surface) -> Surface {
  surface.move_to(surface.positions.map(position => @place(position)))
  surface
}

// The point is over or beside the sheet, at any distance from an edge or a vertex, and at any
// height that's more than rounding.
test "a two-sided sheet gives the side that the point is on, in any order and pose" (seed: u64) {
  var rng = random.new(seed)
  (flat, pose) = (two_sided_floor(edit rng), random_pose(edit rng))
  surface = pose.apply(flat)
  for _ in 0..40 {
    spot = vec3(F64(rng.between(-1, 7)), F64(rng.between(-1, 7)), 0.0) / 2
    foot = spot + random_point(edit rng) * 10.0.powi(-rng.between(0, 17))
    height = 1e-13 * (pose.length + pose.shift.length()) * 10.0.powi(rng.between(0, 16))
    side = if rng.chance(0.5) { 1.0 } else { -1.0 }

    // Rounding can tilt the sheet, so a point that's beside it has to be higher.
    beside = (foot - foot.map(x => x.clamp(0.0, 3.0))) * vec3(pose.length, 1.0, 0.0)
    point = vec3(foot.x, foot.y, side * height * (1.0 + beside.length()))
    face = surface.nearest(pose.place(point)).face
    [a, b, c] = model.corners(flat.faces[face], flat.positions)
    expect (b - a).cross(c - a).z == side
  }
}

test "a point that's on a two-sided sheet but for rounding gets the first side" (seed: u64) {
  var rng = random.new(seed)
  surface = random_pose(edit rng).apply(two_sided_floor(edit rng))
  for face, vertices in surface.faces {
    point = surface.position(Anchor { face, weights: [0.2, 0.3, 0.5] })
    first = surface.faces.find_where(other => Set.of(other) == Set.of(vertices))
    expect surface.nearest(point).face == first
  }
}

test "a faraway point that's level with a two-sided sheet gets the first side" (seed: u64) {
  var rng = random.new(seed)
  pose = random_pose(edit rng)
  surface = pose.apply(card())
  point = pose.place(vec3(0.0, -(10.0.powi(rng.between(1, 5))), 0.0))
  expect surface.nearest(point).face == 0
}

// A sticker stays on the side where it starts.

// Faces 0 to 15 are its outside, and 16 to 31 are its inside.
fn cup() -> Surface {
  whole = two_sided(can())
  (positions, faces) = shapes.loose(whole)
  if each(false, true) { Surface.welded(positions, faces) } else { whole }
}

const deep = Projector { ..from_above(vec3(0.0, 0.0, 1.0), 2.2, 1.0), depth: 5.0 }

fn cut_from(face: Int, weights: [F64; 3] = [0.5, 0.0, 0.5]) -> Patch {
  stickers.cut(cup(), Anchor { face, weights }, deep)
}

test "a label on the front of a cup doesn't land inside its far wall" {
  patch = cut_from(0)
  expect faces_of(patch) == [0, 1, 2, 3, 12, 13, 14, 15]
  expect is_near(share_shown(patch), 0.909091)
}

test "a label inside a cup's far wall doesn't land on its front" {
  patch = cut_from(24)
  expect faces_of(patch) == [20, 21, 22, 23, 24, 25, 26, 27]
  expect is_near(share_shown(patch), 0.909091)
}

test "a start on a cup's outline begins on both of its sides" {
  expect faces_of(cut_from(2, [0.0, 0.5, 0.5]))
    == [0, 1, 2, 3, 12, 13, 14, 15, 20, 21, 22, 23, 24, 25, 26, 27]
}

test "a wrap round an axis that's beside a cup doesn't land inside it" {
  axis = Axis { point: vec3(0.0, 0.0, -100.0), direction: vec3(0.0, 1.0, 0.0) }
  label = Wrap { axis, width: :length(3.0), height: 1.0, depth: 5.0 }
  patch = stickers.wrap(cup(), Anchor { face: 0, weights: [0.5, 0.0, 0.5] }, label)
  expect faces_of(patch) == [0, 1, 2, 3, 12, 13, 14, 15]
}

test "a sticker crosses to a narrow face's welded back only if that looks at the projector too" {
  (x, faces) = each<(F64, List<Int>)>((-0.0004, [0, 1]), (0.0004, [0]))
  positions = [vec3(0.0, -1.0, 0.0), vec3(0.0, 1.0, 0.0), vec3(0.0004, 0.0, 0.0), vec3(x, 0.0, 0.0)]
  patch = cut_at_origin(Surface.welded(positions, [[0, 2, 1], [0, 1, 3]], within: 0.001))
  expect faces_of(patch) == faces and patch.triangles.all(triangle => triangle.opacity == 1.0)
}

// The tent's inner faces are 0 and 1. Its outer ones, 2 and 3, have vertices of their own.
test "beyond a sharp crease, a sticker only begins on the outside too if the sides are welded" {
  tent: List<Vec3> = [
    vec3(0.0, -1.0, 0.0),
    vec3(0.0, 1.0, 0.0),
    vec3(-0.3, 0.0, -1.0),
    vec3(0.3, 0.0, -1.0),
  ]
  faces: List<Face> = [[1, 0, 2], [0, 1, 3], [4, 5, 6], [5, 4, 7]]
  (surface, covered, share) = each<(Surface, List<Int>, F64)>(
    (Surface.new(tent + tent, faces), [0], 0.5),
    (Surface.welded(tent + tent, faces), [0, 3], 1.0),
  )

  start = surface.nearest(vec3(1.0, 0.0, 0.6))
  expect start.face == 0 and surface.position(start) == Vec3.zero()

  direction = vec3(-1.0, 0.0, -0.6)
  projector = Projector { ..from_above(Vec3.zero(), 0.5, 0.5), direction, depth: 1.0 }
  patch = stickers.cut(surface, start, projector)
  expect faces_of(patch) == covered and is_near(share_shown(patch), share)
}

// The patch, or none if the start is refused.
fn stickers_on(surface: Surface, start: Anchor, projector: Projector, label: Wrap) -> [Patch?; 2] {
  [
    stickers.cut(surface, start, projector) catch _ { none },
    stickers.wrap(surface, start, label) catch _ { none },
  ]
}

// This doesn't go by the model. The box holds the whole mesh, so it has all of the outline.
test "a sheet's other side makes no difference to a sticker that starts inside a face" (seed: u64) {
  var rng = random.new(seed)
  var front = copy [can(), shapes.torus(rng.between(3, 8)), shapes.floor(5)][rng.below(3)]
  roughness = rng.float()
  front.move_to(front.positions.map(position => position + random_point(edit rng) * roughness))
  both = two_sided(front)
  axis = Axis { point: random_point(edit rng) * 5, direction: random_point(edit rng) }
  projector = Projector {
    ..from_above(vec3(0.0, 0.0, 0.0), 30.0, 30.0),
    direction: random_point(edit rng),
    depth: 30.0,
  }

  for side in Side.all {
    start = Anchor { face: rng.below(front.faces.size), weights: [0.25, 0.25, 0.5] }
    label = Wrap { axis, width: :all_round, height: 30.0, depth: 30.0, side }
    expect stickers_on(both, start, projector, label) == stickers_on(front, start, projector, label)
  }
}
