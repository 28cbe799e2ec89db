// Tries the rules in NOTES.md on generated scenes. Each is measured from where the patch's vertices
// end up, and not from what they say about themselves.

import random { Rng }
import stickers { Anchor, Face, Fade, Patch, Projector, Surface, Vec3, Weights }
import vectors { vec3 }
import ./checks
import ./model
import ./shapes {
  from_above, random_axes, random_point, random_start, rounded, sheet, sphere, torus, turn,
  two_leaves, wild_length,
}

pub data Scene { surface: Surface, start: Anchor, projector: Projector }

fn Scene.cut(self) -> Patch { stickers.cut(@surface, @start, @projector) }

fn expect_faded(scene: Scene, faces: [Face], patch: Patch) {
  for triangle in patch.triangles {
    corners = model.corners(faces[triangle.face], scene.surface.positions)
    expect model.opacity(scene.projector, corners) is some(opacity)
      and opacity > 0.0
      and (triangle.opacity - opacity).abs() < 1e-9
  }

  checks.expect_smooth_opacities(patch)
}

fn expect_aimed(scene: Scene, patch: Patch, points: [Vec3]) {
  for at, vertex in patch.vertices {
    place = model.in_box(scene.projector, points[at])
    expect (place.xy() - vertex.uv).length() < 1e-8 and (place.z - 0.5).abs() < 0.5 + 1e-8
    expect 0.0 <= vertex.uv.x <= 1.0 and 0.0 <= vertex.uv.y <= 1.0

    anchored = model.in_box(scene.projector, scene.surface.position(vertex.anchor))
    expect (anchored - place).length() < 1e-9
  }
}

fn expect_rules(scene: Scene) { expect_rules_as_given(scene, scene.surface.faces) }

// `faces` are the ones that the surface was welded from.
pub fn expect_rules_as_given(scene: Scene, faces: [Face]) {
  expected = model.coverage(scene.surface, faces, scene.start, scene.projector)
  if expected.all(fraction => fraction == 0.0) {
    expect scene.cut() fails :start_turned_away | :nothing_covered
    return
  }

  patch = scene.cut()
  points = checks.by_first_copies(scene.surface, faces, patch)
  checks.expect_within_faces(scene.surface, faces, patch)
  checks.expect_own_values(scene.surface, faces, patch)
  expect_faded(scene, faces, patch)
  checks.expect_no_cracks(scene.surface, points, patch.triangles)
  checks.expect_coverage(scene.surface, points, patch.triangles, expected)
  expect_aimed(scene, patch, points)
}

// Splits a scene's mesh, by having each corner of each face name any of three copies of its vertex.
// Then it's welded and cut, both before and after the copies drift apart.
fn expect_rules_when_welded(scene: Scene, edit rng: Rng) {
  whole = scene.surface.positions
  positions = whole + whole + whole
  var faces = copy scene.surface.faces
  for edit face in faces {
    for edit vertex in face { vertex += whole.size * rng.below(3) }
  }

  checks.expect_as_welded_by_hand(positions, faces, surface => Scene { ..scene, surface }.cut())

  var welded = Scene { ..scene, surface: Surface.welded(positions, faces) }
  welded.surface.move_to(shapes.torn_pose(welded.surface, edit rng))
  place = model.in_box(scene.projector, welded.surface.position(scene.start))
  if (place - 0.5).max_abs_component() > 0.5 {
    expect welded.cut() fails :start_outside_box
  } else {
    expect_rules_as_given(welded, faces)
  }
}

// The start has to be well inside the box, or else rounding could take it out.
fn expect_same_when_rounded(scene: Scene, edit rng: Rng) {
  start = Anchor { ..scene.start, weights: rounded(scene.start.weights, edit rng) }
  expected = scene.cut() catch problem {
    expect Scene { ..scene, start }.cut() fails other and other == problem
    return
  }

  expect Scene { ..scene, start }.cut() == expected
}

// The same scene, turned, moved and scaled, so that what lined up exactly is off by rounding.
fn Scene.tumbled(self, edit rng: Rng) -> Scene {
  (x, y) = random_axes(edit rng)
  (shift, scale) = (random_point(edit rng), 10.0.powi(rng.between(-40, 40)))
  positions = @surface.positions.map(position => (turn(position, x, y) + shift) * scale)
  projector = Projector {
    center: (turn(@projector.center, x, y) + shift) * scale,
    direction: turn(@projector.direction, x, y),
    up: turn(@projector.up, x, y),
    width: @projector.width * scale,
    height: @projector.height * scale,
    depth: @projector.depth * scale,
    fade: @projector.fade,
  }

  Scene { surface: Surface.new(positions, @surface.faces), start: @start, projector }
}

fn Scene.with_fade(self, start_degrees: F64, end_degrees: F64) -> Scene {
  Scene { ..self, projector: Projector { ..@projector, fade: Fade { start_degrees, end_degrees } } }
}

fn Scene.with_cutoff(self, degrees: F64) -> Scene { @with_fade(degrees, degrees) }

// With its walls on whole numbers, the box runs through vertices, along edges and flat on faces.
fn expect_rules_on_lattice(surface: Surface, edit rng: Rng) {
  start = random_start(surface, edit rng)
  sizes = List.filled_by(3, _ => F64(2 * rng.between(1, 3)))
  projector = Projector {
    ..from_above(surface.position(start).map(F64.round), sizes[0], sizes[1]),
    depth: sizes[2],
    fade: Fade { start_degrees: 30.0, end_degrees: if rng.chance(0.5) { 90.0 } else { 70.0 } },
  }

  scene = Scene { surface, start, projector }
  expect_rules(scene)
  expect_rules(scene.tumbled(edit rng))
  expect_rules_when_welded(scene, edit rng)

  // Many of a lattice's faces are at exactly 45 or 90 degrees, so end a fade right there too.
  for (from, to) in [(45.0, 45.0), (30.0, 45.0), (70.0, 70.0), (90.0, 90.0)] {
    faded = scene.with_fade(from, to)
    expect_rules(faded)
    expect_rules(faded.tumbled(edit rng))
  }
}

fn expect_rules_on_crumpled_sheet(seed: u64) {
  var rng = random.new(seed)
  roughness = rng.float()
  surface = sheet(6, (x, y) => vec3(x, y, 0.0) + random_point(edit rng) * roughness)
  start = random_start(surface, edit rng)
  projector = Projector {
    center: surface.position(start) + random_point(edit rng) * 0.05,
    direction: vec3(0.0, 0.0, -1.1) + random_point(edit rng),
    up: random_point(edit rng),
    width: 0.2 + 6.0 * rng.float(),
    height: 0.2 + 6.0 * rng.float(),
    depth: 0.2 + 3.0 * rng.float(),
  }

  scene = Scene { surface, start, projector }
  expect_rules(scene)
  expect_rules_when_welded(scene, edit rng)
  expect_rules(scene.with_cutoff(90.0 - 80.0 * rng.float()))
  expect_same_when_rounded(scene, edit rng)
}

test "the rules hold on a crumpled sheet" (seed: u64) { expect_rules_on_crumpled_sheet(seed) }

test "the rules hold where the box barely nicks a face" {
  expect_rules_on_crumpled_sheet(3926178071825324032)
}

test "the rules hold on terraces that line up with the box" (seed: u64) {
  var rng = random.new(seed)
  surface = sheet(5, (x, y) => vec3(x, y + x, F64(rng.below(3))))
  expect_rules_on_lattice(surface, edit rng)
}

fn expect_rules_on_tangle(seed: u64) {
  var rng = random.new(seed)
  positions = List.filled_by(7, _ => (random_point(edit rng) * vec3(3.0, 3.0, 1.0)).map(F64.round))
  faces = List.filled_by(24, _ => [rng.below(7), rng.below(7), rng.below(7)])
  expect_rules_on_lattice(Surface.new(positions, faces), edit rng)
}

test "the rules hold on a tangle of repeated, flipped and collapsed faces" (seed: u64) {
  expect_rules_on_tangle(seed)
}

test "the rules hold in a tangle whose starting face has collapsed to a vertex" {
  expect_rules_on_tangle(1099511627779)
}

// The box may hold the whole mesh, so that only the fade keeps the patch off its far side.
fn expect_rules_on_closed_mesh(surface: Surface, edit rng: Rng) {
  start = random_start(surface, edit rng)
  [a, b, c] = model.corners(surface.faces[start.face], surface.positions)
  end_degrees = 90.0 - 60.0 * rng.float()
  projector = Projector {
    center: surface.position(start) + random_point(edit rng) * 0.05,
    direction: (c - a).cross(b - a).normalize_or_zero() + random_point(edit rng),
    up: random_point(edit rng),
    width: 0.2 + 13.0 * rng.float().powi(2),
    height: 0.2 + 13.0 * rng.float().powi(2),
    depth: 0.2 + 13.0 * rng.float(),
    fade: Fade { start_degrees: end_degrees * rng.float(), end_degrees },
  }

  scene = Scene { surface, start, projector }
  expect_rules(scene)
  expect_rules(scene.with_cutoff(if rng.chance(0.5) { 90.0 } else { end_degrees }))
  expect_rules_when_welded(scene, edit rng)
  expect_same_when_rounded(scene, edit rng)
}

test "the rules hold on a sphere" (seed: u64) {
  var rng = random.new(seed)
  surface = sphere(rng.between(3, 8))
  expect_rules_on_closed_mesh(surface, edit rng)
}

test "the rules hold on a torus" (seed: u64) {
  var rng = random.new(seed)
  surface = torus(rng.between(3, 8))
  expect_rules_on_closed_mesh(surface, edit rng)
}

test "however near a start is to an edge, it only crosses one that's in the box" (seed: u64) {
  var rng = random.new(seed)
  size = 10.0.powi(rng.between(1, 11))

  // The leaves run along the spine the same way, so a path needs a face with no area to cross by.
  (leaves, has_filler) = (two_leaves(size), each(true, false))
  surface = if has_filler {
    Surface.new(leaves.positions, leaves.faces + [[0, 1, 1]])
  } else {
    leaves
  }

  tip = if rng.chance(0.5) { 0.0 } else { 0.3 * 10.0.powi(-rng.between(0, 12)) }
  start = Anchor { face: 0, weights: rounded([tip, 0.5, 0.5 - tip], edit rng) }
  center = surface.position(start)
  projector = Projector { ..from_above(center, 1.0, 1.0), depth: size }
  patch = stickers.cut(surface, start, projector) catch problem {
    expect problem is :nothing_covered and center.x < -0.49
    return
  }

  // Leaving out the wall itself, where rounding decides.
  if (center.x - 0.5).abs() > 0.01 {
    expect patch.triangles.any(triangle => triangle.face == 1)
      == (center.x < 0.5 and (has_filler or tip < 1e-5))
  }
}

// The center goes back from the origin by a power of two, so it's still exactly in line with it.
test "from however far back, a picture is where it's aimed, or is refused" (seed: u64) {
  var rng = random.new(seed)
  surface = sheet(6, (x, y) => vec3(x - 3.0, y - 3.0, 0.0) + random_point(edit rng) * 0.1)
  near = Projector {
    ..from_above(vec3(0.0, 0.0, 0.0), 2.0, 1.5),
    direction: vec3(0.0, 0.0, -2.0) + random_point(edit rng) * 0.5,
  }

  distance = 2.0.powi(rng.between(0, 70))
  far = Projector { ..near, center: near.direction * -distance, depth: 10.0 * distance }
  patch = stickers.cut(surface, surface.nearest(near.center), far) catch problem {
    expect problem is :box_too_small and distance > 1e11
    return
  }

  for at, point in patch.follow(surface.positions) {
    expect (model.in_box(near, point).xy() - patch.vertices[at].uv).length() < 1e-3
  }
}

fn wild_point(edit rng: Rng) -> Vec3 {
  random_point(edit rng) * vec3(wild_length(edit rng), wild_length(edit rng), wild_length(edit rng))
}

test "wildly mixed scales give a refusal, or a patch whose numbers are in range" (seed: u64) {
  var rng = random.new(seed)
  surface = sheet(2, (_, _) => random_point(edit rng) * wild_length(edit rng))
  start = if rng.chance(0.5) {
    surface.nearest(wild_point(edit rng))
  } else {
    random_start(surface, edit rng)
  }

  size = wild_length(edit rng)
  projector = Projector {
    ..from_above(surface.position(start), size, size),
    direction: wild_point(edit rng),
    depth: max(size, wild_length(edit rng)),
  }

  patch = stickers.cut(surface, start, projector) catch problem {
    expect problem is :bad_up | :box_too_small | :start_turned_away | :nothing_covered
    return
  }

  expect patch.vertices.all(vertex => (vertex.uv - 0.5).max_abs_component() <= 0.5)
  expect patch.vertex_opacities.all(opacity => 0.0 < opacity <= 1.0)
  for point in patch.follow(surface.positions) {
    expect (model.in_box(projector, point) - 0.5).max_abs_component() < 0.501
  }
}
