import stickers { Anchor, Face, Fade, Projector, Surface }
import vectors { vec2, vec3 }
import ./shapes { cut_at_center, cut_at_origin, faces_of, floor, from_above, two_leaves, sheet }

test "a box whose corners are on a cell's diagonal gives two triangles on four vertices" {
  patch = cut_at_center(floor(1), from_above(vec3(0.5, 0.5, 0.0), 0.3, 0.3))
  expect patch.triangles.map(triangle => triangle.face) == [0, 1]
  expect patch.vertices.size == 4
}

test "a box that lines up with the grid shaves off no slivers" {
  surface = sheet(10, (x, y) => vec3(x, y, 0.0) * 0.1)
  patch = cut_at_center(surface, from_above(vec3(0.45, 0.5, 0.0), 0.3, 0.4))
  expect patch.triangles.size == 3 * 4 * 2 and patch.vertices.size == 4 * 5
}

test "the picture is upright and not mirrored" {
  surface = floor(8)
  patch = cut_at_center(surface, from_above(vec3(4.0, 4.0, 0.0), 3.0, 1.0))
  positions = patch.follow(surface.positions)
  (uv, expected) = each(
    (vec2(0.0, 0.0), vec3(2.5, 4.5, 0.0)),
    (vec2(1.0, 0.0), vec3(5.5, 4.5, 0.0)),
    (vec2(0.0, 1.0), vec3(2.5, 3.5, 0.0)),
  )

  expect patch.vertices.find_where(vertex => vertex.uv == uv) is some(at)
    and (positions[at] - expected).length() < 1e-12
}

test "a steep face's triangles are faded" {
  slope = 72.5.to_radians().tan()
  surface = sheet(2, (x, y) => vec3(x, y, max(x - 1.0, 0.0) * slope))
  patch = cut_at_center(surface, from_above(vec3(0.9, 0.5, 0.0), 1.0, 0.8))
  expect Set.of(patch.triangles.map(triangle => triangle.face)) == Set.of([0, 1, 2, 3])
  for triangle in patch.triangles {
    expect (triangle.opacity - if triangle.face < 2 { 1.0 } else { 0.5 }).abs() < 1e-12
  }
}

test "a chamfer that's right at a hard cutoff is all left out, however the part is turned" {
  heading = F64(each(0..90)).to_radians()
  (along, across) =
    (vec3(heading.cos(), heading.sin(), 0.0), vec3(-heading.sin(), heading.cos(), 0.0))
  surface = sheet(2, (x, y) => along * x + across * y - vec3(0.0, 0.0, max(x - 1.0, 0.0)))
  fade = Fade { start_degrees: 45.0, end_degrees: 45.0 }
  patch = cut_at_center(surface, Projector { ..from_above(along * 0.5 + across, 9.0, 9.0), fade })
  expect patch.triangles.map(triangle => triangle.face).sorted() == [0, 1, 4, 5]
}

test "a thin bevel hardly fades the vertices that it shares with a broad face" {
  angle = 72.5.to_radians()
  bevel = vec3(angle.cos(), 0.0, -angle.sin()) * 0.01
  surface = sheet(2, (x, y) => vec3(min(x, 1.0), y, 0.0) + bevel * max(x - 1.0, 0.0))
  patch = cut_at_center(surface, from_above(vec3(0.5, 1.0, 0.0), 4.0, 4.0))
  expect patch.vertices.size == 9
  for at, position in patch.follow(surface.positions) {
    opacity = patch.vertex_opacities[at]
    if position.x == 0.0 { expect opacity == 1.0 }
    if position.x == 1.0 { expect 0.99 < opacity < 1.0 }
    if position.x > 1.0 { expect (opacity - 0.5).abs() < 1e-9 }
  }
}

test "a face too small to measure gets no triangle, and so no NaN for an opacity" {
  surface = sheet(1, (x, y) => vec3(x, y, 0.0) * 1e-100)
  expect cut_at_center(surface, from_above(vec3(0.0, 0.0, 0.0), 1.0, 1.0)) fails :nothing_covered
}

test "a patch follows the mesh when it folds" {
  surface = floor(4)
  patch = cut_at_center(surface, from_above(vec3(2.1, 1.7, 0.0), 2.5, 1.5))
  before = patch.follow(surface.positions)
  after = patch.follow(surface.positions.map(p => vec3(min(p.x, 2.0), p.y, max(p.x - 2.0, 0.0))))
  for at, p in before {
    expect (after[at] - vec3(min(p.x, 2.0), p.y, max(p.x - 2.0, 0.0))).length() < 1e-12
  }

  expect patch.follow(floor(each(3, 5)).positions) fails :wrong_vertex_count(25)
}

test "a closed pleat gets no triangles until it's opened and cut again" {
  var surface = sheet(3, (x, y) => vec3(if x < 2.0 { x } else { x - 1.0 }, y, 0.0))
  projector = from_above(vec3(0.5, 0.5, 0.0), 6.0, 0.5)
  expect faces_of(cut_at_center(surface, projector)) == [0, 1, 4, 5]

  surface.move_to(floor(3).positions)
  expect faces_of(cut_at_center(surface, projector)) == [0, 1, 2, 3, 4, 5]
}

test "a start that can't take the picture is refused" {
  surface = floor(1)
  start = surface.nearest(vec3(1.0, 0.5, 0.0))
  projector = from_above(vec3(1.0, 0.5, 0.0), 1.0, 1.0)
  from_below = Projector { ..projector, direction: vec3(0.0, 0.0, 1.0) }
  touching = Projector { ..projector, center: vec3(1.5, 0.5, 0.0) }
  elsewhere = Projector { ..projector, center: vec3(0.4, 0.5, 0.0) }

  expect stickers.cut(surface, Anchor { ..start, face: 2 }, projector) fails :bad_anchor
  expect stickers.cut(surface, start, from_below) fails :start_turned_away
  expect stickers.cut(surface, start, touching) fails :nothing_covered
  expect stickers.cut(surface, start, elsewhere) fails :start_outside_box
}

test "a start is only refused as turned away if each face that it's on is" {
  positions = [vec3(0.0, 0.0, 0.0), vec3(1.0, 0.0, 0.0), vec3(0.0, 1.0, 0.0)]
  (alone, with_line) =
    (Surface.new(positions, [[1, 0, 2]]), Surface.new(positions, [[1, 0, 2], [0, 1, 1]]))
  expect cut_at_origin(alone, [0.5, 0.5, 0.0]) fails :start_turned_away
  expect cut_at_origin(with_line, [0.5, 0.5, 0.0]) fails :nothing_covered
}

test "of several faults, a flat cut is refused for the first in a fixed order" {
  surface =
    Surface.new([vec3(-1.0, -1.0, 1.0), vec3(1.0, -1.0, 1.0), vec3(0.0, 1.0, 1.0)], [[0, 1, 2]])
  start = Anchor { face: 1, weights: [0.25, 0.25, 0.5] }
  var projector = Projector {
    center: vec3(1e51, 0.0, 0.0),
    direction: vec3(0.0, 0.0, 0.0),
    up: vec3(0.0, 0.0, 0.0),
    width: 0.0,
    height: 1.0,
    depth: 1.0,
    fade: Fade { start_degrees: 70.0, end_degrees: 60.0 },
  }

  expect stickers.cut(surface, start, projector) fails :bad_point
  projector.center = vec3(0.0, 0.0, 0.0)
  expect stickers.cut(surface, start, projector) fails :bad_size
  projector.width = 1.0
  expect stickers.cut(surface, start, projector) fails :bad_fade
  projector.fade = Fade {}
  expect stickers.cut(surface, start, projector) fails :bad_direction
  projector.direction = vec3(0.0, 0.0, -1.0)
  expect stickers.cut(surface, start, projector) fails :bad_up
  projector.up = vec3(0.0, 1.0, 0.0)
  expect stickers.cut(surface, start, projector) fails :bad_anchor
}

test "a start on the brink of a cliff works, even if it names the cliff's face" {
  surface = sheet(2, (x, y) => vec3(max(x, 1.0), y, min(x - 1.0, 0.0)))
  projector = from_above(vec3(1.0, each(0.5, 1.0), 0.0), 4.0, 4.0)
  expect surface.nearest(projector.center).face == 0
  patch = cut_at_center(surface, projector)
  expect patch.triangles.map(triangle => triangle.face).sorted() == [2, 3, 6, 7]
}

test "a start on the brink of a cliff works with weights that were rounded to F32" {
  surface = sheet(2, (x, y) => vec3(max(x, 1.0), y, min(x - 1.0, 0.0)))
  (v, w) = (F64(F32(0.1)), F64(F32(0.9)))
  start = Anchor { face: 0, weights: [1.0 - v - w, v, w] }
  patch = stickers.cut(surface, start, from_above(vec3(1.0, 0.9, 0.0), 4.0, 4.0))
  expect patch.triangles.map(triangle => triangle.face).sorted() == [2, 3, 6, 7]
}

test "a start on a vertex doesn't spread to a surface that only touches there" {
  surface = Surface.new(floor(2).positions, [[0, 1, 4], [4, 5, 8]])
  patch = cut_at_center(surface, from_above(vec3(1.0, 1.0, 0.0), 4.0, 4.0))
  expect patch.triangles.map(triangle => triangle.face) == [0]
}

test "collapsed faces don't connect two surfaces that only touch at the starting vertex" {
  surface = Surface.new(floor(2).positions, [[0, 1, 4], [1, 4, 4], [4, 4, 5], [4, 5, 8]])
  patch = cut_at_center(surface, from_above(vec3(1.0, 1.0, 0.0), 4.0, 4.0))
  expect patch.triangles.map(triangle => triangle.face) == [0]
}

test "a start near an edge that's outside the box doesn't spread across it" {
  surface = two_leaves(1e11)
  patch = cut_at_center(surface, from_above(vec3(50.0, 0.0, 0.0), 1.0, 1.0))
  expect patch.triangles.map(triangle => triangle.face) == [0, 0]
}

test "a start with rounded weights is in a small box that's far from the origin" {
  surface = sheet(1, (x, y) => vec3(x + 6e6, y, 0.0))
  start = Anchor { face: 0, weights: [0.25, 0.5000001, 0.25] }
  patch = stickers.cut(surface, start, from_above(vec3(6e6 + 0.75, 0.25, 0.0), 0.1, 0.1))
  expect patch.triangles.size == 2
}

test "a patch is cut from the surface's latest pose" {
  var surface = floor(4)
  surface.move_to(floor(4).positions.map(position => position * 2))
  patch = cut_at_center(surface, from_above(vec3(5.0, 4.5, 0.0), 3.0, 2.0))
  expect patch == cut_at_center(floor(4), from_above(vec3(2.5, 2.25, 0.0), 1.5, 1.0))
}

fn vast_slope(size: F64) -> Surface {
  sheet(1, (x, y) => vec3(1.1 * x + 0.13 * y - 0.3, 0.93 * y - 0.3, 0.17 * x) * size)
}

test "a small sticker keeps its shape on a vast face" {
  surface = vast_slope(1e11)
  center = surface.position(surface.nearest(vec3(0.0, 0.0, 0.0)))
  corners = cut_at_center(surface, from_above(center, 1.0, 1.0)).follow(surface.positions)
  expect corners.size == 4
  for corner in corners { expect ((corner - center).xy().abs() - 0.5).length() < 1e-4 }
}

test "a box that would be lost in rounding is refused" {
  surface = vast_slope(each(1e13, 1e17, 1e40))
  center = surface.position(surface.nearest(vec3(0.0, 0.0, 0.0)))
  expect cut_at_center(surface, from_above(center, 1.0, 1.0)) fails :box_too_small
}

test "a box is refused if it spreads to a face where it would be lost in rounding" {
  surface = sheet(2, (x, y) => vec3(if x == 2.0 { 1e20 } else { x }, y, 0.0))
  expect cut_at_center(surface, from_above(vec3(0.5, 0.5, 0.0), 0.5, 0.5)) succeeds
  expect cut_at_center(surface, from_above(vec3(0.5, 0.5, 0.0), 2.0, 0.5)) fails :box_too_small
}

test "a box is refused if it spreads to a face that's 1e100 times its size" {
  surface = sheet(2, (x, y) => vec3(if x == 2.0 { 1e50 } else { x * 1e-50 }, y * 1e-50, 0.0))
  projector = Projector { ..from_above(vec3(0.9e-50, 0.5e-50, 0.0), 1e-50, 1e-50), depth: 1e-50 }
  expect cut_at_center(surface, projector) fails :box_too_small
}

test "a face that only touches the box doesn't count against it, up to 1e50 half-sizes away" {
  far = each(1e30, 1e50)
  surface = sheet(2, (x, y) => vec3(if x == 2.0 { far } else { x * 1e-10 }, y * 1e-10, 0.0))
  projector = from_above(vec3(0.5e-10, 0.5e-10, 0.0), 1e-10, 1e-10)
  if far == 1e30 {
    expect cut_at_center(surface, projector).triangles.size == 2
  } else {
    expect cut_at_center(surface, projector) fails :box_too_small
  }
}

test "a box is refused if its center is so far off that the picture would be lost in rounding" {
  surface = sheet(8, (x, y) => vec3(x - 4.0, y - 4.0, 0.0))
  (direction, distance) = (vec3(1.0, 0.0, -1.0), each(1e15, 1e17))
  projector = Projector {
    ..from_above(direction * -distance, 3.0, 3.0),
    direction,
    depth: 4.0 * distance,
  }

  start = surface.nearest(vec3(0.0, 0.0, 0.0))
  expect stickers.cut(surface, start, projector) fails :box_too_small
}
