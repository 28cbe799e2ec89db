// Why clipping keeps a piece within its face and the box, and cuts an edge alike for every face.

part of clip

// The part of an edge that's left after some walls. Its corners' first two weights are on the
// edge's ends. If the edge only touches a wall, they're the same corner.
data Stretch { first: Corner, last: Corner }

// Clips an edge by itself, with no face, to the first `n` walls.
spec fn stretch_of(from: Vec3, to: Vec3, n: Int) -> Stretch? {
  decreases max(n, 0)

  if not 0 < n <= 6 {
    return Stretch { first: end_at(from), last: flipped(end_at(to)) }
  }

  shortened(stretch_of(from, to, n - 1), nth_wall(n - 1))
}

spec fn edge_stretch(places: [Vec3; 3], k: Int, n: Int) -> Stretch? {
  [a, b, c] = places
  if k == 0 {
    stretch_of(b, c, n)
  } else if k == 1 {
    stretch_of(c, a, n)
  } else {
    stretch_of(a, b, n)
  }
}

spec fn has_length(stretch: Stretch?) -> Bool {
  stretch is some(ends) and ends.first.place != ends.last.place
}

internal proof fn point_has_no_length(place: Vec3) {
  claim not has_length_in_box(place, place)

  stays_a_point(place, 6)
}

// The walls drop a point that has a NaN, which wouldn't equal itself.
proof fn stays_a_point(place: Vec3, n: Int) {
  require 0 <= n <= 6
  decreases n

  claim if stretch_of(place, place, n) is some(ends) {
    identical(ends.first.place, snap(place))
      and identical(ends.last.place, snap(place))
      and (n < 1 or not snap(place).x.is_nan())
      and (n < 3 or not snap(place).y.is_nan())
      and (n < 5 or not snap(place).z.is_nan())
  }

  if n > 0 { stays_a_point(place, n - 1) }
}

spec fn end_at(place: Vec3) -> Corner { Corner { weights: [1.0, 0.0, 0.0], place: snap(place) } }

spec fn shortened(stretch: Stretch?, wall: Wall) -> Stretch? {
  Stretch { first, last } = try stretch
  if not wall.keeps(first) and not wall.keeps(last) { return none }
  Stretch { first: wall.pulled_in(first, last), last: wall.pulled_in(last, first) }
}

spec fn Wall.keeps(self, corner: Corner) -> Bool { @clearance(corner) >= 0.0 }

spec fn Wall.pulled_in(self, end: Corner, other: Corner) -> Corner {
  if @keeps(end) { end } else if @clearance(other) > 0.0 { @cut(other, end) } else { other }
}

// This hides the arithmetic from the proofs that don't need it.
spec fn Wall.cut(self, inside: Corner, outside: Corner) -> Corner {
  opaque
  @crossing(inside, outside)
}

// A stretch's corner, as it would be on the same edge run the other way.
spec fn flipped(corner: Corner) -> Corner {
  [u, v, w] = corner.weights
  Corner { weights: [v, u, w], place: corner.place }
}

// A piece's corner, with its weights in the order of the stretch on edge `k`.
spec fn turned(corner: Corner, k: Int) -> Corner {
  [u, v, w] = corner.weights
  weights = if k == 0 { [v, w, u] } else if k == 1 { [w, u, v] } else { [u, v, w] }
  Corner { weights, place: corner.place }
}

spec fn is_on_edge(corner: Corner, k: Int) -> Bool { turned(corner, k).weights[2] == 0.0 }

spec fn is_along(corner: Corner, next: Corner, k: Int) -> Bool {
  is_on_edge(corner, k) and is_on_edge(next, k) and corner.place != next.place
}

spec fn is_end(corner: Corner, stretch: Stretch?) -> Bool {
  stretch is some(ends) and (identical(corner, ends.first) or identical(corner, ends.last))
}

// Whether a piece's corners on edge `k` are the ends of this stretch, and no others.
spec fn fits(piece: [Corner], k: Int, stretch: Stretch?) -> Bool {
  opaque
  every corner in piece {
    if is_on_edge(corner, k) { is_end(turned(corner, k), stretch) }
  }
    and if stretch is some(ends) {
      any at in 0..piece.size { starts_at(piece, at, k, ends) }
    }
}

spec fn starts_at(piece: [Corner], at: Int, k: Int, ends: Stretch) -> Bool {
  0 <= at < piece.size
    and ends.first.weights[2] == 0.0
    and ends.last.weights[2] == 0.0
    and identical(turned(piece[at], k), ends.first)
    and (identical(ends.first, ends.last) or identical(turned(next_after(piece, at), k), ends.last))
}

spec fn next_after(piece: [Corner], at: Int) -> Corner {
  require 0 <= at < piece.size

  piece[if at + 1 == piece.size { 0 } else { at + 1 }]
}

// What's left of a face after the first `n` walls.
spec fn clipped(places: [Vec3; 3], n: Int) -> [Corner] {
  decreases max(n, 0)

  if 0 < n <= 6 { return trimmed(clipped(places, n - 1), nth_wall(n - 1)) }
  [
    Corner { weights: [1.0, 0.0, 0.0], place: snap(places[0]) },
    Corner { weights: [0.0, 1.0, 0.0], place: snap(places[1]) },
    Corner { weights: [0.0, 0.0, 1.0], place: snap(places[2]) },
  ]
}

// What `trim` does.
spec fn trimmed(piece: [Corner], wall: Wall) -> [Corner] {
  if every corner in piece { wall.keeps(corner) } { return piece }
  kept = kept_before(piece, wall, piece.size)
  if kept.size < 3 { [] } else { kept }
}

spec fn kept_before(piece: [Corner], wall: Wall, at: Int) -> [Corner] {
  decreases max(at, 0)

  if not 0 < at <= piece.size { return [] }
  kept_before(piece, wall, at - 1) + kept_from(piece[at - 1], next_after(piece, at - 1), wall)
}

spec fn kept_from(corner: Corner, next: Corner, wall: Wall) -> [Corner] {
  if wall.parts(corner, next) { return [corner, wall.cut(corner, next)] }
  if wall.parts(next, corner) { return [wall.cut(next, corner)] }
  if wall.keeps(corner) { [corner] } else { [] }
}

spec fn Wall.parts(self, inside: Corner, outside: Corner) -> Bool {
  @clearance(inside) > 0.0 and @clearance(outside) < 0.0
}

// What's true of a piece after the first `n` walls.
spec fn is_trimmed(piece: [Corner], places: [Vec3; 3], n: Int) -> Bool {
  opaque
  piece.size >= 3
    and every corner in piece { is_bounded(corner, n) and is_inside(corner.place, n) }
    and every k in 0..3 { fits(piece, k, edge_stretch(places, k, n)) }
}

// Each wall may add a little rounding.
spec fn is_bounded(corner: Corner, n: Int) -> Bool {
  opaque
  0 <= n <= 6 and is_bounded_by(corner, F64(n), reach_after(n))
}

// A cut's coordinates are sums of two shares, so they can at most double at each wall.
spec fn reach_after(n: Int) -> F64 {
  match n {
    0 => 1e50
    1 => 3e50
    2 => 1e51
    3 => 3e51
    4 => 1e52
    5 => 3e52
    else => 1e53
  }
}

spec fn is_bounded_by(corner: Corner, slack: F64, reach: F64) -> Bool {
  ([u, v, w], p) = (corner.weights, corner.place)
  u >= 0.0
    and v >= 0.0
    and w >= 0.0
    and (u + v + w - 1.0).abs() <= slack * 1e-14
    and p.x.abs() <= reach
    and p.y.abs() <= reach
    and p.z.abs() <= reach
}

spec fn is_inside(place: Vec3, n: Int) -> Bool {
  opaque
  is_between(place.x, n) and is_between(place.y, n - 2) and is_between(place.z, n - 4)
}

spec fn is_between(x: F64, n: Int) -> Bool { (n < 1 or x >= -1.0) and (n < 2 or x <= 1.0) }

proof fn starts_whole(piece: [Corner], places: [Vec3; 3]) {
  require geometry.are_in_range(places), piece.size == 3
  require identical(piece[0], Corner { weights: [1.0, 0.0, 0.0], place: snap(places[0]) })
  require identical(piece[1], Corner { weights: [0.0, 1.0, 0.0], place: snap(places[1]) })
  require identical(piece[2], Corner { weights: [0.0, 0.0, 1.0], place: snap(places[2]) })

  claim is_trimmed(piece, places, 0)

  prove is_bounded(piece[0], 0) and is_bounded(piece[1], 0) and is_bounded(piece[2], 0)
  prove edge_stretch(places, 0, 0) is some(ends) and starts_at(piece, 1, 0, ends)
  prove edge_stretch(places, 1, 0) is some(ends) and starts_at(piece, 2, 1, ends)
  prove edge_stretch(places, 2, 0) is some(ends) and starts_at(piece, 0, 2, ends)
}

proof fn ends_in_box(piece: [Corner], places: [Vec3; 3]) {
  claim if is_trimmed(piece, places, 6) { is_piece_of(piece, places) }
}

proof fn trims(piece: [Corner], places: [Vec3; 3], n: WallIndex) {
  require piece.size == 0 or is_trimmed(piece, places, n)

  spec left = trimmed(piece, nth_wall(n))
  claim left.size == 0 or is_trimmed(left, places, n + 1)

  wall = nth_wall(n)
  if left.size > 0 {
    origins(piece, wall, piece.size)
    prove every corner in left { is_bounded(corner, n + 1) and is_inside(corner.place, n + 1) } by {
      any_corner(corner, piece, n)
    }

    prove every k in 0..3 { fits(left, k, edge_stretch(places, k, n + 1)) } by {
      still_fits(piece, wall, k, edge_stretch(places, k, n))
    }
  }
}

// Whether a corner is one that a wall keeps, or is where it cuts between two.
spec fn comes_from(corner: Corner, piece: [Corner], wall: Wall) -> Bool {
  opaque
  any inside in piece {
    any outside in piece { is_made_of(corner, inside, outside, wall) }
  }
}

spec fn is_made_of(corner: Corner, inside: Corner, outside: Corner, wall: Wall) -> Bool {
  (wall.keeps(inside) and identical(corner, inside))
    or (wall.parts(inside, outside) and identical(corner, wall.cut(inside, outside)))
}

proof fn origins(piece: [Corner], wall: Wall, at: Int) {
  decreases max(at, 0)
  claim every corner in kept_before(piece, wall, at) { comes_from(corner, piece, wall) }

  if 0 < at <= piece.size {
    origins(piece, wall, at - 1)
    (one, other) = (piece[at - 1], next_after(piece, at - 1))
    prove every corner in kept_from(one, other, wall) { comes_from(corner, piece, wall) }
  }
}

proof fn any_corner(corner: Corner, piece: [Corner], n: WallIndex) {
  require every each in piece { is_bounded(each, n) and is_inside(each.place, n) }
  require comes_from(corner, piece, nth_wall(n))

  claim is_bounded(corner, n + 1) and is_inside(corner.place, n + 1)

  prove every inside in piece {
    every outside in piece {
      if is_made_of(corner, inside, outside, nth_wall(n)) {
        is_bounded(corner, n + 1) and is_inside(corner.place, n + 1)
      }
    }
  } by {
    kept_corner(inside, n)
    if nth_wall(n).parts(inside, outside) { cut_corner(inside, outside, n) }
  }
}

proof fn kept_corner(corner: Corner, n: WallIndex) {
  require is_bounded(corner, n), is_inside(corner.place, n)

  claim is_bounded(corner, n + 1) by { cases n }
  claim nth_wall(n).clearance(corner).abs() <= 1e54 by { cases n }
  claim if nth_wall(n).keeps(corner) { is_inside(corner.place, n + 1) } by { cases n }
}

proof fn cut_corner(inside: Corner, outside: Corner, n: WallIndex) {
  require is_bounded(inside, n), is_inside(inside.place, n)
  require is_bounded(outside, n), is_inside(outside.place, n)
  require nth_wall(n).parts(inside, outside)

  spec corner = nth_wall(n).cut(inside, outside)
  claim is_bounded(corner, n + 1)
  claim is_inside(corner.place, n + 1)

  kept_corner(inside, n)
  kept_corner(outside, n)
  wall = nth_wall(n)
  clearance_is_coarse(wall.at * inside.place.component(wall.axis))
  clearance_is_coarse(wall.at * outside.place.component(wall.axis))
  (near, far) = (wall.clearance(inside), -wall.clearance(outside))
  shares_add_up(near, far)
  (inner, outer) = (far / (near + far), near / (near + far))
  prove is_bounded_by(inside, F64(n), reach_after(n))
    and is_bounded_by(outside, F64(n), reach_after(n))
  prove 0.0 <= F64(n) <= 5.0 and identical(F64(n + 1), F64(n) + 1.0) by { cases n }
  mixed_weights(inside.weights, inner, outside.weights, outer, F64(n))
  mixed_coordinate(inside.place.x, inner, outside.place.x, outer, n)
  mixed_coordinate(inside.place.y, inner, outside.place.y, outer, n)
  mixed_coordinate(inside.place.z, inner, outside.place.z, outer, n)
  prove identical(corner, wall.crossing(inside, outside))
  prove is_bounded_by(corner, F64(n) + 1.0, reach_after(n + 1))
}

proof fn clearance_is_coarse(x: F64) {
  claim if 1.0 - x > 0.0 { 1.0 - x > 1e-17 }
  claim if 1.0 - x < 0.0 { -(1.0 - x) > 1e-17 } by { prove x > 1.0 }
}

spec fn are_shares(inner: F64, outer: F64) -> Bool {
  0.0 <= inner <= 1.0 and 0.0 <= outer <= 1.0 and (inner + outer - 1.0).abs() <= 1e-15
}

proof fn shares_add_up(near: F64, far: F64) {
  require 1e-17 < near <= 1e54, 1e-17 < far <= 1e54

  claim are_shares(far / (near + far), near / (near + far))
}

proof fn mixed_weights(a: Weights, inner: F64, b: Weights, outer: F64, slack: F64) {
  require are_shares(inner, outer), 0.0 <= slack <= 5.0
  require a[0] >= 0.0, a[1] >= 0.0, a[2] >= 0.0, (a[0] + a[1] + a[2] - 1.0).abs() <= slack * 1e-14
  require b[0] >= 0.0, b[1] >= 0.0, b[2] >= 0.0, (b[0] + b[1] + b[2] - 1.0).abs() <= slack * 1e-14

  spec u = mix(a[0], inner, b[0], outer)
  spec v = mix(a[1], inner, b[1], outer)
  spec w = mix(a[2], inner, b[2], outer)
  claim u >= 0.0 and v >= 0.0 and w >= 0.0 and (u + v + w - 1.0).abs() <= (slack + 1.0) * 1e-14

  prove a[0] <= 1.1 and a[1] <= 1.1 and a[2] <= 1.1 and b[0] <= 1.1 and b[1] <= 1.1 and b[2] <= 1.1
  mixed_weight(a[0], inner, b[0], outer)
  mixed_weight(a[1], inner, b[1], outer)
  mixed_weight(a[2], inner, b[2], outer)
  mixed_total(a, inner, b, outer, [u, v, w])
  mixed_error(a[0] + a[1] + a[2], inner, b[0] + b[1] + b[2], outer, slack)
  expected = (a[0] + a[1] + a[2]) * inner + (b[0] + b[1] + b[2]) * outer
  errors_add_up(u + v + w, expected, slack)
}

proof fn errors_add_up(total: F64, expected: F64, slack: F64) {
  require 0.0 <= slack <= 5.0, 0.0 <= total <= 9.0, 0.0 <= expected <= 9.0
  require (total - expected).abs() <= 7e-15, (expected - 1.0).abs() <= slack * 1e-14 + 2.5e-15

  claim (total - 1.0).abs() <= (slack + 1.0) * 1e-14
}

proof fn mixed_weight(a: F64, inner: F64, b: F64, outer: F64) {
  require are_shares(inner, outer), 0.0 <= a <= 1.1, 0.0 <= b <= 1.1

  claim is_mix(mix(a, inner, b, outer), a, inner, b, outer)
}

spec fn is_mix(mixed: F64, a: F64, inner: F64, b: F64, outer: F64) -> Bool {
  0.0 <= a <= 1.1
    and 0.0 <= b <= 1.1
    and 0.0 <= mixed <= 2.3
    and (mixed - (a * inner + b * outer)).abs() <= 1e-20
}

proof fn mixed_total(a: Weights, inner: F64, b: Weights, outer: F64, mixed: Weights) {
  require are_shares(inner, outer), is_mix(mixed[0], a[0], inner, b[0], outer)
  require is_mix(mixed[1], a[1], inner, b[1], outer), is_mix(mixed[2], a[2], inner, b[2], outer)

  spec expected = (a[0] + a[1] + a[2]) * inner + (b[0] + b[1] + b[2]) * outer
  claim (mixed[0] + mixed[1] + mixed[2] - expected).abs() <= 7e-15
}

proof fn mixed_error(a: F64, inner: F64, b: F64, outer: F64, slack: F64) {
  require are_shares(inner, outer), 0.0 <= slack <= 5.0, 0.0 <= a <= 4.0, 0.0 <= b <= 4.0
  require (a - 1.0).abs() <= slack * 1e-14, (b - 1.0).abs() <= slack * 1e-14

  claim (a * inner + b * outer - 1.0).abs() <= slack * 1e-14 + 2.5e-15
}

proof fn mixed_coordinate(a: F64, inner: F64, b: F64, outer: F64, n: WallIndex) {
  require are_shares(inner, outer)
  require a.abs() <= reach_after(n), b.abs() <= reach_after(n)

  spec (x, reach) = (snap_coordinate(a * inner + b * outer), reach_after(n + 1))
  claim x.abs() <= reach and 1.0 <= reach
  claim if a <= 1.0 and b <= 1.0 { x <= 1.0 }
  claim if a >= -1.0 and b >= -1.0 { x >= -1.0 }
}

proof fn still_fits(piece: [Corner], wall: Wall, k: Int, stretch: Stretch?) {
  require fits(piece, k, stretch), trimmed(piece, wall).size > 0
  require every corner in piece { not wall.clearance(corner).is_nan() }

  claim fits(trimmed(piece, wall), k, shortened(stretch, wall))

  if any corner in piece { not wall.keeps(corner) } {
    kept = kept_before(piece, wall, piece.size)
    origins(piece, wall, piece.size)
    prove every corner in kept {
      if is_on_edge(corner, k) { is_end(turned(corner, k), shortened(stretch, wall)) }
    } by {
      is_new_end(corner, piece, wall, k, stretch)
    }

    if stretch is some(ends) and shortened(stretch, wall) is some(left) {
      prove every at in 0..piece.size {
        if starts_at(piece, at, k, ends) {
          any to in 0..kept.size { starts_at(kept, to, k, left) }
        }
      } by {
        keeps_ends(piece, wall, k, at, ends, left)
      }
    }
  }
}

proof fn is_new_end(corner: Corner, piece: [Corner], wall: Wall, k: Int, stretch: Stretch?) {
  require fits(piece, k, stretch), comes_from(corner, piece, wall), is_on_edge(corner, k)

  claim is_end(turned(corner, k), shortened(stretch, wall))

  prove every inside in piece {
    every outside in piece {
      if is_made_of(corner, inside, outside, wall) {
        is_end(turned(corner, k), shortened(stretch, wall))
      }
    }
  } by {
    made_of_ends(corner, inside, outside, wall, k, stretch)
  }
}

proof fn made_of_ends(
  corner: Corner,
  inside: Corner,
  outside: Corner,
  wall: Wall,
  k: Int,
  stretch: Stretch?,
) {
  require is_made_of(corner, inside, outside, wall), is_on_edge(corner, k)
  require if is_on_edge(inside, k) { is_end(turned(inside, k), stretch) }
  require if is_on_edge(outside, k) { is_end(turned(outside, k), stretch) }

  claim is_end(turned(corner, k), shortened(stretch, wall))

  cuts_alike(wall, inside, outside, k)
}

// A cut doesn't depend on the order of the weights, and is on an edge only if both its ends are.
proof fn cuts_alike(wall: Wall, inside: Corner, outside: Corner, k: Int) {
  spec corner = wall.cut(inside, outside)
  claim identical(turned(corner, k), wall.cut(turned(inside, k), turned(outside, k)))
  claim identical(flipped(corner), wall.cut(flipped(inside), flipped(outside)))
  claim is_on_edge(corner, k) == (is_on_edge(inside, k) and is_on_edge(outside, k))
}

proof fn keeps_ends(piece: [Corner], wall: Wall, k: Int, at: Int, ends: Stretch, left: Stretch) {
  require starts_at(piece, at, k, ends), identical(shortened(ends, wall), some(left))
  require not wall.clearance(piece[at]).is_nan(), not wall.clearance(next_after(piece, at)).is_nan()

  spec kept = kept_before(piece, wall, piece.size)
  spec to = kept_before(piece, wall, at).size
  claim starts_at(kept, if to == kept.size { 0 } else { to }, k, left)

  kept_in_order(piece, wall, at)
  cuts_alike(wall, piece[at], next_after(piece, at), k)
  cuts_alike(wall, next_after(piece, at), piece[at], k)
}

// What's kept from one edge of a piece is all together, and the next corner follows it, if that's
// kept.
proof fn kept_in_order(piece: [Corner], wall: Wall, at: Int) {
  require 0 <= at < piece.size

  spec (kept, next) = (kept_before(piece, wall, piece.size), next_after(piece, at))
  spec (to, added) = (kept_before(piece, wall, at).size, kept_from(piece[at], next, wall))
  spec end = to + added.size
  claim end <= kept.size
  claim if added.size > 0 { identical(kept[to], added[0]) }
  claim if added.size > 1 { identical(kept[to + 1], added[1]) }
  claim if wall.keeps(next) {
    kept.size > 0 and identical(kept[if end == kept.size { 0 } else { end }], next)
  }

  stays_kept(piece, wall, at, piece.size)
  prove kept_before(piece, wall, at + 1).size == end
  stays_kept(piece, wall, if at + 1 == piece.size { 0 } else { at + 1 }, piece.size)
}

proof fn stays_kept(piece: [Corner], wall: Wall, at: Int, later: Int) {
  require 0 <= at < later <= piece.size
  decreases later

  spec kept = kept_before(piece, wall, later)
  spec (to, added) =
    (kept_before(piece, wall, at).size, kept_from(piece[at], next_after(piece, at), wall))
  claim to + added.size <= kept.size
  claim if added.size > 0 { identical(kept[to], added[0]) }
  claim if added.size > 1 { identical(kept[to + 1], added[1]) }

  if later > at + 1 { stays_kept(piece, wall, at, later - 1) }
}

spec fn reversed(stretch: Stretch?) -> Stretch? {
  Stretch { first, last } = try stretch
  Stretch { first: flipped(last), last: flipped(first) }
}

// An edge is cut at the same points whichever way it runs.
proof fn runs_either_way(from: Vec3, to: Vec3, n: Int) {
  require 0 <= n <= 6
  decreases n

  claim identical(stretch_of(to, from, n), reversed(stretch_of(from, to, n)))

  if n > 0 {
    runs_either_way(from, to, n - 1)
    if stretch_of(from, to, n - 1) is some(ends) {
      cuts_alike(nth_wall(n - 1), ends.first, ends.last, 2)
      cuts_alike(nth_wall(n - 1), ends.last, ends.first, 2)
    }
  }
}

spec fn is_kept(corner: Corner, n: Int) -> Bool {
  decreases max(n, 0)

  not 0 < n <= 6 or (is_kept(corner, n - 1) and nth_wall(n - 1).keeps(corner))
}

// Whether a stretch reaches its edge's first vertex depends on that vertex alone.
proof fn reaches_vertex(from: Vec3, to: Vec3, n: Int) {
  require 0 <= n <= 6
  decreases n

  spec stretch = stretch_of(from, to, n)
  claim if is_kept(end_at(from), n) {
    stretch is some(ends)
      and identical(ends.first, end_at(from))
      and if is_on_edge(ends.last, 1) { identical(ends.last, ends.first) }
  } else {
    if stretch is some(ends) {
      not is_on_edge(ends.first, 1) and not is_on_edge(ends.last, 1)
    }
  }

  if n > 0 {
    reaches_vertex(from, to, n - 1)
    if stretch_of(from, to, n - 1) is some(ends) {
      cuts_alike(nth_wall(n - 1), ends.first, ends.last, 1)
      cuts_alike(nth_wall(n - 1), ends.last, ends.first, 1)
    }
  }
}

// If a piece has a corner on an edge or a vertex, so has the piece of each other face that meets
// there, with exactly the same weights.
internal proof fn shares_corner(
  mine: Face,
  my_places: [Vec3; 3],
  my_piece: [Corner],
  theirs: Face,
  their_places: [Vec3; 3],
  their_piece: [Corner],
  at: Int,
) {
  require is_piece_of(my_piece, my_places), is_piece_of(their_piece, their_places)
  require geometry.are_distinct_spec(mine), geometry.are_distinct_spec(theirs)
  require are_placed_alike(mine, my_places, theirs, their_places)
  require 0 <= at < my_piece.size, geometry.is_common(my_piece[at].weights, mine, theirs)

  spec carried = geometry.carried_over(my_piece[at].weights, mine, theirs)
  claim has_weights(their_piece, carried)

  corner = my_piece[at]
  [u, v, w] = corner.weights
  prove corner.is_sound()
  prove u >= 0.0 and v >= 0.0 and w >= 0.0 and (u != 0.0 or v != 0.0 or w != 0.0)
  k = if u == 0.0 and v != 0.0 { 0 } else if v == 0.0 and w != 0.0 { 1 } else { 2 }
  prove fits(my_piece, k, edge_stretch(my_places, k, 6))
  prove is_end(turned(corner, k), edge_stretch(my_places, k, 6))
  is_their_end(mine, my_places, theirs, their_places, corner, k, 6)
  moved = Corner { weights: carried, place: corner.place }
  has_end(their_piece, 0, edge_stretch(their_places, 0, 6), moved)
  has_end(their_piece, 1, edge_stretch(their_places, 1, 6), moved)
  has_end(their_piece, 2, edge_stretch(their_places, 2, 6), moved)
}

internal spec fn are_placed_alike(
  mine: Face,
  my_places: [Vec3; 3],
  theirs: Face,
  their_places: [Vec3; 3],
) -> Bool {
  every i in 0..3 {
    every j in 0..3 {
      if mine[i] == theirs[j] { identical(my_places[i], their_places[j]) }
    }
  }
}

internal spec fn has_weights(piece: [Corner], weights: Weights) -> Bool {
  opaque
  any corner in piece { corner.weights == weights }
}

spec fn weighs_as_end(corner: Corner, stretch: Stretch?) -> Bool {
  stretch is some(ends)
    and (corner.weights == ends.first.weights or corner.weights == ends.last.weights)
}

proof fn is_their_end(
  mine: Face,
  my_places: [Vec3; 3],
  theirs: Face,
  their_places: [Vec3; 3],
  corner: Corner,
  k: Int,
  n: Int,
) {
  require geometry.are_distinct_spec(mine),
    geometry.are_distinct_spec(theirs),
    0 <= k < 3,
    0 <= n <= 6
  require are_placed_alike(mine, my_places, theirs, their_places)
  require geometry.is_common(corner.weights, mine, theirs),
    every i in 0..3 { corner.weights[i] >= 0.0 }
  require is_on_edge(corner, k), turned(corner, k).weights[0] != 0.0
  require is_end(turned(corner, k), edge_stretch(my_places, k, n))

  spec moved = Corner {
    weights: geometry.carried_over(corner.weights, mine, theirs),
    place: corner.place,
  }

  claim weighs_as_end(turned(moved, 0), edge_stretch(their_places, 0, n))
    or weighs_as_end(turned(moved, 1), edge_stretch(their_places, 1, n))
    or weighs_as_end(turned(moved, 2), edge_stretch(their_places, 2, n))

  [a, b, c] = my_places
  if k == 0 {
    is_any_end(b, c, their_places, turned(corner, 0), n)
  } else if k == 1 {
    is_any_end(c, a, their_places, turned(corner, 1), n)
  } else {
    is_any_end(a, b, their_places, turned(corner, 2), n)
  }
}

proof fn is_any_end(from: Vec3, to: Vec3, others: [Vec3; 3], end: Corner, n: Int) {
  require 0 <= n <= 6, is_end(end, stretch_of(from, to, n))

  claim is_end(flipped(end), stretch_of(to, from, n))
  claim if is_on_edge(end, 1) {
    is_end(end, stretch_of(from, others[0], n))
      and is_end(end, stretch_of(from, others[1], n))
      and is_end(end, stretch_of(from, others[2], n))
  }

  runs_either_way(from, to, n)
  reaches_vertex(from, to, n)
  reaches_vertex(from, others[0], n)
  reaches_vertex(from, others[1], n)
  reaches_vertex(from, others[2], n)
}

proof fn has_end(piece: [Corner], k: Int, stretch: Stretch?, corner: Corner) {
  require fits(piece, k, stretch)

  claim if weighs_as_end(turned(corner, k), stretch) { has_weights(piece, corner.weights) }
}

// A piece runs along an edge of its face exactly when that edge, run either way, has length in the
// box.
internal proof fn runs_along_edge(piece: [Corner], places: [Vec3; 3], k: Int) {
  require is_piece_of(piece, places), 0 <= k < 3

  spec (from, to) = (places[(k + 1) % 3], places[(k + 2) % 3])
  claim runs_along_spec(piece, k) == has_length_in_box(from, to)
  claim has_length_in_box(to, from) == has_length_in_box(from, to)

  runs_either_way(from, to, 6)
  stretch = edge_stretch(places, k, 6)
  prove identical(stretch, stretch_of(from, to, 6)) and fits(piece, k, stretch)
  prove every corner in piece { corner.place == corner.place }
  prove every at in 0..piece.size {
    if is_along(piece[at], next_after(piece, at), k) { has_length(stretch) }
  }

  if stretch is some(ends) and has_length(stretch) {
    prove every at in 0..piece.size {
      if starts_at(piece, at, k, ends) { runs_along_spec(piece, k) }
    }
  }
}

internal spec fn runs_along_spec(piece: [Corner], k: Int) -> Bool {
  opaque
  any at in 0..piece.size { is_along(piece[at], next_after(piece, at), k) }
}
