// Why each corner of a piece stays at the place that its weights give.

part of clip

// One coordinate of each of a face's corners.
type Column = [F64; 3]

spec fn column(places: [Vec3; 3], axis: Axis) -> Column {
  [places[0].component(axis), places[1].component(axis), places[2].component(axis)]
}

spec fn weighed(xs: Column, weights: Weights) -> F64 {
  xs[0] * weights[0] + xs[1] * weights[1] + xs[2] * weights[2]
}

// Each wall may add a little rounding.
spec fn drift_after(n: Int) -> F64 { (F64(n.clamp(0, 6)) + 1.0) * max_step_drift }

spec fn is_placed(corner: Corner, places: [Vec3; 3], n: Int) -> Bool {
  opaque
  if are_near_box(places) {
    is_placed_along(corner, places, 0, n)
      and is_placed_along(corner, places, 1, n)
      and is_placed_along(corner, places, 2, n)
  }
}

spec fn is_placed_along(corner: Corner, places: [Vec3; 3], axis: Axis, n: Int) -> Bool {
  is_close(corner.place.component(axis), column(places, axis), corner.weights, drift_after(n))
}

spec fn is_close(x: F64, xs: Column, weights: Weights, drift: F64) -> Bool {
  x.abs() <= 2e6 and (x - weighed(xs, weights)).abs() <= drift
}

spec fn is_column_near_box(xs: Column) -> Bool {
  xs[0].abs() <= 1e6 and xs[1].abs() <= 1e6 and xs[2].abs() <= 1e6
}

spec fn are_about_one(weights: Weights) -> Bool {
  [u, v, w] = weights
  0.0 <= u <= 1.1 and 0.0 <= v <= 1.1 and 0.0 <= w <= 1.1 and u + v + w <= 1.1
}

proof fn starts_placed(corner: Corner, places: [Vec3; 3], k: Int) {
  require 0 <= k < 3, identical(corner.place, snap(places[k]))
  require every i in 0..3 {
    identical(corner.weights[i], if i == k { 1.0 } else { 0.0 })
  }

  claim is_placed(corner, places, 0)

  if are_near_box(places) {
    starts_close(column(places, 0), corner.weights, k)
    starts_close(column(places, 1), corner.weights, k)
    starts_close(column(places, 2), corner.weights, k)
  }
}

proof fn starts_close(xs: Column, weights: Weights, k: Int) {
  require is_column_near_box(xs),
    0 <= k < 3,
    every i in 0..3 {
      identical(weights[i], if i == k { 1.0 } else { 0.0 })
    }

  claim is_close(snap_coordinate(xs[k]), xs, weights, drift_after(0)) by { cases k }

  snaps_little(xs[k])
  prove (weighed(xs, weights) - xs[k]).abs() <= 1.5e-9 by { cases k }
}

proof fn snaps_little(x: F64) {
  require x.abs() <= 5e6

  claim snap_coordinate(x).abs() <= 5e6 and (snap_coordinate(x) - x).abs() <= 4e-9
}

proof fn stays_placed(piece: [Corner], places: [Vec3; 3], n: WallIndex) {
  require piece.size == 0 or is_trimmed(piece, places, n),
    every corner in piece { is_placed(corner, places, n) }

  claim every corner in trimmed(piece, nth_wall(n)) { is_placed(corner, places, n + 1) } by {
    prove every inside in piece {
      every outside in piece {
        if is_made_of(corner, inside, outside, nth_wall(n)) { is_placed(corner, places, n + 1) }
      }
    } by {
      places_cut(inside, outside, places, n)
    }
  }

  origins(piece, nth_wall(n), piece.size)
}

proof fn places_cut(inside: Corner, outside: Corner, places: [Vec3; 3], n: WallIndex) {
  require is_bounded(inside, n), is_placed(inside, places, n)
  require is_bounded(outside, n), is_placed(outside, places, n)

  spec wall = nth_wall(n)
  claim is_placed(inside, places, n + 1)
  claim if wall.parts(inside, outside) { is_placed(wall.cut(inside, outside), places, n + 1) }

  prove drift_after(n) <= drift_after(n + 1)
  if are_near_box(places) and wall.parts(inside, outside) {
    // Both ends' weights are bounded, which bounds the rounding of their mix.
    about_one(inside, n)
    about_one(outside, n)
    places_cut_along(inside, outside, places, 0, n)
    places_cut_along(inside, outside, places, 1, n)
    places_cut_along(inside, outside, places, 2, n)
  }
}

proof fn about_one(corner: Corner, n: WallIndex) {
  require is_bounded(corner, n)

  claim are_about_one(corner.weights)
}

proof fn places_cut_along(
  inside: Corner,
  outside: Corner,
  places: [Vec3; 3],
  axis: Axis,
  n: WallIndex,
) {
  require are_near_box(places), nth_wall(n).parts(inside, outside)
  require are_about_one(inside.weights), is_placed(inside, places, n)
  require are_about_one(outside.weights), is_placed(outside, places, n)

  spec wall = nth_wall(n)
  claim is_placed_along(wall.cut(inside, outside), places, axis, n + 1)

  corner = wall.crossing(inside, outside)
  (near, far) = (wall.clearance(inside), -wall.clearance(outside))
  (inner, outer) = (far / (near + far), near / (near + far))
  prove is_placed_along(inside, places, wall.axis, n)
    and is_placed_along(outside, places, wall.axis, n)
  lands_on_wall(wall.at, inside.place.component(wall.axis), outside.place.component(wall.axis))

  (x, y, cut) =
    (inside.place.component(axis), outside.place.component(axis), corner.place.component(axis))
  prove is_placed_along(inside, places, axis, n) and is_placed_along(outside, places, axis, n)
  prove identical(
    cut,
    if axis == wall.axis { wall.at } else { snap_coordinate(x * inner + y * outer) },
  )
  snaps_little(x * inner + y * outer)
  prove (cut - (x * inner + y * outer)).abs() <= 4e-9
  prove 0.0 <= drift_after(n) <= 1e-6 and drift_after(n) + 1.2e-8 <= drift_after(n + 1) by {
    cases n
  }

  stays_close(
    column(places, axis),
    x,
    inside.weights,
    inner,
    y,
    outside.weights,
    outer,
    cut,
    drift_after(n),
  )
  prove identical(wall.cut(inside, outside), corner)
}

// The shares of a cut put it on its wall, so moving it there changes little.
proof fn lands_on_wall(at: F64, x: F64, y: F64) {
  require at == 1.0 or at == -1.0,
    x.abs() <= 2e6,
    y.abs() <= 2e6,
    1.0 - at * x > 0.0,
    1.0 - at * y < 0.0

  spec (near, far) = (1.0 - at * x, -(1.0 - at * y))
  spec (inner, outer) = (far / (near + far), near / (near + far))
  claim are_shares(inner, outer) and (at - (x * inner + y * outer)).abs() <= 4e-9

  clearance_is_coarse(at * x)
  clearance_is_coarse(at * y)
  shares_add_up(near, far)
  balances_at(at, x, inner, y, outer)
}

proof fn balances_at(at: F64, x: F64, inner: F64, y: F64, outer: F64) {
  require at == 1.0 or at == -1.0, are_shares(inner, outer), x.abs() <= 2e6, y.abs() <= 2e6
  require ((1.0 - at * x) * inner - -(1.0 - at * y) * outer).abs() <= 1.5e-9

  claim (at - (x * inner + y * outer)).abs() <= 4e-9
}

proof fn stays_close(
  xs: Column,
  x: F64,
  a: Weights,
  inner: F64,
  y: F64,
  b: Weights,
  outer: F64,
  cut: F64,
  drift: F64,
) {
  require is_column_near_box(xs), are_shares(inner, outer), 0.0 <= drift <= 1e-6
  require are_about_one(a), is_close(x, xs, a, drift), are_about_one(b), is_close(y, xs, b, drift)
  require cut.abs() <= 5e6, (cut - (x * inner + y * outer)).abs() <= 4e-9

  spec mixed = [
    mix(a[0], inner, b[0], outer),
    mix(a[1], inner, b[1], outer),
    mix(a[2], inner, b[2], outer),
  ]
  claim is_close(cut, xs, mixed, drift + 1.2e-8)

  mixed_weight(a[0], inner, b[0], outer)
  mixed_weight(a[1], inner, b[1], outer)
  mixed_weight(a[2], inner, b[2], outer)
  weighs_evenly(xs, a, inner, b, outer, mixed)

  // The places that both ends should be at are bounded too.
  weighs_little(xs, a)
  weighs_little(xs, b)
  drifts_add_up(cut, x, weighed(xs, a), inner, y, weighed(xs, b), outer, weighed(xs, mixed), drift)
}

proof fn weighs_little(xs: Column, weights: Weights) {
  require is_column_near_box(xs), are_about_one(weights)

  claim weighed(xs, weights).abs() <= 1.2e6
}

proof fn weighs_evenly(xs: Column, a: Weights, inner: F64, b: Weights, outer: F64, mixed: Weights) {
  require is_column_near_box(xs),
    are_shares(inner, outer),
    is_mix(mixed[0], a[0], inner, b[0], outer)
  require is_mix(mixed[1], a[1], inner, b[1], outer), is_mix(mixed[2], a[2], inner, b[2], outer)

  claim weighed(xs, mixed).abs() <= 1e7
  claim (weighed(xs, mixed) - (weighed(xs, a) * inner + weighed(xs, b) * outer)).abs() <= 4e-9
}

// The points x and y should be at p and q, and the cut between them should be at r.
proof fn drifts_add_up(
  cut: F64,
  x: F64,
  p: F64,
  inner: F64,
  y: F64,
  q: F64,
  outer: F64,
  r: F64,
  drift: F64,
) {
  require are_shares(inner, outer), 0.0 <= drift <= 1e-6, cut.abs() <= 5e6, r.abs() <= 1e7
  require x.abs() <= 2e6, p.abs() <= 1.2e6, (x - p).abs() <= drift
  require y.abs() <= 2e6, q.abs() <= 1.2e6, (y - q).abs() <= drift
  require (cut - (x * inner + y * outer)).abs() <= 4e-9, (r - (p * inner + q * outer)).abs() <= 4e-9

  claim cut.abs() <= 2e6 and (cut - r).abs() <= drift + 1.2e-8

  prove (x * inner + y * outer - (p * inner + q * outer)).abs() <= drift + 3e-9
  prove (p * inner + q * outer).abs() <= 1.3e6
}

proof fn ends_placed(corner: Corner, places: [Vec3; 3]) {
  claim if is_placed(corner, places, 6) { corner.is_true_to(places) }
}

spec fn is_end_in_box(end: Corner, places: [Vec3; 3], n: Int) -> Bool {
  is_on_edge(end, 2)
    and is_bounded(end, n)
    and is_inside(end.place, n)
    and is_placed(end, places, n)
}

// An edge that's clipped by itself stays in place, just as a piece does.
proof fn stretch_stays_placed(from: Vec3, to: Vec3, n: Int) {
  require are_near_box([from, to, to]), 0 <= n <= 6
  decreases n

  spec places = [from, to, to]
  claim if stretch_of(from, to, n) is some(ends) {
    is_end_in_box(ends.first, places, n) and is_end_in_box(ends.last, places, n)
  }

  if n == 0 {
    starts_placed(end_at(from), places, 0)
    starts_placed(flipped(end_at(to)), places, 1)
  } else {
    stretch_stays_placed(from, to, n - 1)
    if stretch_of(from, to, n - 1) is some(ends) {
      pulls_in(ends.first, ends.last, places, n - 1)
      pulls_in(ends.last, ends.first, places, n - 1)
    }
  }
}

proof fn pulls_in(end: Corner, other: Corner, places: [Vec3; 3], n: WallIndex) {
  require is_end_in_box(end, places, n), is_end_in_box(other, places, n)

  spec wall = nth_wall(n)
  claim if wall.keeps(end) or wall.keeps(other) {
    is_end_in_box(wall.pulled_in(end, other), places, n + 1)
  }

  kept_corner(end, n)
  kept_corner(other, n)
  places_cut(end, other, places, n)
  places_cut(other, end, places, n)
  if wall.parts(other, end) { cut_corner(other, end, n) }
}

proof fn ends_about_in_box(end: Corner, places: [Vec3; 3]) {
  require is_end_in_box(end, places, 6), are_near_box(places)

  claim is_within_face(end.weights)
    and is_about_in_box(geometry.point_on([0, 1, 2], end.weights, places))

  ends_placed(end, places)
  point = geometry.point_on([0, 1, 2], end.weights, places)

  // On each axis, the end is between the walls, and its point is close to it.
  stays_about_in_box(end.place.x, point.x)
  stays_about_in_box(end.place.y, point.y)
  stays_about_in_box(end.place.z, point.z)  // The depth is no different.
}

internal proof fn stays_about_in_box(x: F64, exact: F64) {
  require x.abs() <= 1.0, (x - exact).abs() <= max_corner_drift

  claim exact.abs() <= 1.0 + 1e-6
}
