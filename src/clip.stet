// Clips a face to the box, one wall at a time (the Sutherland-Hodgman algorithm).
//
// Two faces that share an edge must cut it at the same points, down to the last bit, since that's
// how their pieces come to share vertices. So whether a corner is kept depends on that corner
// alone, and where a segment is cut doesn't depend on which way it runs.

part proofs/clip, proofs/halves, proofs/placing

import vectors { Axis, vec3 }
import ./angles { End }
import ./geometry { Face, Vec3, Weights, is_within_face }
import ./margins { max_corner_drift, max_step_drift }

// A corner of a piece. `place` is in the box's coordinates, where the walls are at -1 and 1.
internal data Corner { weights: Weights, place: Vec3 }

data Wall { axis: Axis, at: F64 }

type WallIndex = Int where 0 <= it < 6

fn nth_wall(n: WallIndex) -> Wall {
  Wall { axis: n / 2, at: if n % 2 == 0 { -1.0 } else { 1.0 } }
}

// A corner this close to a wall is put on it, or else a wall that runs through a row of vertices
// would shave off slivers that are made of nothing but rounding.
const wall_thickness = 1e-9

// Returns the part of a face that's in the box. That's a convex polygon which winds
// as the face does, or nothing if the face misses the box or only touches it.
internal fn to_box(places: [Vec3; 3]) -> List<Corner> {
  proved require geometry.are_in_range(places)

  claim result.is_empty() == not is_partly_in_box(places)
  claim result.is_empty() or is_piece_of(result, places)
  claim every corner in result { corner.is_true_to(places) } by { ends_placed(corner, places) }
  claim every corner in result {
    corner.keeps_to(places, :left) and corner.keeps_to(places, :right)
  }

  var piece: List<Corner> = [
    Corner { weights: [1.0, 0.0, 0.0], place: snap(places[0]) },
    Corner { weights: [0.0, 1.0, 0.0], place: snap(places[1]) },
    Corner { weights: [0.0, 0.0, 1.0], place: snap(places[2]) },
  ]

  proof starts_whole(piece, places)
  prove every k, corner in piece { is_placed(corner, places, 0) } by {
    starts_placed(corner, places, k)
  }

  for n in 0..6 {
    invariant identical(piece, clipped(places, n))

    // It's within the walls so far, and meets each edge at the ends of that edge's stretch.
    invariant piece.is_empty() or is_trimmed(piece, places, n)

    proof stays_placed(piece, places, n)
    proof trims(piece, places, n)
    trim(edit piece, nth_wall(n))
  }

  proof ends_in_box(piece, places)
  proof clipping_keeps_half(places, 6, :left)
  proof clipping_keeps_half(places, 6, :right)
  piece
}

// Whether a polygon is within both a face and the box, and meets each of the face's edges just at
// the ends of that edge's stretch.
internal spec fn is_piece_of(piece: [Corner], places: [Vec3; 3]) -> Bool {
  piece.size >= 3
    and every corner in piece { corner.is_sound() }
    and every k in 0..3 { fits(piece, k, edge_stretch(places, k, 6)) }
}

internal spec fn Corner.is_sound(self) -> Bool {
  opaque
  is_within_face(@weights)
    and @place.x.abs() <= 1.0
    and @place.y.abs() <= 1.0
    and @place.z.abs() <= 1.0
}

// Whether a face is within a million half-sizes of the box. Rounding grows with that distance.
internal spec fn are_near_box(places: [Vec3; 3]) -> Bool {
  every p in places { p.x.abs() <= 1e6 and p.y.abs() <= 1e6 and p.z.abs() <= 1e6 }
}

// Whether a corner is where its weights put it, on a face that's near the box.
internal spec fn Corner.is_true_to(self, places: [Vec3; 3]) -> Bool {
  opaque
  error = @place - geometry.point_on([0, 1, 2], @weights, places)
  if are_near_box(places) {
    error.x.abs() <= max_corner_drift
      and error.y.abs() <= max_corner_drift
      and error.z.abs() <= max_corner_drift
  }
}

// Whether clipping leaves any of a face.
internal spec fn is_partly_in_box(places: [Vec3; 3]) -> Bool {
  opaque
  clipped(places, 6).size > 0
}

// Whether clipping leaves more than a point of an edge.
internal spec fn has_length_in_box(from: Vec3, to: Vec3) -> Bool {
  opaque
  has_length(stretch_of(from, to, 6))
}

// `has_length_in_box` shares its arithmetic with the code, so this says that an edge which passes
// it really has a point in the box.
pub proof fn edge_meets_box(from: Vec3, to: Vec3) {
  require are_near_box([from, to, to]), has_length_in_box(from, to)

  claim any weights: Weights {
    is_within_face(weights)
      and weights[2] == 0.0
      and is_about_in_box(geometry.point_on([0, 1, 2], weights, [from, to, to]))
  }

  stretch_stays_placed(from, to, 6)
  if stretch_of(from, to, 6) is some(ends) { ends_about_in_box(ends.first, [from, to, to]) }
}

spec fn is_about_in_box(place: Vec3) -> Bool {
  place.x.abs() <= 1.0 + 1e-6 and place.y.abs() <= 1.0 + 1e-6 and place.z.abs() <= 1.0 + 1e-6
}

internal fn is_in_box(place: Vec3) -> Bool { snap(place).max_abs_component() <= 1.0 }

// Whether a piece has more than a single point of the edge that's opposite its face's corner `k`.
internal fn runs_along(piece: [Corner], k: Int) -> Bool {
  require 0 <= k < 3

  claim result == runs_along_spec(piece, k)

  for at, corner in piece {
    invariant every done in 0..at { not is_along(piece[done], next_after(piece, done), k) }

    next = after(piece, at)
    if corner.weights[k] == 0.0 and next.weights[k] == 0.0 and corner.place != next.place {
      return true
    }
  }

  false
}

fn trim(edit piece: List<Corner>, wall: Wall) {
  claim identical(piece, trimmed(old piece, wall))

  if piece.all(corner => wall.clearance(corner) >= 0.0) { return }

  var kept = List<Corner>()
  for at, corner in piece {
    invariant identical(kept, kept_before(piece, wall, at))

    next = after(piece, at)
    (here, there) = (wall.clearance(corner), wall.clearance(next))
    if here >= 0.0 { kept.push(corner) }
    if here > 0.0 and there < 0.0 { kept.push(wall.crossing(corner, next)) }
    if here < 0.0 and there > 0.0 { kept.push(wall.crossing(next, corner)) }
  }

  // What only touches the wall has to go now, or the next wall could cut its two corners into
  // three.
  piece = if kept.size < 3 { [] } else { kept }
}

fn after(piece: [Corner], at: Int) -> Corner {
  require 0 <= at < piece.size

  piece[if at + 1 == piece.size { 0 } else { at + 1 }]
}

// How far inside the wall a corner is.
fn Wall.clearance(self, corner: Corner) -> F64 { 1.0 - @at * corner.place.component(@axis) }

fn Wall.crossing(self, inside: Corner, outside: Corner) -> Corner {
  // Each share has its own division, since subtracting one from 1 would lose a small share's
  // digits.
  (near, far) = (@clearance(inside), -@clearance(outside))
  (inner, outer) = (far / (near + far), near / (near + far))
  weights = [
    mix(inside.weights[0], inner, outside.weights[0], outer),
    mix(inside.weights[1], inner, outside.weights[1], outer),
    mix(inside.weights[2], inner, outside.weights[2], outer),
  ]

  Corner { weights, place: @project(snap(inside.place * inner + outside.place * outer)) }
}

// A weight of 0 says that a corner is on an edge of its face, so no other may underflow to 0.
const min_weight = 1e-300

fn mix(one: F64, one_share: F64, other: F64, other_share: F64) -> F64 {
  if one == 0.0 and other == 0.0 { return 0.0 }
  max(one * one_share + other * other_share, min_weight)
}

fn Wall.project(self, place: Vec3) -> Vec3 {
  match @axis {
    0 => vec3(@at, place.y, place.z)
    1 => vec3(place.x, @at, place.z)
    else => vec3(place.x, place.y, @at)
  }
}

fn snap(place: Vec3) -> Vec3 { place.map(snap_coordinate) }

fn snap_coordinate(x: F64) -> F64 {
  if (x - 1.0).abs() <= wall_thickness { return 1.0 }
  if (x + 1.0).abs() <= wall_thickness { return -1.0 }
  x
}
