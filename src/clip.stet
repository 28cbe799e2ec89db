// Clips a face to the box, one wall at a time (the Sutherland-Hodgman algorithm).
//
// Two faces that share an edge must cut it at the same points, down to the last bit, since that's
// how their pieces come to share vertices. So whether a corner is kept depends on that corner
// alone, and where a segment is cut doesn't depend on which way it runs.

import vectors { Axis, vec3 }
import ./geometry { Vec3, Weights, is_within_face }

// A corner of a piece. `place` is in the box's coordinates, where the walls are at -1 and 1.
internal data Corner { weights: Weights, place: Vec3 } where is_within_face(weights)

data Wall { axis: Axis, at: F64 }

// A corner this close to a wall is put on it, or else a wall that runs through a row of vertices
// would shave off slivers that are made of nothing but rounding.
const wall_thickness = 1e-9

// Returns the part of a face that's in the box. That's a convex polygon which winds
// as the face does, or nothing if the face misses the box or only touches it.
internal fn to_box(places: [Vec3; 3]) -> List<Corner> {
  claim result.is_empty() or result.size >= 3

  var piece: List<Corner> = [
    Corner { weights: [1.0, 0.0, 0.0], place: snap(places[0]) },
    Corner { weights: [0.0, 1.0, 0.0], place: snap(places[1]) },
    Corner { weights: [0.0, 0.0, 1.0], place: snap(places[2]) },
  ]

  for axis in 0..3 {
    trim(edit piece, Wall { axis, at: -1.0 })
    trim(edit piece, Wall { axis, at: 1.0 })
  }

  piece
}

internal fn is_in_box(place: Vec3) -> Bool { snap(place).max_abs_component() <= 1.0 }

// Whether a piece has more than a single point of the side that's opposite its face's corner `k`.
internal fn runs_along(piece: [Corner], k: Int) -> Bool {
  for at, corner in piece {
    next = after(piece, at)
    if corner.weights[k] == 0.0 and next.weights[k] == 0.0 and corner.place != next.place {
      return true
    }
  }

  false
}

fn trim(edit piece: List<Corner>, wall: Wall) {
  if piece.all(corner => wall.clearance(corner) >= 0.0) { return }

  var kept = List<Corner>()
  for at, corner in piece {
    next = after(piece, at)
    (here, there) = (wall.clearance(corner), wall.clearance(next))
    if here >= 0.0 { kept.push(corner) }
    if here > 0.0 and there < 0.0 { kept.push(wall.crossing(corner, next)) }
    if here < 0.0 and there > 0.0 { kept.push(wall.crossing(next, corner)) }
  }

  // What only touches the wall has to go now, or the next wall could cut its two corners into
  // three.
  piece = if kept.size < 3 { [] } else { kept }
}

fn after(piece: [Corner], at: Int) -> Corner {
  piece[if at + 1 == piece.size { 0 } else { at + 1 }]
}

// How far inside the wall a corner is.
fn Wall.clearance(self, corner: Corner) -> F64 { 1.0 - @at * corner.place.component(@axis) }

fn Wall.crossing(self, inside: Corner, outside: Corner) -> Corner {
  // Each share has its own division, since subtracting one from 1 would lose a small share's
  // digits.
  (near, far) = (@clearance(inside), -@clearance(outside))
  (inner, outer) = (far / (near + far), near / (near + far))
  weights = [
    inside.weights[0] * inner + outside.weights[0] * outer,
    inside.weights[1] * inner + outside.weights[1] * outer,
    inside.weights[2] * inner + outside.weights[2] * outer,
  ]

  Corner { weights, place: @project(snap(inside.place * inner + outside.place * outer)) }
}

fn Wall.project(self, place: Vec3) -> Vec3 {
  match @axis {
    0 => vec3(@at, place.y, place.z)
    1 => vec3(place.x, @at, place.z)
    else => vec3(place.x, place.y, @at)
  }
}

fn snap(place: Vec3) -> Vec3 { place.map(snap_coordinate) }

fn snap_coordinate(x: F64) -> F64 {
  if (x - 1.0).abs() <= wall_thickness { return 1.0 }
  if (x + 1.0).abs() <= wall_thickness { return -1.0 }
  x
}
