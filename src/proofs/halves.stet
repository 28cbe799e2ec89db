// Why a corner stays in the picture's left or right half, if all the corners that it blends are.

part of clip

// Whether a place is in one half of the picture, or on the line between the two.
internal spec fn is_toward(place: Vec3, end: End) -> Bool {
  if end is :left { not place.x > 0.0 } else { not place.x < 0.0 }
}

// Whether a place is clearly past one end of the box.
internal spec fn is_beyond(place: Vec3, end: End) -> Bool {
  if end is :left { not place.x >= -1.0 - 1e-8 } else { not place.x <= 1.0 + 1e-8 }
}

spec fn blends_only_toward(corner: Corner, places: [Vec3; 3], end: End) -> Bool {
  [u, v, w] = corner.weights
  (u == 0.0 or is_toward(places[0], end))
    and (v == 0.0 or is_toward(places[1], end))
    and (w == 0.0 or is_toward(places[2], end))
}

spec fn blends_only_beyond(corner: Corner, places: [Vec3; 3], end: End) -> Bool {
  [u, v, w] = corner.weights
  (u == 0.0 or is_beyond(places[0], end))
    and (v == 0.0 or is_beyond(places[1], end))
    and (w == 0.0 or is_beyond(places[2], end))
}

// What's true of a corner after the first `n` walls.
spec fn keeps_to_half(corner: Corner, places: [Vec3; 3], n: Int, end: End) -> Bool {
  opaque
  (not blends_only_toward(corner, places, end) or is_toward(corner.place, end))
    and if blends_only_beyond(corner, places, end) {
      if end is :left { n < 1 and corner.place.x < -1.0 } else { n < 2 and corner.place.x > 1.0 }
    }
}

// Whether a corner blends something that isn't past an end, and is toward it if all that it blends
// is.
internal spec fn Corner.keeps_to(self, places: [Vec3; 3], end: End) -> Bool {
  not blends_only_beyond(self, places, end)
    and if blends_only_toward(self, places, end) { is_toward(@place, end) }
}

proof fn clipping_keeps_half(places: [Vec3; 3], n: Int, end: End) {
  require geometry.are_in_range(places), 0 <= n <= 6
  decreases n

  claim every corner in clipped(places, n) { keeps_to_half(corner, places, n, end) }

  if n == 0 {
    snaps_in_place(places[0], end)
    snaps_in_place(places[1], end)
    snaps_in_place(places[2], end)
  } else {
    clipping_keeps_half(places, n - 1, end)
    trimming_keeps_half(clipped(places, n - 1), places, n - 1, end)
  }
}

proof fn snaps_in_place(place: Vec3, end: End) {
  claim if is_toward(place, end) { is_toward(snap(place), end) }
  claim if is_beyond(place, end) { identical(snap(place).x, place.x) }
}

proof fn trimming_keeps_half(piece: [Corner], places: [Vec3; 3], n: WallIndex, end: End) {
  require every corner in piece { keeps_to_half(corner, places, n, end) }

  claim every corner in trimmed(piece, nth_wall(n)) {
    keeps_to_half(corner, places, n + 1, end)
  } by {
    prove every inside in piece {
      every outside in piece {
        if is_made_of(corner, inside, outside, nth_wall(n)) {
          keeps_to_half(corner, places, n + 1, end)
        }
      }
    } by {
      cut_keeps_half(inside, outside, places, n, end)
    }
  }

  origins(piece, nth_wall(n), piece.size)
}

proof fn cut_keeps_half(
  inside: Corner,
  outside: Corner,
  places: [Vec3; 3],
  n: WallIndex,
  end: End,
) {
  require keeps_to_half(inside, places, n, end), keeps_to_half(outside, places, n, end)

  spec wall = nth_wall(n)
  claim if wall.keeps(inside) { keeps_to_half(inside, places, n + 1, end) } by { cases n }
  claim if wall.parts(inside, outside) {
    keeps_to_half(wall.cut(inside, outside), places, n + 1, end)
  }

  is_past_wall(inside)
  is_past_wall(outside)
  if wall.parts(inside, outside) {
    corner = wall.cut(inside, outside)
    cuts_alike(wall, inside, outside, 0)
    cuts_alike(wall, inside, outside, 1)
    cuts_alike(wall, inside, outside, 2)
    cut_toward(inside, outside, n, end)
    prove if blends_only_beyond(corner, places, end) {
      blends_only_beyond(inside, places, end) and blends_only_beyond(outside, places, end)
    }

    prove not blends_only_beyond(corner, places, end) by { cases n }
  }
}

// A corner that's past one end is outside that end's wall, and inside the other's.
proof fn is_past_wall(corner: Corner) {
  spec (left, right) = (nth_wall(0).clearance(corner), nth_wall(1).clearance(corner))
  claim if corner.place.x < -1.0 { left < 0.0 and right > 0.0 }
  claim if corner.place.x > 1.0 { left > 0.0 and right < 0.0 }
}

proof fn cut_toward(inside: Corner, outside: Corner, n: WallIndex, end: End) {
  require nth_wall(n).parts(inside, outside)

  claim if is_toward(inside.place, end) and is_toward(outside.place, end) {
    is_toward(nth_wall(n).cut(inside, outside).place, end)
  } by {
    cases n
  }

  wall = nth_wall(n)
  (near, far) = (wall.clearance(inside), -wall.clearance(outside))
  (inner, outer) = (far / (near + far), near / (near + far))
  mixes_toward(inside.place.x, inner, outside.place.x, outer)
  prove not inner < 0.0 and not outer < 0.0
  snaps_in_place(inside.place * inner + outside.place * outer, end)
  prove identical(wall.cut(inside, outside), wall.crossing(inside, outside))
}

proof fn mixes_toward(x: F64, inner: F64, y: F64, outer: F64) {
  claim if not (inner < 0.0 or outer < 0.0 or x < 0.0 or y < 0.0) {
    not x * inner + y * outer < 0.0
  }

  claim if not (inner < 0.0 or outer < 0.0 or x > 0.0 or y > 0.0) {
    not x * inner + y * outer > 0.0
  }
}

// An edge that's all past one end has nothing in the box.
internal proof fn beyond_has_no_length(from: Vec3, to: Vec3, end: End) {
  require not from.x.is_nan(), not to.x.is_nan()

  claim if is_beyond(from, end) and is_beyond(to, end) { not has_length_in_box(from, to) }

  if is_beyond(from, end) and is_beyond(to, end) {
    snaps_in_place(from, end)
    snaps_in_place(to, end)
    is_past_wall(end_at(from))
    is_past_wall(flipped(end_at(to)))
    prove stretch_of(from, to, 6) is none
  }
}
