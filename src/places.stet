// Where the vertices of each part are in the box. Only claims use this.
//
// A part at the back takes the vertices that are nearer to the other end on round by a whole turn,
// which puts them outside the box. So whatever two parts have in common inside it, they place
// alike.

import ./angles { End }
import ./clip { Corner }
import ./frame { Frame, unrolls }
import ./geometry { Face, Vec3, Weights }
import ./margins { min_rounded_turn }
import ./parts { Part, part_of }
import ./surface { Surface }

internal spec fn angle_of(surface: Surface, frame: Frame, vertex: Int) -> F64 {
  opaque
  position = surface.positions.get(vertex) else return 0.0
  frame.angle(position)
}

// The end that a vertex is nearer to.
internal spec fn end_of(surface: Surface, frame: Frame, vertex: Int) -> End {
  angles.end_at(angle_of(surface, frame, vertex))
}

internal spec fn passes_back(surface: Surface, frame: Frame, from: Int, to: Int) -> Bool {
  opaque
  angles.passes_back(angle_of(surface, frame, from), angle_of(surface, frame, to))
}

internal spec fn place_of(surface: Surface, frame: Frame, vertex: Int, end: End?) -> Vec3 {
  opaque
  position = surface.positions.get(vertex) else return Vec3.zero()
  frame.place(position, end)
}

// Where a part's corners are in the box's coordinates.
internal spec fn places_of(surface: Surface, frame: Frame, part: Part) -> [Vec3; 3] {
  opaque

  require 0 <= part.face < surface.faces.size

  frame.places(surface.first_copy_corners(part.face), part.end)
}

// Whether a part is one that its face has, and the axis doesn't touch that face.
internal spec fn is_off_axis(surface: Surface, frame: Frame, part: Part) -> Bool {
  part.is_on(surface, frame) and not frame.touches_axis(surface.first_copy_corners(part.face))
}

// Whether a part leaves a vertex at its own angle.
internal spec fn leaves(surface: Surface, frame: Frame, part: Part, vertex: Int) -> Bool {
  part.end is none or part.end == end_of(surface, frame, vertex)
}

// How a part places one of its vertices.
internal proof fn places_vertex(surface: Surface, frame: Frame, part: Part, k: Int) {
  require part.is_on(surface, frame), 0 <= k < 3

  spec (vertex, place) = (surface.faces[part.face][k], places_of(surface, frame, part)[k])
  claim identical(place, place_of(surface, frame, vertex, part.end))
  claim if leaves(surface, frame, part, vertex) {
    identical(place, place_of(surface, frame, vertex, none))
  } else {
    part.end is some(end) and clip.is_beyond(place, end)
  }

  claim frame.is_flat() or clip.is_toward(place, part.end else end_of(surface, frame, vertex))

  unrolls(frame, surface.positions[vertex], part.end)
}

// A face at the back has each edge either pass the back, or keep to one half. No other face has an
// edge that passes the back.
internal proof fn sorts_edge(surface: Surface, frame: Frame, part: Part, i: Int, j: Int) {
  require is_off_axis(surface, frame, part), 0 <= i < 3, 0 <= j < 3

  spec (from, to) = (surface.faces[part.face][i], surface.faces[part.face][j])
  claim passes_back(surface, frame, from, to) == passes_back(surface, frame, to, from)
  claim passes_back(surface, frame, from, to)
    == (part.end is not none and end_of(surface, frame, from) != end_of(surface, frame, to))

  [a, b, c] = surface.faces[part.face]
  all = [angle_of(surface, frame, a), angle_of(surface, frame, b), angle_of(surface, frame, c)]
  prove identical(all[i], angle_of(surface, frame, from))
  prove identical(all[j], angle_of(surface, frame, to))
  angles.sorts_edge(all, i, j)
}

// If two parts leave one vertex that they share at its own angle, they agree on any others.
internal proof fn agree(
  surface: Surface,
  frame: Frame,
  one: Part,
  other: Part,
  mine: Int,
  theirs: Int,
) {
  require is_off_axis(surface, frame, one), is_off_axis(surface, frame, other)
  require 0 <= mine < 3, 0 <= theirs < 3
  require surface.faces[one.face][mine] == surface.faces[other.face][theirs]
  require leaves(surface, frame, one, surface.faces[one.face][mine])
  require leaves(surface, frame, other, surface.faces[one.face][mine])

  spec (my_face, their_face) = (surface.faces[one.face], surface.faces[other.face])
  spec (my_places, their_places) =
    (places_of(surface, frame, one), places_of(surface, frame, other))
  claim clip.are_placed_alike(my_face, my_places, their_face, their_places)

  prove every i in 0..3 {
    every j in 0..3 {
      if my_face[i] == their_face[j] { identical(my_places[i], their_places[j]) }
    }
  } by {
    places_vertex(surface, frame, one, i)
    places_vertex(surface, frame, other, j)
    sorts_edge(surface, frame, one, mine, i)
    sorts_edge(surface, frame, other, theirs, j)
  }
}

// Returns a corner of a part's face that has some of a point's weight, and is at its own angle.
spec fn anchor_of(surface: Surface, frame: Frame, part: Part, weights: Weights) -> Int {
  require 0 <= part.face < surface.faces.size

  face = surface.faces[part.face]
  if weights[0] != 0.0 and leaves(surface, frame, part, face[0]) { return 0 }
  if weights[1] != 0.0 and leaves(surface, frame, part, face[1]) { 1 } else { 2 }
}

// Whether a corner is one that clipping a part could give.
internal spec fn is_cut_from(corner: Corner, surface: Surface, frame: Frame, part: Part) -> Bool {
  is_off_axis(surface, frame, part)
    and corner.is_sound()
    and corner.is_true_to(places_of(surface, frame, part))
    and corner.keeps_to(places_of(surface, frame, part), :left)
    and corner.keeps_to(places_of(surface, frame, part), :right)
}

proof fn has_anchor(surface: Surface, frame: Frame, part: Part, corner: Corner) {
  require is_cut_from(corner, surface, frame, part)

  spec k = anchor_of(surface, frame, part, corner.weights)
  claim corner.weights[k] != 0.0 and leaves(surface, frame, part, surface.faces[part.face][k])

  places_vertex(surface, frame, part, 0)
  places_vertex(surface, frame, part, 1)
  places_vertex(surface, frame, part, 2)
}

// Another part that has a corner's edge or vertex places it alike, unless it's at the other end.
internal proof fn agree_at(surface: Surface, frame: Frame, one: Part, corner: Corner, other: Part) {
  require is_cut_from(corner, surface, frame, one), is_off_axis(surface, frame, other)
  require geometry.is_common(corner.weights, surface.faces[one.face], surface.faces[other.face])
  require if other.end is some(end) { not clip.is_toward(corner.place, end.opposite()) }

  spec (my_face, their_face) = (surface.faces[one.face], surface.faces[other.face])
  spec (my_places, their_places) =
    (places_of(surface, frame, one), places_of(surface, frame, other))
  claim clip.are_placed_alike(my_face, my_places, their_face, their_places)

  has_anchor(surface, frame, one, corner)
  mine = anchor_of(surface, frame, one, corner.weights)
  theirs = position_in(their_face, my_face[mine])
  if other.end is not none {
    toward = end_of(surface, frame, my_face[mine])
    prove every k in 0..3 {
      if corner.weights[k] != 0.0 { clip.is_toward(my_places[k], toward) }
    } by {
      places_vertex(surface, frame, one, k)
      sorts_edge(surface, frame, one, mine, k)
      sorts_edge(surface, frame, other, theirs, position_in(their_face, my_face[k]))
    }
  }

  agree(surface, frame, one, other, mine, theirs)
}

spec fn position_in(face: Face, vertex: Int) -> Int {
  if face[0] == vertex { 0 } else if face[1] == vertex { 1 } else { 2 }
}

// Whether a part is all in the half of the picture that's toward one end. A part at the back always
// is, and any other is unless the picture's middle runs through it.
internal spec fn lies_toward(surface: Surface, frame: Frame, part: Part, end: End) -> Bool {
  face = surface.faces.get(part.face) else return false
  if part.end is some(own_end) { return own_end == end }
  every k in 0..3 { end_of(surface, frame, face[k]) == end }
}

// Whether all of a face is within a million half-sizes of the box's center.
internal spec fn is_face_near_box(surface: Surface, frame: Frame, face: Int) -> Bool {
  0 <= face < surface.faces.size
    and clip.are_near_box(places_of(surface, frame, part_of(surface, frame, face, :left)))
    and clip.are_near_box(places_of(surface, frame, part_of(surface, frame, face, :right)))
}

internal proof fn lies_with_part(
  surface: Surface,
  frame: Frame,
  part: Part,
  corner: Corner,
  end: End,
) {
  require not frame.is_flat(), is_cut_from(corner, surface, frame, part)

  claim if lies_toward(surface, frame, part, end) { clip.is_toward(corner.place, end) }

  places_vertex(surface, frame, part, 0)
  places_vertex(surface, frame, part, 1)
  places_vertex(surface, frame, part, 2)
}

// How a corner on the edge that's opposite corner `k` goes with that edge's vertices.
internal proof fn corner_goes_with_edge(
  surface: Surface,
  frame: Frame,
  part: Part,
  corner: Corner,
  k: Int,
  end: End,
) {
  require not frame.is_flat(), is_cut_from(corner, surface, frame, part)
  require 0 <= k < 3, corner.weights[k] == 0.0

  spec (face, i, j) = (surface.faces[part.face], (k + 1) % 3, (k + 2) % 3)
  claim (corner.weights[i] != 0.0 and leaves(surface, frame, part, face[i]))
    or (corner.weights[j] != 0.0 and leaves(surface, frame, part, face[j]))

  claim if part.end == end
      or ((corner.weights[i] == 0.0 or end_of(surface, frame, face[i]) == end)
        and (corner.weights[j] == 0.0 or end_of(surface, frame, face[j]) == end)) {
    clip.is_toward(corner.place, end)
  }

  places_vertex(surface, frame, part, 0)
  places_vertex(surface, frame, part, 1)
  places_vertex(surface, frame, part, 2)
}

// A vertex's places for the two ends are farther apart than the box is wide.
internal proof fn are_a_turn_apart(surface: Surface, frame: Frame, vertex: Int) {
  require not frame.is_flat(), 0 <= vertex < surface.positions.size

  spec (left, right) =
    (place_of(surface, frame, vertex, :left).x, place_of(surface, frame, vertex, :right).x)
  claim if left.abs() <= 1e6 and right.abs() <= 1e6 { right - left >= min_rounded_turn }
}
