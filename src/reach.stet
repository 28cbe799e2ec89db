// Which parts of faces a picture reaches from its start. Only claims use this.

import ./angles { End }
import ./around { is_around }
import ./clip
import ./connected { are_connected }
import ./edges { are_along_one_edge }
import ./frame { Frame }
import ./geometry { Vec3 }
import ./parts { Part, part_of }
import ./places { end_of, passes_back, place_of, places_of }
import ./surface { Anchor, Surface }
import ./turning { facing_of }

// Whether some of a part is in the box, and its face is a sliver or isn't turned away.
internal spec fn is_open(surface: Surface, frame: Frame, part: Part) -> Bool {
  opaque
  0 <= part.face < surface.faces.size
    and not frame.touches_axis(surface.first_copy_corners(part.face))
    and (facing_of(surface, frame, part.face) is not :away
      or geometry.is_sliver_spec(surface.given_corners(part.face)))
    and clip.is_partly_in_box(places_of(surface, frame, part))
}

// `is_open` goes by the code's own `facing_of`, so this says that it lets in no face that's turned
// away, other than a sliver.
pub proof fn open_faces_look_back(surface: Surface, frame: Frame, part: Part) {
  require 0 <= part.face < surface.faces.size, is_open(surface, frame, part)

  spec corners = surface.given_corners(part.face)
  claim frame.sees_front_of(corners)
    or surface.is_degenerate(part.face)
    or geometry.is_sliver_spec(corners)
}

// A sliver never stops the picture, whichever way it's turned, and nor does a face with no area.
pub proof fn slivers_are_open(surface: Surface, frame: Frame, part: Part) {
  require 0 <= part.face < surface.faces.size
  require geometry.is_sliver_spec(surface.given_corners(part.face))
    or surface.is_degenerate(part.face)

  claim is_open(surface, frame, part)
    == (not frame.touches_axis(surface.first_copy_corners(part.face))
      and clip.is_partly_in_box(places_of(surface, frame, part)))
}

// Whether more than a point of the edge that a half-edge lies along is in the box, on the way
// toward one end. Only an edge that passes the back is on the way to both.
internal spec fn is_edge_in_box(
  surface: Surface,
  frame: Frame,
  half_edge: Int,
  toward: End,
) -> Bool {
  opaque
  if not 0 <= half_edge < 3 * surface.faces.size { return false }
  (low, high) = edges.edge_of(surface.faces, half_edge)
  end: End? = if passes_back(surface, frame, low, high) { toward } else { none }
  (end is not none or end_of(surface, frame, low) == toward)
    and clip.has_length_in_box(
      place_of(surface, frame, low, end),
      place_of(surface, frame, high, end),
    )
}

// Whether two half-edges along one edge are on the same side of the sheet. Neighbors there run
// along their edge in opposite directions. A sliver, or a face with no area, is on either side.
internal spec fn keeps_to_side_spec(surface: Surface, from: Int, to: Int) -> Bool {
  opaque
  if not are_along_one_edge(surface.faces, from, to) { return false }
  (one, other) = (from / 3, to / 3)
  surface.faces[one][(from + 1) % 3] != surface.faces[other][(to + 1) % 3]
    or geometry.is_sliver_spec(surface.given_corners(one))
    or geometry.is_sliver_spec(surface.given_corners(other))
    or surface.is_degenerate(one)
    or surface.is_degenerate(other)
}

// Whether the picture can pass from one half-edge's face to another's.
internal spec fn passes(surface: Surface, frame: Frame, from: Int, to: Int, toward: End) -> Bool {
  are_along_one_edge(surface.faces, from, to)
    and keeps_to_side_spec(surface, from, to)
    and is_edge_in_box(surface, frame, from, toward)
    and is_open(surface, frame, part_of(surface, frame, to / 3, toward))
}

// Whether a set has the open parts that the start is on, and each part that its members pass to.
internal spec fn holds_picture(
  surface: Surface,
  frame: Frame,
  start: Anchor,
  group: SpecSet<Part>,
) -> Bool {
  opaque
  every face in 0..surface.faces.size {
    if 0 <= start.face < surface.faces.size and is_around(surface.faces, start, face) {
      part = part_of(surface, frame, face, parts.first_heading(surface, frame, start))
      if is_open(surface, frame, part) { group.has(part) }
    }
  } and every toward: End { is_closed(surface, frame, group, toward) }
}

internal spec fn is_closed(
  surface: Surface,
  frame: Frame,
  group: SpecSet<Part>,
  toward: End,
) -> Bool {
  every from in 0..3 * surface.faces.size {
    every to in 0..3 * surface.faces.size {
      if group.has(part_of(surface, frame, from / 3, toward))
          and passes(surface, frame, from, to, toward) {
        group.has(part_of(surface, frame, to / 3, toward))
      }
    }
  }
}

// Whether there's a path from the start to a part, which only enters open parts, and only crosses
// edges that are in the box, to the same side of the sheet.
internal spec fn is_reached(surface: Surface, frame: Frame, start: Anchor, part: Part) -> Bool {
  opaque
  every group: SpecSet<Part> {
    if holds_picture(surface, frame, start, group) { group.has(part) }
  }
}

// Such a path is also a path on the mesh.
internal proof fn stays_connected(surface: Surface, frame: Frame, start: Anchor) {
  claim every part: Part {
    if is_reached(surface, frame, start, part) {
      are_connected(surface.faces, start.face, part.face)
    }
  }

  prove every half_edge in 0..3 * surface.faces.size {
    every toward: End {
      (low, high) = edges.edge_of(surface.faces, half_edge)
      if is_edge_in_box(surface, frame, half_edge, toward) { low != high }
    }
  } by {
    (low, _) = edges.edge_of(surface.faces, half_edge)
    clip.point_has_no_length(place_of(surface, frame, low, none))
  }

  prove every faces: SpecSet<Int> {
    every part: Part {
      if connected.is_closed(surface.faces, faces)
          and faces.has(start.face)
          and is_reached(surface, frame, start, part) {
        faces.has(part.face)
      }
    }
  } by {
    holds_parts(surface, frame, start, faces, part)
  }
}

proof fn holds_parts(
  surface: Surface,
  frame: Frame,
  start: Anchor,
  faces: SpecSet<Int>,
  reached: Part,
) {
  require connected.is_closed(surface.faces, faces), faces.has(start.face)
  require is_reached(surface, frame, start, reached)
  require every half_edge in 0..3 * surface.faces.size {
    every toward: End {
      (low, high) = edges.edge_of(surface.faces, half_edge)
      if is_edge_in_box(surface, frame, half_edge, toward) { low != high }
    }
  }

  claim faces.has(reached.face)

  all = faces.filter(face => 0 <= face < surface.faces.size).keys()
  group = SpecSet.of(all.map(face => Part { face, end: none }))
    .union(SpecSet.of(all.map(face => Part { face, end: :left })))
    .union(SpecSet.of(all.map(face => Part { face, end: :right })))
  prove every part: Part {
    group.has(part) == (0 <= part.face < surface.faces.size and faces.has(part.face))
  }

  prove every face: Int {
    if is_around(surface.faces, start, face) { faces.has(face) }
  }

  prove holds_picture(surface, frame, start, group)
}
