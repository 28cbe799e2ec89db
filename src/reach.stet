// Which faces a picture reaches from its start. Only claims use this.

import ./around { is_around }
import ./clip
import ./connected { are_connected }
import ./edges { are_along_one_edge }
import ./geometry { Vec3 }
import ./projector { Frame }
import ./surface { Anchor, Surface }

// Where a face's corners are in the box's coordinates.
internal spec fn places_of(surface: Surface, frame: Frame, face: Int) -> [Vec3; 3] {
  opaque

  require 0 <= face < surface.faces.size

  frame.places(surface.corners(face))
}

// Whether a face is partly in the box, and is a sliver or isn't turned away.
internal spec fn is_open(surface: Surface, frame: Frame, face: Int) -> Bool {
  opaque
  0 <= face < surface.faces.size
    and (frame.facing(surface.corners(face)) is not :away
      or geometry.is_sliver(surface.corners(face)))
    and clip.is_partly_in_box(places_of(surface, frame, face))
}

// `is_open` goes by the code's own `facing`, so this says that it lets in no face that's turned
// away, other than a sliver.
pub proof fn open_faces_look_back(surface: Surface, frame: Frame, face: Int) {
  require 0 <= face < surface.faces.size, is_open(surface, frame, face)

  spec corners = surface.corners(face)
  claim frame.sees_front_of(corners)
    or geometry.is_collapsed(corners)
    or geometry.is_sliver(corners)
}

// A sliver never stops the picture, whichever way it's turned.
pub proof fn slivers_are_open(surface: Surface, frame: Frame, face: Int) {
  require 0 <= face < surface.faces.size, geometry.is_sliver(surface.corners(face))

  claim is_open(surface, frame, face) == clip.is_partly_in_box(places_of(surface, frame, face))
}

// Whether more than a point of the edge that a side lies along is in the box.
internal spec fn is_in_box(surface: Surface, frame: Frame, side: Int) -> Bool {
  opaque
  if not 0 <= side < 3 * surface.faces.size { return false }
  (low, high) = edges.edge_of(surface.faces, side)
  clip.has_length_in_box(frame.place(surface.positions[low]), frame.place(surface.positions[high]))
}

// Whether the picture can pass from one side's face to another's.
internal spec fn passes(surface: Surface, frame: Frame, from: Int, to: Int) -> Bool {
  are_along_one_edge(surface.faces, from, to)
    and is_in_box(surface, frame, from)
    and is_open(surface, frame, to / 3)
}

// Whether a set has the open faces that the start is on, and each face that its members pass to.
internal spec fn holds_picture(
  surface: Surface,
  frame: Frame,
  start: Anchor,
  group: SpecSet<Int>,
) -> Bool {
  opaque
  every face in 0..surface.faces.size {
    if is_around(surface.faces, start, face) and is_open(surface, frame, face) { group.has(face) }
  }
    and every from in 0..3 * surface.faces.size {
      every to in 0..3 * surface.faces.size {
        if group.has(from / 3) and passes(surface, frame, from, to) { group.has(to / 3) }
      }
    }
}

// Whether there's a path from the start to a face, which only enters open faces, and only crosses
// edges that are in the box.
internal spec fn is_reached(surface: Surface, frame: Frame, start: Anchor, face: Int) -> Bool {
  opaque
  every group: SpecSet<Int> {
    if holds_picture(surface, frame, start, group) { group.has(face) }
  }
}

// Such a path is also a path on the mesh.
internal proof fn stays_connected(surface: Surface, frame: Frame, start: Anchor) {
  claim every face: Int {
    if is_reached(surface, frame, start, face) { are_connected(surface.faces, start.face, face) }
  }

  prove every position in surface.positions {
    not clip.has_length_in_box(frame.place(position), frame.place(position))
  } by {
    clip.point_has_no_length(frame.place(position))
  }

  prove every group: SpecSet<Int> {
    if connected.is_closed(surface.faces, group) and group.has(start.face) {
      holds_picture(surface, frame, start, group)
    }
  }
}
