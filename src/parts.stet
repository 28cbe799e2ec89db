// The parts of faces that a picture spreads through.
//
// A face at the back of a wrap has a part for each end of the picture, and one may be reached while
// the other isn't. Any other face is all one part.

import ./angles { End }
import ./edges
import ./frame { Frame }
import ./geometry
import ./surface { Anchor, Surface }

// `end` is none unless the face is at the back.
internal data Part { face: Int, end: End? }

internal spec fn Part.is_on(self, surface: Surface, frame: Frame) -> Bool {
  0 <= @face < surface.faces.size
    and (@end is not none) == frame.is_at_back(surface.first_copy_corners(@face))
}

// No two parts of a mesh have the same number.
internal fn Part.number(self) -> Int {
  if @end is some(:left) { -1 - @face } else { @face }
}

// The part of a face that the picture comes to, when it's on its way toward one end.
internal fn part_of(surface: Surface, frame: Frame, face: Int, toward: End) -> Part {
  require 0 <= face < surface.faces.size

  // This spares a flat cut from looking up the corners.
  if frame.is_flat() { return Part { face, end: none } }
  Part { face, end: if frame.is_at_back(surface.first_copy_corners(face)) { toward } else { none } }
}

// The end that the picture is on its way toward, when it leaves a part by one of its half-edges.
internal fn Part.heading(self, surface: Surface, frame: Frame, half_edge: Int) -> End {
  require 0 <= half_edge < 3 * surface.faces.size

  if frame.is_flat() { return angles.end_at(0.0) }
  @end else angles.end_at(frame.angle(surface.positions[edges.edge_of(surface.faces, half_edge).0]))
}

// The same, when it leaves the start. Every face there has the vertex that this goes by.
internal fn first_heading(surface: Surface, frame: Frame, start: Anchor) -> End {
  require 0 <= start.face < surface.faces.size

  angles.end_at(
    frame.angle(surface.first_copy_corners(start.face)[geometry.heavy_corner(start.weights)])
  )
}
