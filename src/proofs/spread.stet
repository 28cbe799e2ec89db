// Why the search gives one piece to each part that the picture reaches.

part of spread

spec fn Search.is_sound(self, surface: Surface, frame: Frame) -> Bool {
  @pieces.all_distinct(piece => piece.part())
    and every piece in @pieces {
      piece.is_sound(surface, frame, @start) and @tried.has(piece.part().number())
    }
    and every part: Part {
      if part.is_on(surface, frame)
          and @tried.has(part.number())
          and is_open(surface, frame, part) {
        has_piece(@pieces, part)
      }
    }
    and are_made(surface, frame, @pieces, @crossings)
}

// Whether each half-edge that would be crossed in one of these ways already has been.
spec fn are_made(
  surface: Surface,
  frame: Frame,
  pieces: [Piece],
  crossings: Set<Crossing>,
) -> Bool {
  opaque
  every half_edge in 0..3 * surface.faces.size {
    every toward: End {
      if crossings.has(Crossing.new(surface, half_edge, toward)) {
        is_crossed(surface, frame, pieces, half_edge, toward)
      }
    }
  }
}

proof fn stay_crossed(surface: Surface, frame: Frame, before: [Piece], pieces: [Piece]) {
  require starts_with(pieces, before)

  claim every half_edge: Int {
    every toward: End {
      if is_crossed(surface, frame, before, half_edge, toward) {
        is_crossed(surface, frame, pieces, half_edge, toward)
      }
    }
  }
}

proof fn crosses_alike(
  surface: Surface,
  frame: Frame,
  pieces: [Piece],
  half_edge: Int,
  toward: End,
) {
  require 0 <= half_edge < 3 * surface.faces.size,
    is_crossed(surface, frame, pieces, half_edge, toward)

  claim every twin in 0..3 * surface.faces.size {
    every end: End {
      if Crossing.new(surface, twin, end) == Crossing.new(surface, half_edge, toward) {
        is_crossed(surface, frame, pieces, twin, end)
      }
    }
  }
}

spec fn Search.extends(self, earlier: Search) -> Bool {
  identical(@start, earlier.start) and starts_with(@pieces, earlier.pieces)
}

// Whether a piece is its face's on the way toward an end, and one of its half-edges is in the box
// there.
spec fn leaves_by(surface: Surface, frame: Frame, piece: Piece, k: Int, toward: End) -> Bool {
  0 <= piece.face < surface.faces.size
    and piece.part() == part_of(surface, frame, piece.face, toward)
    and reach.is_edge_in_box(surface, frame, 3 * piece.face + k, toward)
}

proof fn runs_along_edge(surface: Surface, frame: Frame, piece: Piece, k: Int) {
  require 0 <= piece.face < surface.faces.size, piece.is_cut_from(surface, frame), 0 <= k < 3

  spec heading = piece.part().heading(surface, frame, 3 * piece.face + k)
  claim every toward: End {
    leaves_by(surface, frame, piece, k, toward)
      == (clip.runs_along_spec(piece.corners, k) and toward == heading)
  }

  (part, i, j) = (piece.part(), (k + 1) % 3, (k + 2) % 3)
  (from, to) = (places_of(surface, frame, part)[i], places_of(surface, frame, part)[j])
  clip.runs_along_edge(piece.corners, places_of(surface, frame, part), k)
  places.places_vertex(surface, frame, part, i)
  places.places_vertex(surface, frame, part, j)
  places.sorts_edge(surface, frame, part, i, j)
  clip.beyond_has_no_length(from, to, piece.end else :right)
  (a, b) = (surface.faces[piece.face][i], surface.faces[piece.face][j])
  prove edges.edge_of(surface.faces, 3 * piece.face + k) == (min(a, b), max(a, b))
}

// Whether each of these faces has a piece on the way toward an end, if that part is open.
spec fn have_pieces(
  surface: Surface,
  frame: Frame,
  pieces: [Piece],
  faces: [Int],
  toward: End,
) -> Bool {
  every face in faces {
    if 0 <= face < surface.faces.size {
      part = part_of(surface, frame, face, toward)
      if is_open(surface, frame, part) { has_piece(pieces, part) }
    }
  }
}

// Whether the face of `other` has a piece, if the picture can cross to it from `half_edge`.
spec fn is_entered(
  surface: Surface,
  frame: Frame,
  pieces: [Piece],
  half_edge: Int,
  other: Int,
  toward: End,
) -> Bool {
  if not are_along_one_edge(surface.faces, half_edge, other) { return true }
  part = part_of(surface, frame, other / 3, toward)
  if reach.keeps_to_side_spec(surface, half_edge, other) and is_open(surface, frame, part) {
    has_piece(pieces, part)
  }
}

// The same, for all of a half-edge's ring.
spec fn is_crossed(
  surface: Surface,
  frame: Frame,
  pieces: [Piece],
  half_edge: Int,
  toward: End,
) -> Bool {
  opaque
  every other in 0..3 * surface.faces.size {
    is_entered(surface, frame, pieces, half_edge, other, toward)
  }
}

// Whether the first `done` of the pieces' half-edges have been crossed, if they're in the box.
spec fn are_crossed(surface: Surface, frame: Frame, pieces: [Piece], done: Int) -> Bool {
  opaque
  every at, piece in pieces {
    every k in 0..3 {
      every toward: End {
        if 3 * at + k < done and leaves_by(surface, frame, piece, k, toward) {
          is_crossed(surface, frame, pieces, 3 * piece.face + k, toward)
        }
      }
    }
  }
}

proof fn crosses_one_more(
  surface: Surface,
  frame: Frame,
  before: [Piece],
  pieces: [Piece],
  done: Int,
  k: Int,
) {
  require 0 <= done < before.size, 0 <= k < 3, starts_with(pieces, before)
  require are_crossed(surface, frame, before, 3 * done + k)
  require every toward: End {
    if leaves_by(surface, frame, before[done], k, toward) {
      is_crossed(surface, frame, pieces, 3 * before[done].face + k, toward)
    }
  }

  claim are_crossed(surface, frame, pieces, 3 * done + k + 1)

  stay_crossed(surface, frame, before, pieces)
}

proof fn leaves_none_out(
  surface: Surface,
  frame: Frame,
  start: Anchor,
  first_faces: [Int],
  pieces: [Piece],
) {
  require 0 <= start.face < surface.faces.size
  require every face: Int {
    first_faces.has(face) == around.is_around(surface.faces, start, face)
  }

  require have_pieces(
    surface,
    frame,
    pieces,
    first_faces,
    parts.first_heading(surface, frame, start),
  )
  require are_crossed(surface, frame, pieces, 3 * pieces.size)

  claim every part: Part {
    if is_reached(surface, frame, start, part) { has_piece(pieces, part) }
  }

  group = SpecSet.of(pieces.map(piece => piece.part()))
  closes(surface, frame, pieces, group, :left)
  closes(surface, frame, pieces, group, :right)
}

proof fn closes(
  surface: Surface,
  frame: Frame,
  pieces: [Piece],
  group: SpecSet<Part>,
  toward: End,
) {
  require every part: Part { group.has(part) == has_piece(pieces, part) }
  require are_crossed(surface, frame, pieces, 3 * pieces.size)

  claim reach.is_closed(surface, frame, group, toward)

  prove every from in 0..3 * surface.faces.size {
    if group.has(part_of(surface, frame, from / 3, toward))
        and reach.is_edge_in_box(surface, frame, from, toward) {
      is_crossed(surface, frame, pieces, from, toward)
    }
  }
}
