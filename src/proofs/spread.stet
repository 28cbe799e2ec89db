// Why the search gives one piece to each part that the picture reaches.

part of spread

spec fn Search.is_sound(self, surface: Surface, frame: Frame) -> Bool {
  @pieces.all_distinct(piece => piece.part())
    and every piece in @pieces {
      piece.is_sound(surface, frame, @start) and @tried.has(piece.part().number())
    }
    and every part: Part {
      if part.is_on(surface, frame) and @tried.get(part.number()) is some(was_given) {
        was_given == is_open(surface, frame, part) and if was_given { has_piece(@pieces, part) }
      }
    }
}

spec fn Search.extends(self, earlier: Search) -> Bool {
  identical(@start, earlier.start) and starts_with(@pieces, earlier.pieces)
}

// Whether a piece is its face's on the way toward an end, and one of its sides is in the box there.
spec fn leaves_by(surface: Surface, frame: Frame, piece: Piece, k: Int, toward: End) -> Bool {
  0 <= piece.face < surface.faces.size
    and piece.part() == part_of(surface, frame, piece.face, toward)
    and reach.is_in_box(surface, frame, 3 * piece.face + k, toward)
}

proof fn runs_along_edge(surface: Surface, frame: Frame, piece: Piece, k: Int) {
  require 0 <= piece.face < surface.faces.size, piece.is_cut_from(surface, frame), 0 <= k < 3

  spec heading = piece.part().heading(surface, frame, 3 * piece.face + k)
  claim every toward: End {
    leaves_by(surface, frame, piece, k, toward)
      == (clip.has_side(piece.corners, k) and toward == heading)
  }

  (part, i, j) = (piece.part(), (k + 1) % 3, (k + 2) % 3)
  (from, to) = (places_of(surface, frame, part)[i], places_of(surface, frame, part)[j])
  clip.runs_along_edge(piece.corners, places_of(surface, frame, part), k)
  places.places_vertex(surface, frame, part, i)
  places.places_vertex(surface, frame, part, j)
  places.sorts_edge(surface, frame, part, i, j)
  clip.beyond_has_no_length(from, to, piece.end else :right)
  (a, b) = (surface.faces[piece.face][i], surface.faces[piece.face][j])
  prove edges.edge_of(surface.faces, 3 * piece.face + k) == (min(a, b), max(a, b))
}

// Whether each of these faces has a piece on the way toward an end, if that part is open.
spec fn have_pieces(
  surface: Surface,
  frame: Frame,
  pieces: [Piece],
  faces: [Int],
  toward: End,
) -> Bool {
  every face in faces {
    if 0 <= face < surface.faces.size {
      part = part_of(surface, frame, face, toward)
      if is_open(surface, frame, part) { has_piece(pieces, part) }
    }
  }
}

// Whether going around a ring from `side` gets to `stop` before any other open part.
spec fn is_first_open(surface: Surface, frame: Frame, side: Int, stop: Int, toward: End) -> Bool {
  are_along_one_edge(surface.faces, side, stop) and every other in 0..3 * surface.faces.size {
    if are_along_one_edge(surface.faces, side, other)
        and is_open(surface, frame, part_of(surface, frame, other / 3, toward)) {
      edges.distance(surface.faces, side, stop) <= edges.distance(surface.faces, side, other)
    }
  }
}

// Whether the first open part around a side's ring has a piece.
spec fn is_crossed(
  surface: Surface,
  frame: Frame,
  pieces: [Piece],
  side: Int,
  toward: End,
) -> Bool {
  opaque
  any stop in 0..3 * surface.faces.size {
    is_first_open(surface, frame, side, stop, toward)
      and has_piece(pieces, part_of(surface, frame, stop / 3, toward))
  }
}

// Whether the first `done` of the pieces' sides have been crossed, if they're in the box.
spec fn are_crossed(surface: Surface, frame: Frame, pieces: [Piece], done: Int) -> Bool {
  opaque
  every at, piece in pieces {
    every k in 0..3 {
      every toward: End {
        if 3 * at + k < done and leaves_by(surface, frame, piece, k, toward) {
          is_crossed(surface, frame, pieces, 3 * piece.face + k, toward)
        }
      }
    }
  }
}

proof fn crosses_one_more(
  surface: Surface,
  frame: Frame,
  before: [Piece],
  pieces: [Piece],
  done: Int,
  k: Int,
) {
  require 0 <= done < before.size, 0 <= k < 3, starts_with(pieces, before)
  require are_crossed(surface, frame, before, 3 * done + k)
  require every toward: End {
    if leaves_by(surface, frame, before[done], k, toward) {
      is_crossed(surface, frame, pieces, 3 * before[done].face + k, toward)
    }
  }

  claim are_crossed(surface, frame, pieces, 3 * done + k + 1)

  prove every side: Int {
    every toward: End {
      if is_crossed(surface, frame, before, side, toward) {
        is_crossed(surface, frame, pieces, side, toward)
      }
    }
  }
}

proof fn leaves_none_out(
  surface: Surface,
  frame: Frame,
  start: Anchor,
  first_faces: [Int],
  pieces: [Piece],
) {
  require 0 <= start.face < surface.faces.size
  require every face: Int {
    first_faces.has(face) == around.is_around(surface.faces, start, face)
  }

  require have_pieces(
    surface,
    frame,
    pieces,
    first_faces,
    parts.first_heading(surface, frame, start),
  )
  require are_crossed(surface, frame, pieces, 3 * pieces.size)

  claim every part: Part {
    if is_reached(surface, frame, start, part) { has_piece(pieces, part) }
  }

  group = SpecSet.of(pieces.map(piece => piece.part()))
  closes(surface, frame, pieces, group, :left)
  closes(surface, frame, pieces, group, :right)
}

proof fn closes(
  surface: Surface,
  frame: Frame,
  pieces: [Piece],
  group: SpecSet<Part>,
  toward: End,
) {
  require every part: Part { group.has(part) == has_piece(pieces, part) }
  require are_crossed(surface, frame, pieces, 3 * pieces.size)

  claim reach.is_closed(surface, frame, group, toward)

  faces = SpecSet.of(range_list(0, surface.faces.size).filter(face => {
    0 <= face < surface.faces.size and group.has(part_of(surface, frame, face, toward))
  }))

  prove every face in 0..surface.faces.size {
    faces.has(face) == has_piece(pieces, part_of(surface, frame, face, toward))
  }

  prove every side in 0..3 * surface.faces.size {
    if faces.has(side / 3) and reach.is_in_box(surface, frame, side, toward) {
      is_crossed(surface, frame, pieces, side, toward)
    }
  }

  prove every from in 0..3 * surface.faces.size {
    every to in 0..3 * surface.faces.size {
      if faces.has(from / 3) and reach.passes(surface, frame, from, to, toward) {
        faces.has(to / 3)
      }
    }
  } by {
    prove every side in 0..3 * surface.faces.size {
      if faces.has(side / 3) and are_along_one_edge(surface.faces, side, to) {
        edges.leads_toward(surface.faces, faces, side, to)
      }
    } by {
      leads_on(surface, frame, pieces, faces, side, to, toward)
    }

    edges.goes_around(surface.faces, faces, from, to)
  }
}

proof fn leads_on(
  surface: Surface,
  frame: Frame,
  pieces: [Piece],
  faces: SpecSet<Int>,
  side: Int,
  to: Int,
  toward: End,
) {
  require are_along_one_edge(surface.faces, side, to),
    is_crossed(surface, frame, pieces, side, toward)
  require is_open(surface, frame, part_of(surface, frame, to / 3, toward))
  require every face in 0..surface.faces.size {
    faces.has(face) == has_piece(pieces, part_of(surface, frame, face, toward))
  }

  claim edges.leads_toward(surface.faces, faces, side, to)
}
