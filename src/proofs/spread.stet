// Why the search gives one piece to each face that the picture reaches.

part of spread

spec fn Search.is_sound(self, surface: Surface, frame: Frame) -> Bool {
  @pieces.all_distinct(piece => piece.face)
    and every piece in @pieces {
      piece.is_sound(surface, frame, @start) and @tried.has(piece.face)
    }
    and every face, was_given in @tried {
      was_given == is_open(surface, frame, face) and if was_given { has_piece(@pieces, face) }
    }
}

spec fn Search.extends(self, earlier: Search) -> Bool {
  identical(@start, earlier.start) and starts_with(@pieces, earlier.pieces)
}

proof fn runs_along_edge(surface: Surface, frame: Frame, piece: Piece, k: Int) {
  require piece.is_cut_from(surface, frame), 0 <= k < 3

  claim clip.has_side(piece.corners, k) == reach.is_in_box(surface, frame, 3 * piece.face + k)

  clip.runs_along_edge(piece.corners, places_of(surface, frame, piece.face), k)
}

// Whether each of these faces that's open has a piece.
spec fn have_pieces(surface: Surface, frame: Frame, pieces: [Piece], faces: [Int]) -> Bool {
  every face in faces {
    if is_open(surface, frame, face) { has_piece(pieces, face) }
  }
}

// Whether going around a ring from `side` gets to `stop` before any other open face.
spec fn is_first_open(surface: Surface, frame: Frame, side: Int, stop: Int) -> Bool {
  are_along_one_edge(surface.faces, side, stop) and every other in 0..3 * surface.faces.size {
    if are_along_one_edge(surface.faces, side, other) and is_open(surface, frame, other / 3) {
      edges.distance(surface.faces, side, stop) <= edges.distance(surface.faces, side, other)
    }
  }
}

// Whether the first open face around a side's ring has a piece.
spec fn is_crossed(surface: Surface, frame: Frame, pieces: [Piece], side: Int) -> Bool {
  opaque
  any stop in 0..3 * surface.faces.size {
    is_first_open(surface, frame, side, stop) and has_piece(pieces, stop / 3)
  }
}

// Whether the first `done` of the pieces' sides have been crossed, if they're in the box.
spec fn are_crossed(surface: Surface, frame: Frame, pieces: [Piece], done: Int) -> Bool {
  opaque
  every at, piece in pieces {
    every k in 0..3 {
      if 3 * at + k < done and reach.is_in_box(surface, frame, 3 * piece.face + k) {
        is_crossed(surface, frame, pieces, 3 * piece.face + k)
      }
    }
  }
}

proof fn crosses_one_more(
  surface: Surface,
  frame: Frame,
  before: [Piece],
  pieces: [Piece],
  done: Int,
  k: Int,
) {
  require 0 <= done < before.size, 0 <= k < 3, starts_with(pieces, before)
  require are_crossed(surface, frame, before, 3 * done + k)
  require if reach.is_in_box(surface, frame, 3 * before[done].face + k) {
    is_crossed(surface, frame, pieces, 3 * before[done].face + k)
  }

  claim are_crossed(surface, frame, pieces, 3 * done + k + 1)

  prove every side: Int {
    if is_crossed(surface, frame, before, side) { is_crossed(surface, frame, pieces, side) }
  }
}

proof fn leaves_none_out(
  surface: Surface,
  frame: Frame,
  start: Anchor,
  first_faces: [Int],
  pieces: [Piece],
) {
  require every face: Int {
    first_faces.has(face) == around.is_around(surface.faces, start, face)
  }

  require have_pieces(surface, frame, pieces, first_faces),
    are_crossed(surface, frame, pieces, 3 * pieces.size)

  claim every face: Int {
    if is_reached(surface, frame, start, face) { has_piece(pieces, face) }
  }

  group = SpecSet.of(pieces.map(piece => piece.face))
  prove every face: Int { group.has(face) == has_piece(pieces, face) }
  prove every side in 0..3 * surface.faces.size {
    if group.has(side / 3) and reach.is_in_box(surface, frame, side) {
      is_crossed(surface, frame, pieces, side)
    }
  }

  prove every from in 0..3 * surface.faces.size {
    every to in 0..3 * surface.faces.size {
      if group.has(from / 3) and reach.passes(surface, frame, from, to) { group.has(to / 3) }
    }
  } by {
    prove every side in 0..3 * surface.faces.size {
      if group.has(side / 3) and are_along_one_edge(surface.faces, side, to) {
        edges.leads_toward(surface.faces, group, side, to)
      }
    }

    edges.goes_around(surface.faces, group, from, to)
  }
}
