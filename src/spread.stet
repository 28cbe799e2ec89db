// Spreads from the starting faces across the edges that are inside the box.

part proofs/spread

import ./around
import ./clip { Corner }
import ./edges { are_along_one_edge }
import ./geometry
import ./lists { starts_with }
import ./problem { Problem }
import ./projector { Facing, Frame }
import ./reach { is_open, is_reached, places_of }
import ./surface { Anchor, Surface }

// A face that the picture has reached, and the part of it that's in the box.
internal data Piece { face: Int, facing: Facing, corners: List<Corner> }

type Search {
  start: ProofOnly<Anchor>,
  pieces: List<Piece> = [],

  // Whether each face that has been tried was given a piece. It's a Map, so that a small patch
  // costs no more on a large mesh.
  tried: Map<Int, Bool> = Map(),
}

// Whether a piece is its face's part of the box, and only shows if it faces the projector.
internal spec fn Piece.is_cut_from(self, surface: Surface, frame: Frame) -> Bool {
  opaque
  0 <= @face < surface.faces.size
    and identical(@facing, frame.facing(surface.corners(@face)))
    and (@facing is not :away or geometry.is_sliver(surface.corners(@face)))
    and clip.is_piece_of(@corners, places_of(surface, frame, @face))
    and every corner in @corners { corner.is_true_to(places_of(surface, frame, @face)) }
    and if @facing is :toward(opacity) {
      0.0 < opacity <= 1.0
        and frame.sees_front_of(surface.corners(@face))
        and geometry.are_distinct(surface.faces[@face])
    }
}

internal spec fn Piece.is_sound(self, surface: Surface, frame: Frame, start: Anchor) -> Bool {
  0 <= @face < surface.faces.size
    and @is_cut_from(surface, frame)
    and is_reached(surface, frame, start, @face)
}

internal spec fn Piece.is_polygon_on(self, surface: Surface) -> Bool {
  0 <= @face < surface.faces.size
    and @corners.size >= 3
    and every corner in @corners { corner.is_sound() }
}

internal spec fn has_piece(pieces: [Piece], face: Int) -> Bool {
  any piece in pieces { piece.face == face }
}

// Returns the pieces breadth first. A start on an edge or a vertex works the same whichever of the
// faces there it names.
internal fn from_anchor(surface: Surface, frame: Frame, start: Anchor) -> List<Piece> {
  require 0 <= start.face < surface.faces.size

  claim succeeds or fails :box_too_small
  claim if succeeds {
    every piece in result { piece.is_sound(surface, frame, start) }
  }

  claim if succeeds { result.all_distinct(piece => piece.face) }
  claim if succeeds {
    every face: Int {
      if is_reached(surface, frame, start, face) { has_piece(result, face) }
    }
  }

  var search = Search { start: proof_only(start) }
  first_faces = surface.faces_at(start)
  for at, face in first_faces {
    invariant have_pieces(surface, frame, search.pieces, first_faces[..at])

    _ = search.enter(surface, frame, face)
  }

  // The list grows as it's gone through, by at most one piece for each face.
  for done in 0..surface.faces.size {
    invariant identical(search.start, start) and search.is_sound(surface, frame)

    // The picture has been passed across each side of the pieces so far.
    invariant are_crossed(surface, frame, search.pieces, 3 * done)

    if done >= search.pieces.size { break }
    for k in 0..3 {
      spec before = search.pieces
      proof runs_along_edge(surface, frame, search.pieces[done], k)
      if clip.runs_along(search.pieces[done].corners, k) {
        search.cross(surface, frame, 3 * search.pieces[done].face + k)
      }

      proof crosses_one_more(surface, frame, before, search.pieces, done, k)
    }
  }

  proof pigeonhole_in_range(search.pieces, piece => piece.face, 0, surface.faces.size)
  proof leaves_none_out(surface, frame, start, first_faces, search.pieces)
  search.pieces
}

// Goes around a side's ring as far as the next face that has a piece. That face goes on from there
// in its turn, so an edge with many faces is only gone around once.
fn Search.cross(edit self, surface: Surface, frame: Frame, side: Int) {
  require 0 <= side < 3 * surface.faces.size
  proved require is_reached(surface, frame, @start, side / 3), reach.is_in_box(surface, frame, side)
  proved require @is_sound(surface, frame), has_piece(@pieces, side / 3)

  claim @extends(old self) and @is_sound(surface, frame)
  claim if succeeds { is_crossed(surface, frame, @pieces, side) }

  var other = surface.next_side(side)
  for steps in 0..3 * surface.faces.size {
    invariant is_first_open(surface, frame, side, other)
    invariant steps < edges.distance(surface.faces, side, other)

    if other == side or @enter(surface, frame, other / 3) { break }
    other = surface.next_side(other)
  }
}

// Gives a face its piece if it's due one, and returns whether it now has one.
fn Search.enter(edit self, surface: Surface, frame: Frame, face: Int) -> Bool {
  require 0 <= face < surface.faces.size
  proved require if is_open(surface, frame, face) { is_reached(surface, frame, @start, face) }
  proved require @is_sound(surface, frame)

  claim @extends(old self) and @is_sound(surface, frame)
  claim if succeeds { result == is_open(surface, frame, face) }
  claim if succeeds {
    if result { has_piece(@pieces, face) } else { identical(@pieces, old @pieces) }
  }

  if @tried.get(face) is some(was_given) { return was_given }

  found = piece_of(surface, frame, face)
  @tried[face] = found is not none
  piece = found else return false
  @pieces.push(piece)
  true
}

fn piece_of(surface: Surface, frame: Frame, face: Int) -> Piece? {
  require 0 <= face < surface.faces.size

  claim if succeeds { (result is not none) == is_open(surface, frame, face) }
  claim if succeeds and result is some(piece) {
    piece.face == face and piece.is_cut_from(surface, frame)
  }

  [a, b, c] = surface.corners(face)
  if frame.touches_axis([a, b, c]) or frame.is_at_back([a, b, c]) { return none }
  facing = frame.facing([a, b, c])
  if facing.stops_picture([a, b, c]) { return none }
  proof projector.front_has_three_corners(frame, a, b, c)

  // A face that reaches this far is beyond what clipping can work with.
  places = frame.places([a, b, c])
  if not places.all(geometry.is_in_range) { fail Problem.box_too_small }

  corners = clip.to_box(places)
  if corners.is_empty() { none } else { Piece { face, facing, corners } }
}
