// Spreads from the starting faces across the edges that are inside the box.

part proofs/spread

import ./angles { End }
import ./around
import ./clip { Corner }
import ./edges { are_along_one_edge }
import ./geometry
import ./lists { starts_with }
import ./parts { Part, part_of }
import ./places { places_of }
import ./problem { Problem }
import ./projector { Facing, Frame }
import ./reach { is_open, is_reached }
import ./surface { Anchor, Surface }
import ./turning { facing_of }

// A part of a face that the picture has reached, and what there is of it in the box.
internal data Piece { face: Int, end: End?, facing: Facing, corners: List<Corner> }

internal fn Piece.part(self) -> Part { Part { face: @face, end: @end } }

type Search {
  start: ProofOnly<Anchor>,
  pieces: List<Piece> = [],

  // Whether each part that has been tried was given a piece, by its number. It's a Map, so that a
  // small patch costs no more on a large mesh.
  tried: Map<Int, Bool> = Map(),
}

// Whether a piece is its face's part of the box, and only shows if it faces the projector.
internal spec fn Piece.is_cut_from(self, surface: Surface, frame: Frame) -> Bool {
  opaque
  0 <= @face < surface.faces.size
    and places.is_off_axis(surface, frame, @part())
    and identical(@facing, facing_of(surface, frame, @face))
    and (@facing is not :away or geometry.is_sliver(surface.given_corners(@face)))
    and geometry.are_in_range(places_of(surface, frame, @part()))
    and clip.is_piece_of(@corners, places_of(surface, frame, @part()))
    and every corner in @corners { places.is_cut_from(corner, surface, frame, @part()) }
    and if @facing is :toward(opacity) {
      0.0 < opacity <= 1.0
        and frame.sees_front_of(surface.given_corners(@face))
        and not turning.reads_backward(surface, frame, @face)
        and geometry.are_distinct(surface.faces[@face])
    }
}

internal spec fn Piece.is_sound(self, surface: Surface, frame: Frame, start: Anchor) -> Bool {
  0 <= @face < surface.faces.size
    and @is_cut_from(surface, frame)
    and is_reached(surface, frame, start, @part())
}

internal spec fn Piece.is_polygon_on(self, surface: Surface) -> Bool {
  0 <= @face < surface.faces.size
    and @corners.size >= 3
    and every corner in @corners { corner.is_sound() }
}

internal spec fn has_piece(pieces: [Piece], part: Part) -> Bool {
  any piece in pieces { piece.part() == part }
}

// Returns the pieces breadth first. A start on an edge or a vertex works the same whichever of the
// faces there it names.
internal fn from_anchor(surface: Surface, frame: Frame, start: Anchor) -> List<Piece> {
  require 0 <= start.face < surface.faces.size

  claim succeeds or fails :box_too_small
  claim if succeeds {
    every piece in result { piece.is_sound(surface, frame, start) }
  }

  claim if succeeds { result.all_distinct(piece => piece.part()) }
  claim if succeeds {
    every part: Part {
      if is_reached(surface, frame, start, part) { has_piece(result, part) }
    }
  }

  var search = Search { start: proof_only(start) }
  first_faces = surface.faces_at(start)
  first_heading = parts.first_heading(surface, frame, start)
  for at, face in first_faces {
    invariant have_pieces(surface, frame, search.pieces, first_faces[..at], first_heading)

    _ = search.enter(surface, frame, part_of(surface, frame, face, first_heading))
  }

  // The list grows as it's gone through, by at most two pieces for each face.
  for done in 0..2 * surface.faces.size {
    invariant identical(search.start, start) and search.is_sound(surface, frame)

    // The picture has been passed across each side of the pieces so far.
    invariant are_crossed(surface, frame, search.pieces, 3 * done)

    if done >= search.pieces.size { break }
    for k in 0..3 {
      spec before = search.pieces
      proof runs_along_edge(surface, frame, search.pieces[done], k)
      if clip.runs_along(search.pieces[done].corners, k) {
        part = search.pieces[done].part()
        side = 3 * part.face + k
        search.cross(surface, frame, side, part.heading(surface, frame, side))
      }

      proof crosses_one_more(surface, frame, before, search.pieces, done, k)
    }
  }

  proof pigeonhole_in_range(
    search.pieces,
    piece => piece.part().number(),
    -surface.faces.size,
    surface.faces.size,
  )
  proof leaves_none_out(surface, frame, start, first_faces, search.pieces)
  search.pieces
}

// Goes around a side's ring as far as the next face that has a piece. That face goes on from there
// in its turn, so an edge with many faces is only gone around once.
fn Search.cross(edit self, surface: Surface, frame: Frame, side: Int, toward: End) {
  require 0 <= side < 3 * surface.faces.size
  proved require is_reached(surface, frame, @start, part_of(surface, frame, side / 3, toward))
  proved require reach.is_in_box(surface, frame, side, toward), @is_sound(surface, frame)
  proved require has_piece(@pieces, part_of(surface, frame, side / 3, toward))

  claim @extends(old self) and @is_sound(surface, frame)
  claim succeeds or fails :box_too_small
  claim if succeeds { is_crossed(surface, frame, @pieces, side, toward) }

  var other = surface.next_side(side)
  for steps in 0..3 * surface.faces.size {
    invariant is_first_open(surface, frame, side, other, toward)
    invariant steps < edges.distance(surface.faces, side, other)

    if other == side or @enter(surface, frame, part_of(surface, frame, other / 3, toward)) { break }
    other = surface.next_side(other)
  }
}

// Gives a part its piece if it's due one, and returns whether it now has one.
fn Search.enter(edit self, surface: Surface, frame: Frame, part: Part) -> Bool {
  require 0 <= part.face < surface.faces.size
  proved require if is_open(surface, frame, part) { is_reached(surface, frame, @start, part) }
  proved require @is_sound(surface, frame), part.is_on(surface, frame)

  claim @extends(old self) and @is_sound(surface, frame)
  claim succeeds or fails :box_too_small
  claim if succeeds { result == is_open(surface, frame, part) }
  claim if succeeds {
    if result { has_piece(@pieces, part) } else { identical(@pieces, old @pieces) }
  }

  if @tried.get(part.number()) is some(was_given) { return was_given }

  found = piece_of(surface, frame, part)
  @tried[part.number()] = found is not none
  piece = found else return false
  @pieces.push(piece)
  true
}

fn piece_of(surface: Surface, frame: Frame, part: Part) -> Piece? {
  require 0 <= part.face < surface.faces.size
  proved require part.is_on(surface, frame)

  claim succeeds or fails :box_too_small
  claim if succeeds { (result is not none) == is_open(surface, frame, part) }
  claim if succeeds and result is some(piece) {
    piece.part() == part and piece.is_cut_from(surface, frame)
  }

  Part { face, end } = part
  if frame.touches_axis(surface.corners(face)) { return none }
  facing = facing_of(surface, frame, face)
  if facing.stops_picture(surface.given_corners(face)) { return none }

  // A face that reaches this far is beyond what clipping can work with.
  places = frame.places(surface.corners(face), end)
  if not places.all(geometry.is_in_range) { fail Problem.box_too_small }

  corners = clip.to_box(places)
  if corners.is_empty() { none } else { Piece { face, end, facing, corners } }
}
