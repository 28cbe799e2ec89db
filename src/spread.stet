// Spreads from the starting faces across the edges that are inside the box.

part proofs/spread

import ./angles { End }
import ./around
import ./clip { Corner }
import ./edges { are_along_one_edge }
import ./frame { Frame }
import ./geometry
import ./lists { starts_with }
import ./parts { Part, part_of }
import ./places { places_of }
import ./problem { Problem }
import ./reach { is_open, is_reached }
import ./surface { Anchor, Surface }
import ./turning { Facing, facing_of, is_sliver_or_degenerate }

// A part of a face that the picture has reached, and what there is of it in the box.
internal data Piece { face: Int, end: End?, facing: Facing, corners: List<Corner> }

internal fn Piece.part(self) -> Part { Part { face: @face, end: @end } }

type Search {
  start: ProofOnly<Anchor>,
  pieces: List<Piece> = [],

  // The number of each part that has its piece, or is found to be due none. It's a Set, so that a
  // small patch costs no more on a large mesh.
  tried: Set<Int> = Set(),

  // The ways in which edges with many faces have been crossed.
  crossings: Set<Crossing> = Set(),
}

// Half-edges that agree in all of this lead to the same parts.
data Crossing { edge: (Int, Int), tail: Int, is_sliver_or_degenerate: Bool, toward: End }

fn Crossing.new(surface: Surface, half_edge: Int, toward: End) -> Crossing {
  require 0 <= half_edge < 3 * surface.faces.size

  Crossing {
    edge: edges.edge_of(surface.faces, half_edge),
    tail: edges.tail_of(surface.faces, half_edge),
    is_sliver_or_degenerate: is_sliver_or_degenerate(surface, half_edge / 3),
    toward,
  }
}

// Whether a piece is its face's part of the box, and only shows if it faces the projector.
internal spec fn Piece.is_cut_from(self, surface: Surface, frame: Frame) -> Bool {
  opaque
  0 <= @face < surface.faces.size
    and places.is_off_axis(surface, frame, @part())
    and identical(@facing, facing_of(surface, frame, @face))
    and (@facing is not :away or geometry.is_sliver_spec(surface.given_corners(@face)))
    and geometry.are_in_range(places_of(surface, frame, @part()))
    and clip.is_piece_of(@corners, places_of(surface, frame, @part()))
    and every corner in @corners { places.is_cut_from(corner, surface, frame, @part()) }
    and if @facing is :toward(opacity) {
      0.0 < opacity <= 1.0
        and frame.sees_front_of(surface.given_corners(@face))
        and not turning.reads_backward(surface, frame, @face)
        and geometry.are_distinct_spec(surface.faces[@face])
    }
}

internal spec fn Piece.is_sound(self, surface: Surface, frame: Frame, start: Anchor) -> Bool {
  0 <= @face < surface.faces.size
    and @is_cut_from(surface, frame)
    and is_reached(surface, frame, start, @part())
}

internal spec fn Piece.is_polygon_on(self, surface: Surface) -> Bool {
  0 <= @face < surface.faces.size
    and @corners.size >= 3
    and every corner in @corners { corner.is_sound() }
}

internal spec fn has_piece(pieces: [Piece], part: Part) -> Bool {
  any piece in pieces { piece.part() == part }
}

// Returns the pieces breadth first. A start on an edge or a vertex works the same whichever of the
// faces there it names.
internal fn from_anchor(surface: Surface, frame: Frame, start: Anchor) -> List<Piece> {
  require 0 <= start.face < surface.faces.size

  claim succeeds or fails :box_too_small
  claim if succeeds {
    every piece in result { piece.is_sound(surface, frame, start) }
  }

  claim if succeeds { result.all_distinct(piece => piece.part()) }
  claim if succeeds {
    every part: Part {
      if is_reached(surface, frame, start, part) { has_piece(result, part) }
    }
  }

  var search = Search { start: proof_only(start) }
  first_faces = surface.faces_at(start)
  first_heading = parts.first_heading(surface, frame, start)
  for at, face in first_faces {
    invariant have_pieces(surface, frame, search.pieces, first_faces[..at], first_heading)

    search.enter(surface, frame, part_of(surface, frame, face, first_heading), across: none)
  }

  // The list grows as it's gone through, by at most two pieces for each face.
  for done in 0..2 * surface.faces.size {
    invariant identical(search.start, start) and search.is_sound(surface, frame)

    // The picture has been passed across each half-edge of the pieces so far.
    invariant are_crossed(surface, frame, search.pieces, 3 * done)

    if done >= search.pieces.size { break }
    for k in 0..3 {
      spec before = search.pieces
      proof runs_along_edge(surface, frame, search.pieces[done], k)
      if clip.runs_along(search.pieces[done].corners, k) {
        part = search.pieces[done].part()
        half_edge = 3 * part.face + k
        search.cross(surface, frame, half_edge, part.heading(surface, frame, half_edge))
      }

      proof crosses_one_more(surface, frame, before, search.pieces, done, k)
    }
  }

  proof pigeonhole_in_range(
    search.pieces,
    piece => piece.part().number(),
    -surface.faces.size,
    surface.faces.size,
  )
  proof leaves_none_out(surface, frame, start, first_faces, search.pieces)
  search.pieces
}

// A two-sided sheet has this many faces along an edge.
const max_usual_ring = 4

// Goes around a half-edge's ring, and enters each face there that's on the same side of the sheet.
// A long ring isn't gone around twice in the same way, or the time would grow with its square.
fn Search.cross(edit self, surface: Surface, frame: Frame, half_edge: Int, toward: End) {
  require 0 <= half_edge < 3 * surface.faces.size
  proved require is_reached(surface, frame, @start, part_of(surface, frame, half_edge / 3, toward))
  proved require reach.is_edge_in_box(surface, frame, half_edge, toward), @is_sound(surface, frame)
  proved require has_piece(@pieces, part_of(surface, frame, half_edge / 3, toward))

  claim if succeeds { @extends(old self) and @is_sound(surface, frame) }
  claim succeeds or fails :box_too_small
  claim if succeeds { is_crossed(surface, frame, @pieces, half_edge, toward) }

  var other = surface.next_half_edge(half_edge)
  for steps in 0..3 * surface.faces.size {
    invariant are_along_one_edge(surface.faces, half_edge, other)
    invariant @extends(old self) and @is_sound(surface, frame)
    invariant steps < edges.distance(surface.faces, half_edge, other)
    invariant every done in 0..3 * surface.faces.size {
      if edges.distance(surface.faces, half_edge, done)
          < edges.distance(surface.faces, half_edge, other) {
        is_entered(surface, frame, @pieces, half_edge, done, toward)
      }
    }

    if other == half_edge {
      proof crosses_alike(surface, frame, @pieces, half_edge, toward)
      if steps >= max_usual_ring { @crossings.add(Crossing.new(surface, half_edge, toward)) }
      return
    }

    if steps == max_usual_ring - 1 and @crossings.has(Crossing.new(surface, half_edge, toward)) {
      return
    }

    @enter(surface, frame, part_of(surface, frame, other / 3, toward), across: (half_edge, other))
    other = surface.next_half_edge(other)
  }
}

// Of two faces that run along their edge the same way, one is on the back of the other's sheet.
fn keeps_to_side(surface: Surface, from: Int, to: Int) -> Bool {
  proved require are_along_one_edge(surface.faces, from, to)

  claim result == reach.keeps_to_side_spec(surface, from, to)

  edges.tail_of(surface.faces, from) != edges.tail_of(surface.faces, to)
    or is_sliver_or_degenerate(surface, from / 3)
    or is_sliver_or_degenerate(surface, to / 3)
}

// Gives a part its piece, if it's due one. The picture either starts on it, or comes `across` from
// another face's half-edge to its own. Whether that changes sides of the sheet is asked last, since
// it's slow to work out, and most faces that it would keep out are turned away.
fn Search.enter(edit self, surface: Surface, frame: Frame, part: Part, across: (Int, Int)?) {
  spec is_let_in = if across is some((from, to)) { reach.keeps_to_side_spec(surface, from, to) }

  require 0 <= part.face < surface.faces.size
  proved require if across is some((from, to)) { are_along_one_edge(surface.faces, from, to) }
  proved require if is_let_in and is_open(surface, frame, part) {
    is_reached(surface, frame, @start, part)
  }

  proved require @is_sound(surface, frame), part.is_on(surface, frame)

  claim if succeeds { @extends(old self) and @is_sound(surface, frame) }
  claim succeeds or fails :box_too_small
  claim if succeeds and is_let_in and is_open(surface, frame, part) { has_piece(@pieces, part) }

  if @tried.has(part.number()) { return }

  if turning.facing_if_passable(surface, frame, part.face) is some(facing) {
    // This only rules out one way in. Another may keep to its side, so the part isn't marked as
    // tried. The other reasons to leave a part out hold however the picture comes to it.
    if across is some((from, to)) and not keeps_to_side(surface, from, to) { return }
    if piece_of(surface, frame, part, facing) is some(piece) { @pieces.push(piece) }
  }

  @tried.add(part.number())
  proof stay_crossed(surface, frame, old @pieces, @pieces)
}

fn piece_of(surface: Surface, frame: Frame, part: Part, facing: Facing) -> Piece? {
  require 0 <= part.face < surface.faces.size
  proved require part.is_on(surface, frame)
  proved require identical(turning.facing_if_passable(surface, frame, part.face), some(facing))

  claim succeeds or fails :box_too_small
  claim if succeeds { (result is not none) == is_open(surface, frame, part) }
  claim if succeeds and result is some(piece) {
    piece.part() == part and piece.is_cut_from(surface, frame)
  }

  Part { face, end } = part

  // A face that reaches this far is beyond what clipping can work with.
  places = frame.places(surface.first_copy_corners(face), end)
  if not places.all(geometry.is_in_range) { fail Problem.box_too_small }

  corners = clip.to_box(places)
  if corners.is_empty() { none } else { Piece { face, end, facing, corners } }
}
