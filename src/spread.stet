// Spreads from the starting faces across the edges that are inside the box.

import ./clip { Corner }
import ./projector { Facing, Frame }
import ./surface { Surface }

// A face that the picture has reached, and the part of it that's in the box.
internal data Piece { face: Int, facing: Facing, corners: List<Corner> }

type Search {
  pieces: List<Piece> = [],

  // Whether each face that has been tried was given a piece. It's a Map, so that a small patch
  // costs no more on a large mesh.
  tried: Map<Int, Bool> = Map(),
}

// Returns the pieces breadth first, or nothing if the picture can't start on any of those faces.
internal fn from_faces(surface: Surface, frame: Frame, starts: [Int]) -> List<Piece> {
  var search = Search {}, done = 0
  for start in starts { _ = search.enter(surface, frame, start) }
  while done < search.pieces.size {
    for k in 0..3 {
      if clip.runs_along(search.pieces[done].corners, k) {
        search.cross(surface, frame, 3 * search.pieces[done].face + k)
      }
    }

    done += 1
  }

  search.pieces
}

// Goes around a side's ring as far as the next face that has a piece. That face goes on from there
// in its turn, so an edge with many faces is only gone around once.
fn Search.cross(edit self, surface: Surface, frame: Frame, side: Int) {
  var other = surface.next_side(side)
  while other != side and not @enter(surface, frame, other / 3) { other = surface.next_side(other) }
}

// Gives a face its piece if it's due one, and returns whether it now has one.
fn Search.enter(edit self, surface: Surface, frame: Frame, face: Int) -> Bool {
  if @tried.get(face) is some(has_piece) { return has_piece }

  found = piece_of(surface, frame, face)
  @tried[face] = found is not none
  piece = found else return false
  @pieces.push(piece)
  true
}

fn piece_of(surface: Surface, frame: Frame, face: Int) -> Piece? {
  [a, b, c] = surface.corners(face)
  facing = frame.facing([a, b, c])
  if facing is :away { return none }

  corners = clip.to_box([frame.place(a), frame.place(b), frame.place(c)])
  if corners.is_empty() { none } else { Piece { face, facing, corners } }
}
