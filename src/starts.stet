// Decides whether a start is on an edge or a vertex, given that its weights were rounded.

import ./clip
import ./geometry
import ./projector { Frame }
import ./surface { Anchor, Surface, weight_slack }

// Puts a start that's nearly on an edge or a vertex right on it, so that the patch begins on each
// face there. On a large face, that spot may be outside the box, and then the start stays off it.
internal fn settle(surface: Surface, frame: Frame, start: Anchor) -> Anchor {
  proved require surface.holds(start)

  claim result.face == start.face
  claim if is_in_box(surface, frame, start) { is_in_box(surface, frame, result) }

  // A start that's well inside its face isn't put on an edge, and so can't begin on another face.
  claim every k in 0..3 {
    if start.weights[k] > 1e-4 { result.weights[k] > 0.0 }
  }

  // One that's exactly on an edge stays there.
  claim every k in 0..3 {
    if start.weights[k] <= 0.0 and start.weights[0] == 1.0 - start.weights[1] - start.weights[2] {
      result.weights[k] <= 0.0
    }
  }

  // The weights may not quite add up to 1, and a start's position goes by the last two.
  [_, v, w] = start.weights
  var settled = Anchor { face: start.face, weights: [1.0 - v - w, v, w] }
  heaviest = geometry.heavy_corner(start.weights)
  for k in 0..3 {
    invariant every j in 0..3 {
      if start.weights[j] > 1e-4 { settled.weights[j] > 0.0 }
    }

    if start.weights[k] > weight_slack or settled.weights[k] <= 0.0 { continue }

    var moved = settled
    moved.weights[heaviest] += moved.weights[k]
    moved.weights[k] = 0.0
    if is_in_box(surface, frame, moved) { settled = moved }
  }

  settled
}

internal fn is_in_box(surface: Surface, frame: Frame, start: Anchor) -> Bool {
  require 0 <= start.face < surface.faces.size

  clip.is_in_box(frame.place(surface.point_at(start)))
}
