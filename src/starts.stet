// Decides whether a start is on an edge or a vertex, given that its weights were rounded.
//
// There are two ways to put it there, since one comes before there's a box and the other after.
// `off_axis` decides where a wrap's box goes. A corner on the axis has no angle, so even a trace of
// weight there, of either sign, has to go, and the rest are scaled to add up to 1 again. `settle`
// has a box that the start mustn't leave, so it moves one weight at a time, and keeps only the
// moves that stay inside.

import ./axis { Spindle }
import ./clip
import ./frame { Frame }
import ./geometry { Weights }
import ./surface { Anchor, Surface, weight_slack }

// The claims say that a start never loses a weight that's over this. It's ten times `weight_slack`,
// but isn't worked out from it, so that a slip there can't loosen the claims too.
internal const clear_weight = 1e-4

// A start on a face that the axis touches will only do if it's on another face too. Then it's put
// right on their edge or vertex, so that its measures are that other face's.
internal fn off_axis(surface: Surface, spindle: Spindle, start: Anchor) -> Anchor? {
  proved require surface.holds(start)

  claim if result is some(found) {
    found.face == start.face and every k in 0..3 {
      if start.weights[k] > clear_weight { found.weights[k] > 0.0 }
    }
  }

  if not spindle.touches(surface.first_copy_corners(start.face)) { return start }

  moved = Anchor { face: start.face, weights: without_slack(start.weights) }
  is_beside =
    surface.faces_at(moved).any(face => not spindle.touches(surface.first_copy_corners(face)))
  if is_beside { moved } else { none }
}

fn without_slack(weights: Weights) -> Weights {
  proved require every k in 0..3 { weights[k] <= 2.0 }

  claim every k in 0..3 {
    if weights[k] > clear_weight { result[k] > 0.0 }
  } by {
    cases k
  }

  (u, v, w) = (beyond_slack(weights[0]), beyond_slack(weights[1]), beyond_slack(weights[2]))
  [u / (u + v + w), v / (u + v + w), w / (u + v + w)]
}

fn beyond_slack(weight: F64) -> F64 {
  if weight > weight_slack { weight } else { 0.0 }
}

// Puts a start that's nearly on an edge or a vertex right on it, so that the patch begins on each
// face there. On a large face, that spot may be outside the box, and then the start stays off it.
internal fn settle(surface: Surface, frame: Frame, start: Anchor) -> Anchor {
  proved require surface.holds(start)

  claim result.face == start.face
  claim if is_start_in_box(surface, frame, start) { is_start_in_box(surface, frame, result) }

  // A start that's well inside its face isn't put on an edge, and so can't begin on another face.
  claim every k in 0..3 {
    if start.weights[k] > clear_weight { result.weights[k] > 0.0 }
  }

  // One that's exactly on an edge stays there.
  claim every k in 0..3 {
    if start.weights[k] <= 0.0 and start.weights[0] == 1.0 - start.weights[1] - start.weights[2] {
      result.weights[k] <= 0.0
    }
  }

  // The weights may not quite add up to 1, and a start's position goes by the last two.
  [_, v, w] = start.weights
  var settled = Anchor { face: start.face, weights: [1.0 - v - w, v, w] }
  heaviest = geometry.heavy_corner(start.weights)
  spec first = settled.weights
  prove start.weights[heaviest] > geometry.heavy_weight and first[heaviest] > 0.0
  prove every j in 0..3 {
    if start.weights[j] > clear_weight { first[j] > 0.0 }
  }

  for k in 0..3 {
    invariant settled.face == start.face and settled.weights[heaviest] > 0.0
    invariant if is_start_in_box(surface, frame, start) { is_start_in_box(surface, frame, settled) }
    invariant every j in 0..3 {
      j == heaviest
        or identical(settled.weights[j], first[j])
        or (start.weights[j] <= weight_slack and settled.weights[j] == 0.0)
    }

    if start.weights[k] > weight_slack or settled.weights[k] <= 0.0 { continue }

    var moved = settled
    moved.weights[heaviest] += moved.weights[k]
    moved.weights[k] = 0.0
    prove k != heaviest and moved.weights[heaviest] > 0.0
    if is_start_in_box(surface, frame, moved) { settled = moved }
  }

  settled
}

internal fn is_start_in_box(surface: Surface, frame: Frame, start: Anchor) -> Bool {
  require 0 <= start.face < surface.faces.size

  clip.is_in_box(frame.place_at(surface.first_copy_corners(start.face), start.weights))
}
