// Angles round an axis, in turns. They run from -0.5 to 0.5, and those two meet at the back.

// One for each corner of a face.
internal type Angles = [F64; 3]

internal fn short_way(angle: F64) -> F64 {
  claim not result.abs() > 0.5

  // The clamp changes no answer. The prover knows no range for `atan2`, and so needs it for this.
  (angle - angle.round()).clamp(-0.5, 0.5)
}

// Whether the short way between two angles passes the back.
internal fn passes_back(from: F64, to: F64) -> Bool {
  if from < 0.0 { not to < 0.0 and to - from > 0.5 } else { to < 0.0 and from - to > 0.5 }
}

fn passes_front(from: F64, to: F64) -> Bool {
  (from < 0.0) != (to < 0.0) and not passes_back(from, to)
}

internal fn are_at_back(angles: Angles) -> Bool {
  [a, b, c] = angles
  passes_back(a, b) or passes_back(b, c) or passes_back(c, a)
}

// Whether a face's outline goes all the way round the axis.
internal fn encircle(angles: Angles) -> Bool {
  [a, b, c] = angles
  are_at_back(angles) and (passes_front(a, b) or passes_front(b, c) or passes_front(c, a))
}

// An end of the picture.
internal type End = left | right

internal spec fn End.opposite(self) -> End {
  if self is :left { :right } else { :left }
}

// The end that an angle is nearer to.
internal fn end_at(angle: F64) -> End {
  if angle < 0.0 { :left } else { :right }
}

// An angle of a face at the back, as it's reached by going round toward one end and on past it.
internal fn unrolled(angle: F64, end: End?) -> F64 {
  match (end, end_at(angle)) {
    (some(:left), :right) => angle - 1.0
    (some(:right), :left) => angle + 1.0
    else => angle
  }
}

// An edge of a face that's beside the axis passes the back exactly when the face does, and the
// edge's ends are in different halves of the picture.
internal proof fn sorts_edge(angles: Angles, i: Int, j: Int) {
  require not encircle(angles), 0 <= i < 3, 0 <= j < 3

  claim passes_back(angles[i], angles[j]) == passes_back(angles[j], angles[i])
  claim passes_back(angles[i], angles[j])
    == (are_at_back(angles) and end_at(angles[i]) != end_at(angles[j]))
}
