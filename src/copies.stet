// Finds which vertices are copies of which, for welding. A vertex that no face uses takes no part,
// and is left as its own first copy.

part proofs/copies

import ./geometry { Face, Vec3, are_in_range, is_used }

// For each vertex, whether a face uses it.
fn uses(faces: [Face], vertex_count: Size) -> List<Bool> {
  proved require every face in faces { geometry.is_among(face, vertex_count) }

  claim result.size == vertex_count
    and every vertex, is_in_use in result { is_in_use == is_used(faces, vertex) }

  var used = List.filled(vertex_count, false)
  for [a, b, c] in faces {
    used[a] = true
    used[b] = true
    used[c] = true
  }

  used
}

// For each vertex, the first that's at exactly its position.
internal fn exact(positions: [Vec3], faces: [Face]) -> List<Int> {
  proved require every face in faces { geometry.is_among(face, positions.size) }

  claim result.size == positions.size and every at, first in result { 0 <= first <= at }
  claim if are_in_range(positions) {
    every vertex, first in result {
      if is_used(faces, vertex) { is_first_copy(positions, faces, first, vertex) }
    }
  }

  used = uses(faces, positions.size)
  var by_position = Map<(u64, u64, u64), Int>(), first = List<Int>()
  for vertex, position in positions {
    invariant every key, at in by_position {
      0 <= at < vertex and used[at] and key_of(positions[at]) == key
    }

    invariant every at in 0..vertex {
      if used[at] { by_position.get(key_of(positions[at])) == first[at] }
    }

    first.push(
      if used[vertex] { by_position.get_or_insert(key_of(position), vertex) } else { vertex }
    )
  }

  prove every one in positions {
    every other in positions {
      if are_in_range(positions) { (key_of(one) == key_of(other)) == (one == other) }
    }
  }

  first
}

// Adding 0 turns -0 into 0, whose bits differ.
fn key_of(position: Vec3) -> (u64, u64, u64) {
  ((position.x + 0.0).bits(), (position.y + 0.0).bits(), (position.z + 0.0).bits())
}

internal spec fn is_first_copy(positions: [Vec3], faces: [Face], first: Int, vertex: Int) -> Bool {
  0 <= first <= vertex < positions.size
    and is_used(faces, first)
    and positions[first] == positions[vertex]
    and every earlier in 0..first {
      not is_used(faces, earlier) or positions[earlier] != positions[vertex]
    }
}

// For each vertex, the lowest-numbered first copy that's at most `distance` away, or else itself.
internal fn within(positions: [Vec3], faces: [Face], distance: F64) -> List<Int> {
  proved require are_in_range(positions), is_distance(distance)
  proved require every face in faces { geometry.is_among(face, positions.size) }

  claim result.size == positions.size and every at, first in result { 0 <= first <= at }
  claim every vertex, first in result {
    if is_used(faces, vertex) {
      is_used(faces, first) and is_first_copy_within(positions, faces, distance, first, vertex)
    }
  }

  claim every vertex, first in result {
    if is_used(faces, vertex) { is_no_farther(positions[first], positions[vertex], distance) }
  } by {
    stays_near(positions, faces, distance, first, vertex)
  }

  used = uses(faces, positions.size)

  // Only first copies are filed. They're over `distance` apart, so no cell can hold many.
  var grid = Grid(), first = List<Int>()
  for vertex, position in positions {
    invariant first.size == vertex and holds_first_copies(grid, positions, faces, distance, vertex)

    // What's been found for the earlier vertices stands, since the rule never looks at later ones.
    invariant every at, found in first {
      if used[at] { is_first_copy_within(positions, faces, distance, found, at) }
    }

    if not used[vertex] {
      first.push(vertex)
      continue
    }

    lowest = search(grid, positions, faces, distance, vertex)
    if lowest == vertex {
      grid.get_or_insert(cell_of(position, distance), []).push(vertex)
    }

    first.push(lowest)
  }

  first
}

// Looks for a vertex's first copy in each cell that's within the distance of it.
fn search(grid: Grid, positions: [Vec3], faces: [Face], distance: F64, vertex: Int) -> Int {
  proved require are_in_range(positions), is_distance(distance), 0 <= vertex < positions.size
  proved require holds_first_copies(grid, positions, faces, distance, vertex)

  claim is_first_copy_within(positions, faces, distance, result, vertex)

  position = positions[vertex]
  low = cell_of(position.map(coordinate => coordinate - distance), distance)
  high = cell_of(position.map(coordinate => coordinate + distance), distance)
  prove every point in positions {
    if is_within_spec(point, position, distance) { is_between(low, cell_of(point, distance), high) }
  } by {
    slabs_in_order(position.x - distance, point.x, distance)
    slabs_in_order(position.y - distance, point.y, distance)
    slabs_in_order(position.z - distance, point.z, distance)
    slabs_in_order(point.x, position.x + distance, distance)
    slabs_in_order(point.y, position.y + distance, distance)
    slabs_in_order(point.z, position.z + distance, distance)
  }

  var lowest = vertex
  for x in low.0..high.0 + 1 {
    invariant is_lowest_before((x, low.1, low.2), positions, faces, distance, lowest, vertex)

    for y in low.1..high.1 + 1 {
      invariant is_lowest_before((x, y, low.2), positions, faces, distance, lowest, vertex)

      for z in low.2..high.2 + 1 {
        invariant is_lowest_before((x, y, z), positions, faces, distance, lowest, vertex)

        filed = grid.get((x, y, z)) else continue
        for at, other in filed {
          invariant is_lowest_before((x, y, z), positions, faces, distance, lowest, vertex)
          invariant every done in filed[..at] {
            lowest <= done or not is_within_spec(positions[done], position, distance)
          }

          prove 0 <= other < vertex and is_original(positions, faces, distance, other)
          if other < lowest and is_within(positions[other], position, distance) { lowest = other }
        }
      }
    }
  }

  lowest
}

// With a distance under `tiny`, lengths are magnified, or their squares could round to 0. A power
// of two adds no rounding.
const tiny = 1e-100
const magnifier = 2.0.powi(600)

// The tests of each coordinate round just as the bounds in `search` do, so that the answer never
// depends on the grid.
fn is_within(point: Vec3, center: Vec3, distance: F64) -> Bool {
  claim result == is_within_spec(point, center, distance)

  scale = if distance < tiny { magnifier } else { 1.0 }
  center.x - distance <= point.x <= center.x + distance
    and center.y - distance <= point.y <= center.y + distance
    and center.z - distance <= point.z <= center.z + distance
    and ((point - center) * scale).length() <= distance * scale
}

type Cell = (Int, Int, Int)
type Grid = Map<Cell, List<Int>>

fn cell_of(point: Vec3, distance: F64) -> Cell {
  (slab_of(point.x, distance), slab_of(point.y, distance), slab_of(point.z, distance))
}

// Floats near this multiple of a distance are from 4 to 8 times that distance apart.
const coarse = F64(1 << 55)

// Numbers the grid's slabs along one axis, in order and with no gaps. Adding a large float rounds a
// coordinate to its slab, and the sum's rank counts the slabs. Dividing by the distance instead
// would overflow where it's tiny. Here the slabs just widen, to hold a float or two each.
fn slab_of(coordinate: F64, distance: F64) -> Int {
  claim never panics

  large = coarse * distance
  count = rank_of(large + coordinate.abs()) - rank_of(large)
  if coordinate < 0.0 { -count } else { count }
}

// How many floats there are from 0 up to this size.
fn rank_of(size: F64) -> Int {
  claim never panics
  claim 0 <= result < Int.max_value()

  Int(size.abs().bits())
}
