// Finds which vertices are copies of which, for welding.

import ./geometry { Vec3, are_in_range }

// For each vertex, the first that's at exactly its position.
internal fn exact(positions: [Vec3]) -> List<Int> {
  claim result.size == positions.size and every at, first in result { 0 <= first <= at }
  claim if are_in_range(positions) {
    every vertex, first in result { is_first_copy(positions, first, vertex) }
  }

  var by_position = Map<(u64, u64, u64), Int>(), first = List<Int>()
  for vertex, position in positions {
    invariant every key, at in by_position { 0 <= at < vertex and key_of(positions[at]) == key }
    invariant every at in 0..vertex { by_position.get(key_of(positions[at])) == first[at] }
    invariant every at in 0..vertex { 0 <= first[at] <= at }

    first.push(by_position.get_or_insert(key_of(position), vertex))
  }

  prove every one in positions {
    every other in positions {
      if are_in_range(positions) { (key_of(one) == key_of(other)) == (one == other) }
    }
  }

  first
}

// Adding 0 turns -0 into 0, whose bits differ.
fn key_of(position: Vec3) -> (u64, u64, u64) {
  ((position.x + 0.0).bits(), (position.y + 0.0).bits(), (position.z + 0.0).bits())
}

internal spec fn is_first_copy(positions: [Vec3], first: Int, vertex: Int) -> Bool {
  0 <= first <= vertex < positions.size
    and positions[first] == positions[vertex]
    and every earlier in 0..first { positions[earlier] != positions[vertex] }
}

// For each vertex, the lowest-numbered first copy that's at most `distance` away, or else itself.
internal fn within(positions: [Vec3], distance: F64) -> List<Int> {
  // Only first copies are filed. They're over `distance` apart, so no cell can hold many.
  var grid = Map<Cell, List<Int>>(), first = List<Int>()
  for vertex, position in positions {
    var lowest = vertex
    low = cell_of(position.map(coordinate => coordinate - distance), distance)
    high = cell_of(position.map(coordinate => coordinate + distance), distance)
    for x in low.0..=high.0 {
      for y in low.1..=high.1 {
        for z in low.2..=high.2 {
          filed = grid.get((x, y, z)) else continue
          for other in filed {
            if other < lowest and is_near(positions[other], position, distance) { lowest = other }
          }
        }
      }
    }

    if lowest == vertex {
      grid.get_or_insert(cell_of(position, distance), []).push(vertex)
    }

    first.push(lowest)
  }

  first
}

// A length under `tiny` is magnified before it's squared, or the square could round to 0. A power
// of two adds no rounding.
const tiny = 1e-100
const magnifier = 2.0.powi(600)

// The tests of each coordinate round as the search's bounds do, so it can't miss a point that's
// near.
fn is_near(point: Vec3, center: Vec3, distance: F64) -> Bool {
  scale = if distance < tiny { magnifier } else { 1.0 }
  center.x - distance <= point.x <= center.x + distance
    and center.y - distance <= point.y <= center.y + distance
    and center.z - distance <= point.z <= center.z + distance
    and ((point - center) * scale).length() <= distance * scale
}

type Cell = (Int, Int, Int)

fn cell_of(point: Vec3, distance: F64) -> Cell {
  (slab_of(point.x, distance), slab_of(point.y, distance), slab_of(point.z, distance))
}

// Floats near this multiple of a distance are from 4 to 8 times that distance apart.
const coarse = 2.0.powi(55)

// Numbers the grid's slabs along one axis, in order and with no gaps. Adding a large float rounds a
// coordinate to its slab, and the sum's bits count the slabs. Dividing by the distance instead
// would overflow where it's tiny. Here the slabs just widen, to hold a float or two each.
fn slab_of(coordinate: F64, distance: F64) -> Int {
  large = coarse * distance
  count = Int((large + coordinate.abs()).bits()) - Int(large.bits())
  if coordinate < 0.0 { -count } else { count }
}
