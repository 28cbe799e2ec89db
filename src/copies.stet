// Finds which vertices are copies of which, for welding.

import ./geometry { Vec3, are_in_range }

// For each vertex, the first that's at exactly its position.
internal fn exact(positions: [Vec3]) -> List<Int> {
  claim result.size == positions.size and every at, first in result { 0 <= first <= at }
  claim if are_in_range(positions) {
    every vertex, first in result { is_first_copy(positions, first, vertex) }
  }

  var by_position = Map<(u64, u64, u64), Int>(), first = List<Int>()
  for vertex, position in positions {
    invariant every key, at in by_position { 0 <= at < vertex and key_of(positions[at]) == key }
    invariant every at in 0..vertex { by_position.get(key_of(positions[at])) == first[at] }
    invariant every at in 0..vertex { 0 <= first[at] <= at }

    first.push(by_position.get_or_insert(key_of(position), vertex))
  }

  prove every one in positions {
    every other in positions {
      if are_in_range(positions) { (key_of(one) == key_of(other)) == (one == other) }
    }
  }

  first
}

// Adding 0 turns -0 into 0, whose bits differ.
fn key_of(position: Vec3) -> (u64, u64, u64) {
  ((position.x + 0.0).bits(), (position.y + 0.0).bits(), (position.z + 0.0).bits())
}

internal spec fn is_first_copy(positions: [Vec3], first: Int, vertex: Int) -> Bool {
  0 <= first <= vertex < positions.size
    and positions[first] == positions[vertex]
    and every earlier in 0..first { positions[earlier] != positions[vertex] }
}
