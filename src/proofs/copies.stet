// The rule for welding within a distance, and why a search of the grid follows it.

part of copies

spec fn is_distance(distance: F64) -> Bool { 0.0 < distance <= 1e50 }

// Whether `first` is the lowest-numbered vertex that `vertex` may copy, or itself if there's none.
internal spec fn is_first_copy_within(
  positions: [Vec3],
  faces: [Face],
  distance: F64,
  first: Int,
  vertex: Int,
) -> Bool {
  (first == vertex or may_copy(positions, faces, distance, first, vertex))
    and every earlier in 0..first { not may_copy(positions, faces, distance, earlier, vertex) }
}

// Whether `first` comes earlier, is at most the distance away, is in use and isn't itself a copy.
spec fn may_copy(positions: [Vec3], faces: [Face], distance: F64, first: Int, vertex: Int) -> Bool {
  0 <= first < vertex < positions.size
    and is_within_spec(positions[first], positions[vertex], distance)
    and is_original(positions, faces, distance, first)
}

spec fn is_original(positions: [Vec3], faces: [Face], distance: F64, vertex: Int) -> Bool {
  decreases vertex

  0 <= vertex < positions.size and is_used(faces, vertex) and every earlier in 0..vertex {
    not is_within_spec(positions[earlier], positions[vertex], distance)
      or not is_original(positions, faces, distance, earlier)
  }
}

// What "at most that far away" means in F64.
spec fn is_within_spec(point: Vec3, center: Vec3, distance: F64) -> Bool {
  scale = if distance < 1e-100 { magnifier } else { 1.0 }
  is_in_cube(point, center, distance) and ((point - center) * scale).length() <= distance * scale
}

spec fn is_in_cube(point: Vec3, center: Vec3, distance: F64) -> Bool {
  center.x - distance <= point.x <= center.x + distance
    and center.y - distance <= point.y <= center.y + distance
    and center.z - distance <= point.z <= center.z + distance
}

// Whether two points are no farther apart than the distance, but for rounding. This measures in
// distances, so no slip in `is_within_spec` can hide here. The prover can't follow the squares of
// those beyond this range.
internal spec fn is_no_farther(one: Vec3, other: Vec3, distance: F64) -> Bool {
  opaque
  if 1e-25 <= distance <= 1e25 { ((one - other) / distance).length() <= 1.0 + 1e-14 }
}

internal proof fn stays_near(
  positions: [Vec3],
  faces: [Face],
  distance: F64,
  first: Int,
  vertex: Int,
) {
  require are_in_range(positions), is_distance(distance), 0 <= vertex < positions.size
  require is_first_copy_within(positions, faces, distance, first, vertex)

  claim is_no_farther(positions[first], positions[vertex], distance)

  if 1e-25 <= distance <= 1e25 {
    if first != vertex { unmagnified(positions[first], positions[vertex], distance) }
    measures_in_distances(positions[first] - positions[vertex], distance)
  }
}

proof fn unmagnified(point: Vec3, center: Vec3, distance: F64) {
  require 1e-25 <= distance, is_within_spec(point, center, distance)

  claim (point - center).length() <= distance

  offset = point - center
  prove (offset * 1.0).length() <= distance * 1.0
  prove identical(offset * 1.0, offset)
}

proof fn measures_in_distances(offset: Vec3, distance: F64) {
  require 1e-25 <= distance <= 1e25, offset.length() <= distance

  claim (offset / distance).length() <= 1.0 + 1e-14

  square = offset.length_squared()
  prove square <= 2e50
  bounds_coordinate(offset.x, square, distance)
  bounds_coordinate(offset.y, square, distance)
  bounds_coordinate(offset.z, square, distance)
  divides_square(offset, distance)
}

proof fn divides_square(offset: Vec3, distance: F64) {
  require 1e-25 <= distance <= 1e25, offset.length() <= distance
  require offset.x.abs() <= 2.0 * distance, offset.y.abs() <= 2.0 * distance
  require offset.z.abs() <= 2.0 * distance

  claim (offset / distance).length_squared() <= 1.0 + 1e-14
}

proof fn bounds_coordinate(x: F64, square: F64, distance: F64) {
  require 1e-25 <= distance <= 1e25, x * x <= square <= 2e50, square.sqrt() <= distance

  claim x.abs() <= 2.0 * distance

  prove x.abs() <= 2e25
  prove (x / distance) * (x / distance) <= 1.2
  prove (x / distance).abs() <= 1.5
}

// Whether the grid has just the originals among the first `count` vertices, each in its own cell.
spec fn holds_first_copies(
  grid: Grid,
  positions: [Vec3],
  faces: [Face],
  distance: F64,
  count: Int,
) -> Bool {
  count <= positions.size
    and every _, filed in grid {
      every vertex in filed {
        0 <= vertex < count and is_original(positions, faces, distance, vertex)
      }
    }
    and every vertex in 0..count {
      if is_original(positions, faces, distance, vertex) {
        grid.get(cell_of(positions[vertex], distance)) is some(filed) and filed.has(vertex)
      }
    }
}

// Whether a search that has come as far as the cell `end` has missed nothing lower than `lowest`.
spec fn is_lowest_before(
  end: (Int, Int, Int),
  positions: [Vec3],
  faces: [Face],
  distance: F64,
  lowest: Int,
  vertex: Int,
) -> Bool {
  (lowest == vertex or may_copy(positions, faces, distance, lowest, vertex))
    and every earlier in 0..lowest {
      if may_copy(positions, faces, distance, earlier, vertex) {
        cell_of(positions[earlier], distance) >= end
      }
    }
}

spec fn is_between(low: Cell, cell: Cell, high: Cell) -> Bool {
  low.0 <= cell.0 <= high.0 and low.1 <= cell.1 <= high.1 and low.2 <= cell.2 <= high.2
}

proof fn slabs_in_order(low: F64, high: F64, distance: F64) {
  require is_distance(distance), -1e51 <= low <= high <= 1e51

  claim slab_of(low, distance) <= slab_of(high, distance)

  large = coarse * distance
  ranks_in_order(large, large + low.abs())
  ranks_in_order(large, large + high.abs())
  if low >= 0.0 { ranks_in_order(large + low.abs(), large + high.abs()) }
  if high < 0.0 { ranks_in_order(large + high.abs(), large + low.abs()) }
}

proof fn ranks_in_order(low: F64, high: F64) {
  require 0.0 <= low <= high

  claim rank_of(low) <= rank_of(high)
}
