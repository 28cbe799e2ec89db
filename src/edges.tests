type Vertex = Int where 0 <= it < 5

expect link_sides([[0, 1, 2], [2, 1, 3]], 4) == [5, 1, 2, 3, 4, 0]

test "a side's ring has each side along its edge once, and no other" (drawn: List<[Vertex; 3]>) {
  faces = drawn.map(face => [Int(face[0]), Int(face[1]), Int(face[2])])
  next = link_sides(faces, each(5, 1 << 40))
  sides = List.filled_by(3 * faces.size, side => side)
  for side in sides {
    var ring: List<Int> = [side], other = next[side]
    while other != side {
      ring.push(other)
      other = next[other]
    }

    expect ring.sorted() == sides.filter(each => edge_of(faces, each) == edge_of(faces, side))
  }
}

test "faces are linked on a mesh with billions of vertices" {
  count = each(1 << 31, (1 << 31) + 1, 1 << 40)
  [a, b, c, d] = [count - 4, count - 3, count - 2, count - 1]
  expect link_sides([[a, b, c], [c, b, d]], count) == [5, 1, 2, 3, 4, 0]
}
