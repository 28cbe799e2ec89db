type Vertex = Int where 0 <= it < 5

expect link_half_edges([[0, 1, 2], [2, 1, 3]], 4) == [5, 1, 2, 3, 4, 0]

test "a ring has each half-edge along its edge once, and no other" (drawn: List<[Vertex; 3]>) {
  faces = drawn.map(face => [Int(face[0]), Int(face[1]), Int(face[2])])
  next = link_half_edges(faces, each(5, 1 << 40))
  half_edges = List.filled_by(3 * faces.size, half_edge => half_edge)
  for half_edge in half_edges {
    var ring: List<Int> = [half_edge], other = next[half_edge]
    while other != half_edge {
      ring.push(other)
      other = next[other]
    }

    expect ring.sorted()
      == half_edges.filter(each => edge_of(faces, each) == edge_of(faces, half_edge))
  }
}

test "faces are linked on a mesh with billions of vertices" {
  count = each(1 << 31, (1 << 31) + 1, 1 << 40)
  [a, b, c, d] = [count - 4, count - 3, count - 2, count - 1]
  expect link_half_edges([[a, b, c], [c, b, d]], count) == [5, 1, 2, 3, 4, 0]
}
