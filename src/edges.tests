type Vertex = Int where 0 <= it < 5

expect link_sides([[0, 1, 2], [2, 1, 3]], 4) == [5, 1, 2, 3, 4, 0]

test "a side's ring has each side along its edge once, and no other" (drawn: List<[Vertex; 3]>) {
  faces = drawn.map(face => [Int(face[0]), Int(face[1]), Int(face[2])])
  next = link_sides(faces, 5)
  sides = List.filled_by(3 * faces.size, side => side)
  for side in sides {
    var ring: List<Int> = [side], other = next[side]
    while other != side {
      ring.push(other)
      other = next[other]
    }

    expect ring.sorted() == sides.filter(each => edge_of(faces, each) == edge_of(faces, side))
  }
}
