// Why a call was refused.

pub type Problem =
  | bad_position(Int)  // The vertex.
  | bad_face(Int)      // The face.
  | bad_point
  | no_faces
  | bad_anchor
  | bad_size
  | bad_direction
  | bad_up
  | bad_fade
  | box_too_small
  | start_outside_box
  | start_turned_away
  | nothing_covered
  | wrong_vertex_count(Int)  // How many the mesh has.
  | too_wide
  | bad_distance

pub Problem is Shown {
  fn text(self) -> Text {
    match self {
      :bad_position(vertex) => "vertex {vertex} has a coordinate that isn't from -1e50 to 1e50"
      :bad_face(face) => "face {face} names a vertex that the mesh doesn't have"
      :bad_point => "the point or center has a coordinate that isn't from -1e50 to 1e50"
      :no_faces => "the mesh has no faces"
      :bad_anchor => "an anchor needs a face of the mesh, and weights from 0 to 1 that add up to 1"
      :bad_size => "the box's width, height and depth have to be from 1e-50 to 1e50"
      :bad_direction => "the direction has to be finite, and not zero"
      :bad_up => "up has to be finite, not zero, and not parallel to the direction"
      :bad_fade => "the fade needs 0 <= start_degrees <= end_degrees <= 90, and end_degrees above 0"
      :box_too_small => "a side of the box is under 1e-12 of its center's or the mesh's coordinates"
      :start_outside_box => "the starting point isn't in the box"
      :start_turned_away => "the starting point is on a face that's turned away too steeply"
      :nothing_covered => "the surface has no area inside the box at the starting point"
      :wrong_vertex_count(count) => "there has to be one position for each of {count} vertices"
      :too_wide => "the wrap is wider than all the way round, at its start's distance from the axis"
      :bad_distance => "the distance to weld within has to be a number from 0 to 1e50"
    }
  }
}
