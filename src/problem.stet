// Why a call was refused.

pub type Problem =
  | bad_position(Int)  // The vertex.
  | bad_face(Int)      // The face.

pub Problem is Shown {
  fn text(self) -> Text {
    match self {
      :bad_position(vertex) => "vertex {vertex} has a coordinate that isn't from -1e50 to 1e50"
      :bad_face(face) => "face {face} names a vertex that the mesh doesn't have"
    }
  }
}
