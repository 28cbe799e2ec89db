# stickers

Puts labels, paint marks and highlights on a curved triangle mesh. You give it a mesh, a starting
point and a projection box. It spreads across connected faces, clips each to the box and fades the
steep ones. You get a small mesh with picture coordinates, whose vertices are weights on your
triangles, so that it follows them when they move.

Add it to your program with `stet add DIR local/stickers`, where DIR is this folder.

```stet
import local/stickers { Projector, Surface }
import vectors { vec3 }

fn main() {
  // A roof of two faces. They run counterclockwise as seen from outside.
  roof = Surface.new(
    [vec3(0.0, -2.0, 1.0), vec3(0.0, 2.0, 1.0), vec3(-2.0, 0.0, 0.0), vec3(2.0, 0.0, 0.0)],
    [[0, 1, 2], [1, 0, 3]],
  )

  start = roof.nearest(vec3(0.0, 0.0, 5.0))
  patch = stickers.cut(roof, start, Projector {
    center: roof.position(start),
    direction: vec3(0.0, 0.0, -1.0),
    up: vec3(0.0, 1.0, 0.0),
    width: 1.0,
    height: 1.0,
    depth: 1.0,
  })

  // This prints "4 triangles on 6 vertices", since both sides share the two on the ridge.
  Console.print("{patch.triangles.size} triangles on {patch.vertices.size} vertices")

  // When the mesh moves, there's no need to cut again.
  steeper = roof.positions.map(p => vec3(p.x, p.y, 3.0 * p.z))
  for at, p in patch.follow(steeper) {
    uv = patch.vertices[at].uv
    Console.print("({uv.x}, {uv.y}) of the picture is at ({p.x}, {p.y}, {p.z})")
  }
}
```

To see one drawn, run `stet build demo/main.stet -o tmp/demo && tmp/demo`. It writes sticker.bmp,
which shows a label on a vase, before and after the vase is bent.

## Calls

| Call | What it does |
|-|-|
| `Surface.new(positions, faces)` | Checks a mesh and finds each face's neighbors. Do it once for each mesh. |
| `Surface.welded(positions, faces)` | The same, but vertices at exactly the same position count as one. **Use it for a model that's split at its texture seams or hard edges,** or a patch will stop there. |
| `surface.nearest(point)` | Returns the nearest `Anchor`, which is a face and three weights. You can also make one from your own ray cast. |
| `surface.position(anchor)` | Says where an anchor is. |
| `surface.move_to(positions)` | Sets the pose that later patches are cut from. |
| `stickers.cut(surface, start, projector)` | Returns the `Patch`. |
| `patch.follow(positions)` | Places the patch's vertices on any pose of the mesh. |

Each fails with a `Problem` that says what's wrong. `cut` never returns an empty patch. It fails if
the start is outside the box, is turned away, or has nothing around it to cover.

## Drawing a patch

- `patch.triangles` each have three `vertices`, the source `face`, and that face's `opacity`.
- `patch.vertices` each have an `anchor` on a face that the vertex is drawn on, the three `sources`
  that you gave for that face, which its weights apply to, and a `uv`, which runs from (0, 0) at the
  picture's top left to (1, 1) at its bottom right.
- `patch.vertex_opacities` is the fade averaged at each vertex, which looks better on a smooth mesh.
- A face starts to fade when it's turned 60 degrees from the projector, and is left out from 85. To
  change that, give the projector `fade: Fade { start_degrees: 45.0, end_degrees: 80.0 }`.
- The patch lies exactly on the mesh, so draw it with a depth bias, or lift it along its normals.
  `patch.follow(vertex_normals)` blends those from your mesh's.

## Welded seams

The pieces on the two sides of a seam share their vertices there, so a patch has no crack. **A
shared vertex can follow only one side, and follows its anchor's face.**
- On a hard edge, it gets that face's normal, even in the other side's triangles.
- If the copies of a vertex move apart, it goes with that face. The other side's triangles that use
  it are then stretched off their own face.

Only `follow` and `sources` tell the copies apart. `surface.faces` names the first copy of each
vertex, which is the one with the lowest number. `cut`, `nearest` and `position` go by where that
copy is, even after a `move_to` that parts it from the others.

## Speed and limits

A cut's time depends on the patch, and not on the mesh. On a mesh of 2 million faces, `Surface.new`
takes about 0.5 s and `nearest` 25 ms. A patch of 5,000 triangles takes 5 ms. One that covers the
whole mesh takes 1.4 s to cut, with a peak of 800 MB, and 20 ms to follow. Welding that mesh from loose
faces takes about 0.5 s. test/large.stet times these.

The limits come from F64. Coordinates go up to 1e50. A box's sides go from 1e-50 to 1e50, and have to
be at least 1e-12 of the coordinates of the faces under it.

## What's proved, and what's tested

**Proved,** of every patch that `cut` returns:
- Each vertex's sources are the vertices that you gave for its anchor's face, in your order, and a
  triangle that names that face uses the vertex.
- Each triangle's vertices exist, and take all of their weight from the vertices of the face that it
  names, or from copies that are welded to those.
- That face is connected to the starting face through shared edges, which include welded seams.
- That face's normal, as computed in F64 with each welded vertex at its first copy, points against
  the projector's unit direction, and the triangle's opacity is above 0. Scaling your direction to
  that unit vector is only tested.
- No two vertices have the same weights on the same source edge or source vertex, with welded copies
  counted as one. That two neighbors work out the same weights for a cut is only tested.

It's also proved that `new` welds nothing, that `move_to` changes only the positions, and that
`welded` joins two corners exactly when the keys that it makes from their positions match. That keys
match just for equal positions, and that it's the first copy that's kept, are only tested.

**Checked on every call:** no weight in a patch is negative, and each three add up to 1 within 1e-13.

**Only tested,** mostly against a slow model, on generated meshes that are crumpled, lined up with
the box, or tangled:
- The patch covers all that it should, with no holes, overlaps or cracks, and doesn't spread by a
  path that leaves the box or crosses a face that's turned away.
- It stays in the box, and its picture coordinates and fades are right.
- A patch on a welded surface differs only in its sources from one on a mesh that's welded by hand.
- `follow`, `nearest`, `position`, that `move_to` sets the pose, which inputs are refused, and that
  no call panics.
