# stickers

This package puts a label, a paint mark or a highlight on a curved triangle mesh. You give it the
mesh, a starting point on it, and a box that says where the picture goes. It gives you a *patch*,
which is a small mesh that hugs the surface and has picture coordinates. The patch's vertices are
weights on your own triangles, so it follows them when they move.

## Putting a sticker on a mesh

Add the package to your program with `stet add DIR local/stickers`, where DIR is this folder. Then:

1. Make a `Surface` from your positions and faces. Do that once for each mesh.
2. Pick a start on it, with `nearest` or from your own ray cast.
3. Call `cut` with a `Projector`, which is the box that the picture is projected through.
4. Call `follow` to get the patch's positions, and call it again whenever the mesh moves.

```stet
import local/stickers { Projector, Surface }
import vectors { vec3 }

fn main() {
  // A roof of two faces. They run counterclockwise as seen from outside.
  roof = Surface.new(
    [vec3(0.0, -2.0, 1.0), vec3(0.0, 2.0, 1.0), vec3(-2.0, 0.0, 0.0), vec3(2.0, 0.0, 0.0)],
    [[0, 1, 2], [1, 0, 3]],
  )

  start = roof.nearest(vec3(0.0, 0.0, 5.0))
  patch = stickers.cut(roof, start, Projector {
    center: roof.position(start),
    direction: vec3(0.0, 0.0, -1.0),
    up: vec3(0.0, 1.0, 0.0),
    width: 1.0,
    height: 1.0,
    depth: 1.0,
  })

  // This prints "4 triangles on 6 vertices", since both sides share the two on the ridge.
  Console.print("{patch.triangles.size} triangles on {patch.vertices.size} vertices")

  // When the mesh moves, there's no need to cut again.
  steeper = roof.positions.map(p => vec3(p.x, p.y, 3.0 * p.z))
  for at, p in patch.follow(steeper) {
    uv = patch.vertices[at].uv
    Console.print("({uv.x}, {uv.y}) of the picture is at ({p.x}, {p.y}, {p.z})")
  }
}
```

**If your model is split at its texture seams or hard edges, use `Surface.welded`** in place of
`Surface.new`, or a patch will stop there.

To see one drawn, run `stet build demo/main.stet -o tmp/demo && tmp/demo`. It writes sticker.bmp,
which shows a label on a vase, before and after the vase is bent, and a wrap that goes all round it.

## Drawing a patch

- Each of `patch.triangles` has three `vertices`, the source `face`, and that face's `opacity`.
- Each of `patch.vertices` has a `uv`, which runs from (0, 0) at the picture's top left to (1, 1) at
  its bottom right. It also has an `anchor` on a face that it's drawn on, and the three `sources`
  that you gave for that face, which its weights apply to.
- `patch.vertex_opacities` is the fade averaged at each vertex, which looks better on a smooth mesh.
- The patch lies exactly on the mesh, so draw it with a depth bias, or lift it along its normals.
  `patch.follow(vertex_normals)` blends those from your mesh's.

## Calls

| Call | What it does |
|-|-|
| `Surface.new(positions, faces)` | Checks a mesh and finds each face's neighbors. Do it once for each mesh. |
| `Surface.welded(positions, faces)` | Does the same, but counts vertices at exactly the same position as one. |
| `Surface.welded(positions, faces, within: 1e-6)` | Does the same for seams that are a little off. |
| `surface.nearest(point)` | Returns the nearest `Anchor`, which is a face and three weights. It passes over faces with no area. You can also make one from your own ray cast. |
| `surface.position(anchor)` | Says where an anchor is. |
| `surface.move_to(positions)` | Sets the pose that later patches are cut from. |
| `stickers.cut(surface, start, projector)` | Returns the `Patch` under a flat projection. |
| `stickers.wrap(surface, start, label)` | Returns the `Patch` of a label that's wrapped round an axis. |
| `patch.follow(positions)` | Places the patch's vertices on any pose of the mesh. |

A call that's refused fails with a `Problem` that says what's wrong. `cut` and `wrap` never return
an empty patch. They fail if the start is outside the box, is on a face that's turned away and isn't
a sliver, or has nothing around it to cover.

## Where a patch goes

A patch spreads from its start across shared edges, and each face is clipped to the box.

**Steep faces fade.** A face starts to fade when it's turned 60 degrees from the projector. From 85
degrees it's *turned away*, so it's left out and stops the patch. To change those angles, give the
projector `fade: Fade { start_degrees: 45.0, end_degrees: 80.0 }`. A wrap takes the same.

**Slivers don't stop it.** A *sliver* is a face such as the flat triangle that fills a T-junction in
an F32 file. Its height over its longest edge is at most 1e-3 of that edge, and also at most 1e-6 of
the largest coordinate of its corners, ignoring sign. That goes by the corners that you gave, in the
pose that the patch is cut from. A sliver that's turned away is like a face with no area: it gets no
triangles, but a patch spreads through it and can start on it. Any other sliver gets its triangles
and its opacity as usual.

**It stays on one side of a two-sided sheet,** even in a box that's deep enough to hold a cup's far
wall. It doesn't cross an edge between two faces whose corners run along it in the same direction,
unless one of them is a sliver or has no area.

Among faces that are equally near, `nearest` picks the first that has your point in front of its
plane, by more than rounding. If none has, it picks the first. So on a leaf or a card that lists
each triangle once for each side, you get the side that your point is on.

## Wrapping a label

A flat cut stretches its picture where the surface curves away. On a bottle, a can or an arm, use a
wrap, which lies evenly however far round it goes. The rest of this page holds for both.

```stet
import local/stickers { Axis, Face, Surface, Vec3, Wrap }
import math { tau }
import vectors { vec3 }

fn main() {
  // A can of radius 1 and height 2, with eight sides.
  var positions = List<Vec3>(), faces = List<Face>()
  for side in 0..8 {
    angle = tau * F64(side) / 8.0
    positions.extend([vec3(angle.sin(), -1.0, angle.cos()), vec3(angle.sin(), 1.0, angle.cos())])
    (here, next) = (2 * side, 2 * ((side + 1) % 8))
    faces.extend([[here, next, next + 1], [here, next + 1, here + 1]])
  }

  can = Surface.new(positions, faces)
  label = stickers.wrap(can, can.nearest(vec3(0.0, 0.0, 5.0)), Wrap {
    axis: Axis { point: vec3(0.0, 0.0, 0.0), direction: vec3(0.0, 1.0, 0.0) },
    width: :all_round,  // Or a length, such as :length(1.9).
    height: 1.0,
    depth: 0.1,
  })

  // This prints "32 triangles on 34 vertices".
  Console.print("{label.triangles.size} triangles on {label.vertices.size} vertices")
}
```

Each vertex of the mesh has an angle round the axis, a height along it and a distance from it.
Across a face, all three run evenly between its corners' values, and the angle goes the short way
round. The start's three values are the middle of the box, and its distance is the radius.
- The box spans width / radius radians, the height along the axis, and the depth out from it.
- The picture's top is toward the axis's direction, and it reads left to right from outside. For a
  ring or a tunnel, add `side: :inside`. The picture then travels outward, and reads from the axis.
- `:all_round` is a full turn less a ten-millionth, so that each end keeps its own vertices. A
  length that's any wider is refused as `too_wide`.
- A face at the back can hold both ends. Each of those parts gets the picture only if a path inside
  the box reaches it, and no path crosses the gap between the ends.
- A face fades, or is turned away, by the angle between its normal and the line that runs square out
  from the axis through the average of its corners. For the inside, that line runs inward.
- On a coarse mesh, the even measures can run backward across a face. A face on which they'd mirror
  the picture counts as turned away, unless it's *thin*, which means that its height over its
  longest edge is at most a tenth of that edge.
- A face that the axis touches, within rounding, is outside the box, and so is a start that's only
  on such faces. A start on the rim of such a lid works, since it's on the can's wall too.

## Welding seams

`Surface.welded` treats the copies of a vertex as one, so a patch crosses a seam with no crack.
`surface.faces` then names the *first copy* of each vertex, which is the one with the lowest number.
A vertex that no face uses takes no part in welding. It keeps its number, and is still checked and
counted.

If a loop works out a can's last column afresh, or a file has only a few decimals, the copies aren't
at exactly the same positions. Then give a distance, in the mesh's own units:

```stet
import local/stickers { Surface }
import vectors { vec3 }

fn main() {
  // Two halves of a square. Vertices 3 and 4 were meant to be at 0 and 2.
  square = Surface.welded(
    [
      vec3(0.0, 0.0, 0.0), vec3(1.0, 0.0, 0.0), vec3(1.0, 1.0, 0.0),
      vec3(-1e-7, 0.0, 0.0), vec3(1.0, 1.0000001, 0.0), vec3(0.0, 1.0, 0.0),
    ],
    [[0, 1, 2], [3, 4, 5]],
    within: 1e-6,
  )

  // This prints "[0, 2, 5]".
  Console.print("{square.faces[1]}")
}
```

The vertices that faces use are taken in order. Each is a copy of the lowest-numbered earlier one
that's at most that far away, in a straight line, and isn't itself a copy. So a row of close
vertices doesn't all run together. A distance that isn't a number from 0 to 1e50 is refused as
`bad_distance`, and 0 is the same as giving none.

Copies can be apart after a weld within a distance, or after a `move_to`. Then:
- Where the picture falls goes by the first copies, and so do `nearest` and `position`.
- A face's shape goes by the corners that you gave it, in the pose that's cut from. That decides
  whether it has area, whether it's a sliver, which way it's turned and its opacity. But a face with
  two corners welded together has no area.

## Limits

### Any patch
- A face with no area gets no triangles, even if it opens later. So a sticker across a closed pleat
  has to be cut again once the pleat opens.
- A cutoff at 90 degrees can paint the edge-on walls of an F32 mesh, since rounding tilts them.
- `vertex_opacities` depends on how the pieces are cut into triangles. So two vertices on one
  straight ridge can get different values.

### Slivers
- At a sliver that's turned away, a patch may have a gap or an overlap that's no wider than it.
- A real wall that's as narrow as a sliver doesn't stop a patch either.
- In map coordinates, long real faces can be slivers. At 5e6 from the origin, a curb that's 0.15
  high and 200 long is one.
- With four or five decimals, a T-junction's filler can be too wide for a sliver, and stop a label.
  Welding within a distance doesn't widen what counts as a sliver.

### Two-sided sheets
- A patch can still change sides by a sliver or a face with no area, or at a start that's on an edge
  or a vertex that both sides share. It can also do so where welded copies are apart, on a face
  that's so narrow or so steep that your corners for both of its sides look at the projector.
- A point that's right on the sheet gets the side that's listed first.
- Two sides that don't coincide go by distance alone. A face that's nearer by more than rounding
  wins, whichever way it looks.
- That includes a card whose back is split along the other diagonal. Once its corners are rounded,
  as in an F32 file, the two sides no longer coincide, and about half of your points may get the far
  one. **List the same triangles for both sides.**
- Beyond a sharp crease, the nearest point may be on an inner face, since that can have your point
  in front of its plane too. The start is then on the crease. A patch begins on each face there only
  if they share the edge or are welded, and otherwise it may land on just the hidden side.

### Wraps
- The picture widens or narrows where the surface is farther from the axis, or nearer, than the
  start.
- It may be bent on large faces, and even mirrored within a thin one.
- Any other face that would mirror it is left out. That may leave a hole, which a finer mesh avoids.
- A large face fades as a whole. So a label in the middle of a wide flat wall can be faded, or
  refused as turned away, though that spot looks straight out from the axis.
- A wrap can have a hole or an overlap at a T-junction, even if its filler has no width.
- The axis touches a face only within F64's rounding, which is about 1e-14 of the largest coordinate
  of the face or of the axis's point. So on a lid whose middle is 1e-8 off the axis, as it may be in
  an F32 file, the faces that the axis just misses can get the picture, if they're in the box and
  not too steep.

### Welded seams
- A patch's vertex on a seam is shared by the pieces that meet there, and follows only its anchor's
  face. On a hard edge, it gets that face's normal, even in the other face's triangles.
- If the copies of that vertex are apart, it goes with its anchor's face. So a triangle across the
  seam may be stretched off its own face, by as much as they're apart. After a weld within a
  distance, two copies can be up to twice the distance apart.
- The picture may be mirrored, or have a gap, on a face that's no wider than the copies are apart,
  as the projector sees it.
- A patch is cut from where the first copies are, and follows the vertices that you gave. So after a
  weld within a distance, it may end up outside the box by as much as the distance.
- **Keep the distance well under your mesh's finest detail.** A face with an edge that short can
  lose its area, and separate parts whose vertices come that near are joined.
- A start on a face that's welded to a point is refused as `nothing_covered`. A ray cast on your own
  mesh can give such a start.
- A nearby vertex that's in use can keep a seam open, if it comes first and is within the distance
  of only one side of the seam.
- Rounding can decide whether two vertices are welded, if their gap is the distance to 15 digits.

### Numbers
These limits come from F64.
- Coordinates go up to 1e50.
- A box's width, height and depth go from 1e-50 to 1e50. Each has to be at least 1e-12 of the
  coordinates of its center, and of the faces under it. For a wrap, the axis's point takes the
  center's place.
- A patch may not cross an edge that's shorter than about 1e-16 of its distance from the box's
  center, or of a wrap's coordinates.

## Speed

The time that a cut or a wrap takes depends on the patch, and not on the mesh. test/large.stet
measures these times, on meshes of 2 million faces:

| Job | About how long it takes |
|-|-|
| `Surface.new` | 0.25 to 0.5 s |
| `Surface.welded`, from loose faces | 0.5 s |
| The same within a distance, whether that's tiny or huge | 0.3 to 2 s |
| `nearest` | 25 ms |
| A flat cut of 5,000 triangles | 3 ms |
| A wrap of 5,000 triangles | 6 ms |
| A flat cut that covers the whole mesh | 1.3 to 2 s, or 2 to 3 s if it's two-sided |
| A wrap that covers the whole mesh | 3 s |
| `follow`, for a patch that large | 25 ms |

Making the surface and cutting all of it needs about 800 MB at its peak.

Welding within a distance takes time in step with the mesh, but is much slower on a solid cloud of
vertices in random order, about the distance apart. A cloud of 6 million takes about 20 s. The
slowest weld that's known has 5.8 million that are packed like stacked oranges, just over the
distance apart. It has taken from 45 to 63 s when they're shuffled, and 4 s when they're in order.

## What's proved, and what's tested

What's proved holds for every input. What's tested has been tried on many.

### Proved

These hold of every patch that `cut` or `wrap` returns:
- It has at least one triangle.
- **It stays on its faces.** `follow` gives each vertex a blend of the values that you gave for the
  corners of a face that it's drawn on. No weight is negative, and the three add up to 1 within
  1e-13. Each triangle lies within the face that it names, in any pose that `move_to` would accept
  and that has welded copies exactly together.
- **It has no cracks.** A vertex on a source edge or source vertex is used by every face of the
  patch that meets there, and has no duplicate. Welded copies count as one.
- **It doesn't jump.** A path leads from the start to each of its faces. The path crosses only
  shared or welded edges that have a point in the box, and only faces that aren't turned away, are
  slivers or have no area. It may begin on any face that the start is on. A start that's just short
  of an edge may be put on it, but only at a spot in the box.
- **That path keeps to one side of a sheet.** It only crosses between faces that run along their
  edge in opposite directions, unless one of them is a sliver or has no area.
- **It leaves out no face that it can reach,** so no sliver stops it. Each gets at least one
  triangle, unless it has no area or is a sliver that's turned away.
- **It isn't on a face that's turned away** as you gave it, welded or not. Each triangle's opacity
  is above 0 and at most 1.
- **It stays in the box.** Each `uv` is from 0 to 1, and each vertex is in the box, under that point
  of the picture.
- **A wrap's two ends stay apart.** Except on the faces that the picture's middle runs through, each
  triangle keeps to its own half of the picture. So it doesn't run across the gap, or use a vertex
  of the other end. Where a face holds both ends, the rules on paths and cracks hold for each part.
- **A wrap isn't on a face that the axis touches,** even if that's a sliver.
- **A wrap isn't on a face that's found to mirror the picture,** unless that face is thin.

Those proofs stop short in these ways:
- **They rule out only faces that are turned 90 degrees or more** from your direction, as computed
  in F64. That a patch stops at the fade's end, and no sooner, is only tested.
- **They go by the box that the package works out.** That it has the place and size that you asked
  for is only tested. So is finding all the faces and edges that are in it.
- **A wrap goes by the package's own measures:** angles, heights and distances, the line that a face
  fades by, and which faces the axis touches, are at the back, are thin or would mirror the picture.
  Those are only tested. The measures run evenly across a face, so the middle of a flat side may be
  nearer to the axis than the depth allows.
- What's said of points in the box, and of a wrap's ends, is proved for faces that are within a
  million half-sizes of the box's center. A point may be off by a millionth of a half-size.
- On a welded surface, what's in the box goes by where the first copies are.

These are proved of welding within a distance:
- **Each corner names the first copy that the rule gives,** going by the package's own F64 test of
  whether two vertices are within the distance.
- **No corner is welded to a vertex that's farther away than your distance,** by more than 1e-14 of
  it. That's proved for distances from 1e-25 to 1e25, and only tested beyond them.
- A patch crosses an edge whose two ends are welded as it does any shared edge, with no crack. But
  while the copies are apart, its triangles aren't proved to lie within their faces, or near them.

These are proved too:
- No call panics, unless memory runs out, and every cut and wrap ends. This relies on what Stet's
  libraries claim of themselves, some of which is assumed.
- `cut` and `wrap` never refuse a start as turned away if the face that it names is a sliver.
- `new` and `welded` refuse a mesh exactly when a position is out of range or a face names a missing
  vertex. `welded` fails with `bad_distance` exactly when the mesh is good and the distance isn't
  from 0 to 1e50, and otherwise accepts a good mesh.
- `new` welds nothing. With no distance, or 0, `welded` has each corner name the first vertex in use
  at its position. With any distance, it welds no corner to a vertex that no face uses, and keeps
  the positions and faces that you gave, for `follow`.
- `move_to` accepts exactly the poses that are in range and have the right size. It then sets the
  positions and nothing else, and otherwise changes nothing.
- `follow` fails exactly when it's given the wrong number of values.
- `nearest` fails exactly when the point is out of range or the mesh has no faces. It picks a face
  that has area, if there is one.

### Only tested

Most of these are tested against a slow model, with gradual fades and hard cutoffs. The meshes are
generated, and are crumpled, lined up with the box, tangled, or closed into spheres and tori.
- `cut` succeeds when it should, and each call fails with the right `Problem`, beyond the cases that
  are proved.
- The picture is where you aimed it, upright and not mirrored. The patch stays in the box on faces
  beyond a million half-sizes too.
- The fades and `vertex_opacities` have the right values.
- The patch doesn't spread by a face or an edge that only touches the box.
- A face's triangles wind as it does, and cover its part of the box with no holes or overlaps.
- A patch on a welded surface whose copies are together differs only in its sources from one on a
  mesh welded by hand.
- Listing a mesh's other side changes nothing in a sticker that starts inside a face, on meshes that
  have no slivers or faces with no area.
- A start on an edge or a vertex still counts as on it when its weights are rounded.
- `nearest` finds the nearest point, and picks the right face in a tie, and so the right side of a
  two-sided sheet. `position` returns the right point.

The same things are tested of a wrap, against a slow model that unrolls crumpled tubes, scrolls,
spheres, tori and tangles, from both sides and in any pose. So are these:
- A label lies evenly on a straight round bottle, with its middle at the start, and reads the right
  way.
- Round any axis, welded or not, its picture is only mirrored on a thin face.
- Its two ends don't overlap, and nothing wider than all the way round is accepted.

These are only tested of welding within a distance:
- The F64 test misses no vertex that's within the distance, at any scale down to the smallest float.
  That's tested against a slow model, on clouds and on lattices full of ties.
- A triangle is off its face by no more than the copies are apart.
- The time grows in step with the mesh. That's only measured.

### Where the claims are

The rules on a patch are claimed on `cut_with` in src/cut.stet, and src/moving.stet joins them to
`follow`. Those on a start are in src/starts.stet and src/aim.stet, and those on welding are in
src/surface.stet. `stet prove` proves them, and `stet test --scripts` runs the tests. NOTES.md has
the finer rules.
