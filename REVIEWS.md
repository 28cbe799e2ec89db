# Reviews

## 2027-01-09, at 954b366

**No bug found.** I tried the package from a program that adds it, with answers checked separately:
- 1,500 welds against exact fractions, with ties, at distances from the smallest float to 1e49.
- About 12,000 labels on cans and hills that should show the whole picture once, with no crack. They
  were turned, moved, split into loose faces, shaken or rounded to F32, and then welded.
- 5,000 cuts and wraps on crumpled tubes and scrolls with holes and flipped faces, against a model
  of my own, half of them after `move_to`. And 2,500 nearest points on two-sided sheets. One of
  those got the far side, on a strip that was within the rounding that README.md allows.
- Odd distances, directions and weights, README.md's three examples, the demo, and welds of up to
  5.8 million vertices. A small cut takes the same time on 2 million faces as on 1,800.

### Gaps for the owner to decide
Each follows from a rule or a limit that's written down, but could hurt a user. The worst are first.
Cuts look along -z with up +y, and wraps go round the y axis, unless it says otherwise.

1. **Files with few decimals still stop a label at a filled T-junction.** Take the panel (-4, 0, 1),
   (4, 0, 1), (0, 4, 1), (0, -4, 1), (0, 0, 1), with the faces [0, 1, 2], [0, 4, 1], [0, 3, 4] and
   [4, 3, 1], and a box of side 1 at (1.5, 0.25, 1). I turned both 300 ways, rounded the vertices to
   4 decimals and welded within 1e-3. The label was cut off 136 times, and 102 times with 5 decimals.
   The filler is too wide for a sliver, and the distance doesn't widen that limit.
2. **Welding within a distance can spoil a sticker that was right without it.** This is the open
   question in NOTES.md.
   - On that panel, unrounded, give face 1 its own copy of vertex 4, numbered 5, and move vertex 4
     to z = 1.00005. Face 1 has no area as given, but welded within 1e-4 it stops the label, which
     shows 0.75 of its picture.
   - An upright step 0.0015 high stops a patch. Weld its foot to earlier vertices 0.0009 to one
     side, within 0.001, and the wall gets the picture at opacity 1, as does the floor beyond it.
   - A start on a face 0.0005 across, in a flat sheet, gets the whole picture. Welded within 0.001,
     it's refused as `nothing_covered`. A ray cast on the caller's mesh can give such a start.
3. **A seam that's narrower than the distance may stay open.** Two faces have a seam 0.0006 wide,
   and a label crosses it when they're welded within 0.001. Put one more vertex first, 0.0006 from
   an end of the seam on the side away from its copy, and the label stops there with no warning. No
   face need use that vertex. The ticket's rule gives this, but README.md doesn't warn of it.
4. **A two-sided card whose back is split along the other diagonal gets either side.** Reversing a
   quad and then fanning it gives this: [0, 1, 2], [0, 2, 3], [3, 2, 1], [3, 1, 0]. Turned at random
   and stored in F32, `nearest` gave the far side for 255 of 500 points, and the cut was refused.
   With matching diagonals, it never did. README.md has this limit, but rule 9 in NOTES.md doesn't.
5. **Beyond a sharp crease, a sticker can land only on the hidden side.** A tent has its ridge on
   the y axis and its feet at x = ±0.3, z = -1. Its inner side is listed first, has its own
   vertices, and isn't welded. Pick from (1, 0, 0.6) and cut toward the ridge. The whole patch is on
   the inside of the far slope. README.md's "a patch begins on each face there" needs a weld.
6. **A wrap has a hole or a jump at a T-junction, even if its filler has no width.** On README.md's
   can, split one face at the point a quarter of the way along its diagonal, and fill the junction.
   All the way round with a height of 1.9 and a depth of 0.01, 5% of the picture is missing, since
   that vertex is nearer to the axis. With a depth of 1 the can is covered, but 0.07% of the picture
   shows twice. A very thin face is mirrored, as README.md says.
7. **In map coordinates, long real faces are slivers.** Move a pipe of radius 0.1, length 30 and 32
   sides along y to (5e5, 5e6, 0). A start on its back, which is refused at the origin, puts the
   sticker on its front. A curb 0.15 high and 200 long no longer stops a patch there either.
8. **A tip that's just off the axis gets a ragged label.** Give the can a cone to (1e-8, 5, 3e-9).
   With a height and depth of 4, seven of its eight faces get the picture. On the axis, none does.

### Also noticed
- `vertex_opacities` depends on how the pieces are cut into triangles. On a straight ridge between
  a level face and one at 80 degrees, the patch's two vertices got 0.8 and 0.47.
- There's a slower weld than README.md's 16 s. For 5.8 million vertices packed like stacked oranges,
  just over the distance apart and shuffled, it took 63 s, against 4 s in order and 0.9 s for
  216,000 shuffled. I know of no real mesh like that.

## 2027-01-09, at 58b723c

**One bug found,** on coarse meshes only. I looked where the review above didn't, from a program
that adds the package:
- Which way each triangle's picture reads, in about 30,000 wraps round tilted and off-center axes,
  on cubes, icospheres, cans and bottles.
- 19,200 cuts and wraps on solids made of unit cubes, which are full of ties. About 8,900 gave a
  patch. Each was repeated renumbered, turned, moved, scaled from 1e-49 to 1e48, with a triangle
  strip's collapsed faces, from another face at its start, and with its weights a little off. No
  patch changed its faces, or their shares of the picture.
- 8,000 labels of height 1 on faces from 1e3 to 1e11 across. Each showed its whole picture.
- Times on large meshes: 600,000 vertices on a line or at powers of two, a can with 300,000
  sides, a lid with 200,000, welds that collapse most faces, and each face listed 100,000 times. No
  call took a second. A release of the calling program passes too.

### Bug: a wrap is mirrored on a face that isn't thin
**Input.** A cube has the vertices (-1, -1, -1), (-1, -1, 1), (-1, 1, -1), (-1, 1, 1), (1, -1, -1),
(1, -1, 1), (1, 1, -1) and (1, 1, 1). Its faces are [0, 1, 3], [0, 3, 2], [4, 6, 7], [4, 7, 5],
[0, 4, 5], [0, 5, 1], [2, 3, 7], [2, 7, 6], [0, 2, 6], [0, 6, 4], [1, 5, 7] and [1, 7, 3]. Wrap the
outside round the axis through (0, 0, 0) with direction (7, 6, 10), with the usual fade.
1. Start on face 11 with the weights (0.25, 0.25, 0.5). The width is 0.1, the height 0.02 and the
   depth 1.
2. Start at `nearest` of (0, 0, 5). The width, height and depth are all 1.

**The right answer** has no mirrored triangle. Rule 6 in NOTES.md and README.md's limits allow one
only within a very thin face, and face 11 is half a square.

**What it did.** In the first, the whole picture is on face 11 at opacity 1, and all of it is
mirrored: the `uv`s wind the other way than they do round the y axis. In the second, the three
triangles on face 11 are mirrored and the two on face 6 aren't, all at opacity 1.

Of 1,000 random axes through the cube's middle, 107 mirrored a face, and 43 did at opacity 1 (all
the way round, with a height of 2 and a depth of 1). On icospheres of 80 and 320 faces, with the
axis through a point 0.3 from the middle, 52 and 20 did, on faded faces. I never saw it on a can.
The `uv`s seem to be what README.md's even measures give, so two written rules may conflict here.

### More gaps for the owner to decide
Each follows from a rule that's written down. The worst are first. Cuts look along -z with up +y,
and wraps go round the y axis.

1. **On a two-sided cup, a label also lands inside the far wall.** List each face of README.md's can
   for both sides. Cut from `nearest` of (0, 0, 5), with a width of 2.2, a height of 1 and a depth
   of 3. The patch passes from the outer side to the inner one at the can's outline, and is on faces
   20, 21, 26 and 27 at opacity 0.7. With a depth of 5 it's drawn twice over, as it is with 12, 16,
   24 or 32 sides, but not with 64. The one-sided can stops it.
2. **A vertex that no face uses can spoil a welded surface's later poses.** Take (0, 0, 0) twice,
   (1, 0, 0), (1, 1, 0) and (0, 1, 0), with the faces [1, 2, 3] and [1, 3, 4]. Weld it, and move all
   but the unused vertex 0 to z = 10. `nearest` of (0.5, 0.5, 15) is then (1, 0.5, 10), and a box of
   side 0.5 there shows 5% of its picture. Unwelded, it's (0.5, 0.5, 10), and shows all of it.
3. **A wrap fades on the middle of a wide flat side.** Stretch the cube 10 times along x, and wrap a
   label of side 1 from `nearest` of (0, 0, 5). It looks straight out from the axis, but its opacity
   is 0.47, and it's 0.68 wide. Stretched 40 times, it's refused as turned away.
4. **A cutoff at 90 degrees paints the side walls of an F32 box.** Turn the cube at random and round
   it to F32. Cut straight at one side, with a box of side 3 and a fade from 90 to 90. In 278 of 300
   turns, an edge-on wall got the picture at opacity 1. In F64, none did.
5. **The earlier gap 4 comes up in F64 too, away from the origin.** On a unit card whose back uses
   the other diagonal, `nearest` gave the far side for 22 of 500 turns at x = 1,000, and for 62 at
   x = 10,000. At x = 100, it never did.

### Also noticed
- A start on an edge of a face that's turned away is refused as `nothing_covered`, and not as
  `start_turned_away`, if a collapsed face such as [0, 1, 1] has that edge too.
- A width of exactly the circumference is refused as `too_wide`, as README.md says.
