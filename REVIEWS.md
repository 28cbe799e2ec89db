# Reviews

## 2027-01-09, at 954b366

**No bug found.** I tried the package from a program that adds it, with answers checked separately:
- 1,500 welds against exact fractions, with ties, at distances from the smallest float to 1e49.
- About 12,000 labels on cans and hills that should show the whole picture once, with no crack. They
  were turned, moved, split into loose faces, shaken or rounded to F32, and then welded.
- 5,000 cuts and wraps on crumpled tubes and scrolls with holes and flipped faces, against a model
  of my own, half of them after `move_to`. And 2,500 nearest points on two-sided sheets. One of
  those got the far side, on a strip that was within the rounding that README.md allows.
- Odd distances, directions and weights, README.md's three examples, the demo, and welds of up to
  5.8 million vertices. A small cut takes the same time on 2 million faces as on 1,800.

### Gaps for the owner to decide
Each follows from a rule or a limit that's written down, but could hurt a user. The worst are first.
Cuts look along -z with up +y, and wraps go round the y axis, unless it says otherwise.

1. **Files with few decimals still stop a label at a filled T-junction.** Take the panel (-4, 0, 1),
   (4, 0, 1), (0, 4, 1), (0, -4, 1), (0, 0, 1), with the faces [0, 1, 2], [0, 4, 1], [0, 3, 4] and
   [4, 3, 1], and a box of side 1 at (1.5, 0.25, 1). I turned both 300 ways, rounded the vertices to
   4 decimals and welded within 1e-3. The label was cut off 136 times, and 102 times with 5 decimals.
   The filler is too wide for a sliver, and the distance doesn't widen that limit.
2. **Welding within a distance can spoil a sticker that was right without it.** This is the open
   question in NOTES.md.
   - On that panel, unrounded, give face 1 its own copy of vertex 4, numbered 5, and move vertex 4
     to z = 1.00005. Face 1 has no area as given, but welded within 1e-4 it stops the label, which
     shows 0.75 of its picture.
   - An upright step 0.0015 high stops a patch. Weld its foot to earlier vertices 0.0009 to one
     side, within 0.001, and the wall gets the picture at opacity 1, as does the floor beyond it.
   - A start on a face 0.0005 across, in a flat sheet, gets the whole picture. Welded within 0.001,
     it's refused as `nothing_covered`. A ray cast on the caller's mesh can give such a start.
3. **A seam that's narrower than the distance may stay open.** Two faces have a seam 0.0006 wide,
   and a label crosses it when they're welded within 0.001. Put one more vertex first, 0.0006 from
   an end of the seam on the side away from its copy, and the label stops there with no warning. No
   face need use that vertex. The ticket's rule gives this, but README.md doesn't warn of it.
4. **A two-sided card whose back is split along the other diagonal gets either side.** Reversing a
   quad and then fanning it gives this: [0, 1, 2], [0, 2, 3], [3, 2, 1], [3, 1, 0]. Turned at random
   and stored in F32, `nearest` gave the far side for 255 of 500 points, and the cut was refused.
   With matching diagonals, it never did. README.md has this limit, but rule 9 in NOTES.md doesn't.
5. **Beyond a sharp crease, a sticker can land only on the hidden side.** A tent has its ridge on
   the y axis and its feet at x = ±0.3, z = -1. Its inner side is listed first, has its own
   vertices, and isn't welded. Pick from (1, 0, 0.6) and cut toward the ridge. The whole patch is on
   the inside of the far slope. README.md's "a patch begins on each face there" needs a weld.
6. **A wrap has a hole or a jump at a T-junction, even if its filler has no width.** On README.md's
   can, split one face at the point a quarter of the way along its diagonal, and fill the junction.
   All the way round with a height of 1.9 and a depth of 0.01, 5% of the picture is missing, since
   that vertex is nearer to the axis. With a depth of 1 the can is covered, but 0.07% of the picture
   shows twice. A very thin face is mirrored, as README.md says.
7. **In map coordinates, long real faces are slivers.** Move a pipe of radius 0.1, length 30 and 32
   sides along y to (5e5, 5e6, 0). A start on its back, which is refused at the origin, puts the
   sticker on its front. A curb 0.15 high and 200 long no longer stops a patch there either.
8. **A tip that's just off the axis gets a ragged label.** Give the can a cone to (1e-8, 5, 3e-9).
   With a height and depth of 4, seven of its eight faces get the picture. On the axis, none does.

### Also noticed
- `vertex_opacities` depends on how the pieces are cut into triangles. On a straight ridge between
  a level face and one at 80 degrees, the patch's two vertices got 0.8 and 0.47.
- There's a slower weld than README.md's 16 s. For 5.8 million vertices packed like stacked oranges,
  just over the distance apart and shuffled, it took 63 s, against 4 s in order and 0.9 s for
  216,000 shuffled. I know of no real mesh like that.
