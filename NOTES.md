# Notes

## Open questions about the spec
- **Where copies are apart, which corners say that a wrap would mirror a face?** The picture falls
  by first copies, but how a face is turned goes by the corners that I gave. To keep both rule 3 and
  rule 6, it's turned away if either would mirror it. Whether it's thin goes by my corners.
- **Should a path cross from a face to its own back?** Where copies are apart, a narrow or steep
  face can look at the projector from both of its sides. They run along their edges in opposite
  directions, so the rule lets the patch change sides there. Rule 13 allows for it.

## Rules that must always hold
A sticker is a flat cut or a wrap.
1. Each triangle of my sticker lies within the one face that it names, however the mesh moves later.
   The one exception is at a welded seam whose copies are apart, when they're welded or later. There
   rule 4 wins, and a triangle may be off its face by as much as they're apart.
2. My sticker never jumps to a surface that isn't connected to where I put it.
3. My sticker never lands on a face that's turned away as I gave it, welded or not and sliver or
   not, and it fades on steep ones.
4. My sticker has no cracks: pieces that are cut along a common edge use the same vertex indexes,
   even if that edge is a welded seam. It crosses a seam that's welded within a distance too.
5. My sticker has no holes or overlaps: it covers all that it can reach inside the box, once. At a
   sliver that's turned away, either may be as wide as the sliver. Nor does this hold on a face
   that's no wider than its welded copies are apart.
6. The picture is where I aimed it, upright and not mirrored, and nothing spills out of the box. But
   a wrap may be bent on a large face, and mirrored on a thin one, though never on any other.
   README.md says what's thin. A flat cut may be mirrored on a face that, as the projector sees it,
   is no wider than its welded copies are apart.
7. Welded or not, each vertex of my sticker blends only the values that I gave for the corners of a
   face that it's drawn on.
8. A sliver never stops my sticker, whichever way it's turned. README.md says what a sliver is.
9. On a two-sided sheet, I get the side that my point is on, in whatever order the faces are listed.
   Beyond a sharp crease, I may get an inner face. And a card whose back is split along the other
   diagonal may give me either side, so I have to list the same triangles for both.
10. On a straight round bottle, my label lies evenly however far round it goes, with its middle at
    my start.
11. The two ends of my label never overlap or share a vertex, and no triangle runs from one to the
    other across the gap. No path crosses the gap either.
12. No vertex is welded to a first copy that's farther away than my distance.
13. My sticker stays on the side of a two-sided sheet where I put it, if both sides list the same
    triangles. It can only change sides at a start that's on an edge or a vertex, by a sliver or a
    face with no area, or on a face whose two sides both look at the projector as I gave them.

## Other rules
- Welding takes the vertices that faces use, in order. Each is a copy of the lowest-numbered earlier
  first copy that's at most the distance away, in a straight line. If there's none, it's a first
  copy. With no distance, or 0, only equal positions are welded. A face with no area uses its
  vertices as any other does.
- How far apart two vertices are is worked out in F64, with no underflow. So rounding can decide a
  pair whose gap is the distance to 15 digits.
- A distance that isn't a number from 0 to 1e50 is refused as `bad_distance`. If the mesh is bad
  too, it's the mesh that's refused.
- The time to weld grows in step with the mesh, whatever the distance.
- On a welded surface, a wrap takes the line that a face fades by from the corners that I gave, and
  the face is turned away if their average is on the axis. Whether the axis touches the face goes by
  first copies. So does all of `nearest`, even which faces have area and which look at my point.
- Two faces are connected if they share an edge, by vertex index or by welding, and a stretch of
  that edge is inside the box. Sharing one vertex isn't enough, and nor is a path that leaves the
  box or crosses a face that's turned away and isn't a sliver. The two also have to run along that
  edge in opposite directions, unless one is a sliver or has no area.
- One part of a patch doesn't shade another. If two turns of a spiral ramp are connected inside the
  box, both get the picture.
- A start on an edge or a vertex starts on every face that meets there through shared edges. An
  edge runs between two different vertices, so a face that repeats one adds no connection there.
- A start's weights may be off by 1e-5, as they are from a ray cast in F32. So one that's that
  near an edge or a vertex is on it, if that spot is in the box.
- The box includes its walls, and a point within a billionth of its half-size of one counts as on it.
  A face that only touches the box, at a point or along a line, isn't in it.
- A box is refused as too small if the patch comes to a face that reaches more than 1e50 half-sizes
  from its center, even if that face only touches it. A face that's turned away doesn't count,
  unless it's a sliver.
- Where more than two faces share an edge, the patch spreads to all of them that face the projector,
  unless all that it could enter run along it the same way, and none is a sliver or has no area.
- A face with no area, or none beyond rounding, gets no triangles, even if it opens up in a later
  pose. The patch spreads through it, but never across an edge of no length.
- Opacity falls evenly with a face's angle, and is fixed when the patch is cut. A face that's at the
  fade's end, or within a billionth of that angle, is turned away.
- `nearest` passes over faces with no area, unless the mesh has no others.
- A wrap's axis touches a face if it comes within about 1e-14 of the face's largest coordinate, or
  of the axis's point's.
- A face that a wrap's measures squash to a line, within a billionth of its extent in the picture,
  doesn't count as mirroring it.
- A wrap's middle is at the start as it's given. But on a face that the axis touches, a start within
  1e-5 of an edge or a vertex is first put on it. If its weights' error leaves it with a radius of 0
  or less, it's refused as outside the box.
- A width that's over all the way round only by rounding is taken as all the way round.
- A wrap's start that's on both a face that's turned away and one that the axis touches, and on no
  others, is refused as turned away, unless one of them is a sliver.
- An axis is refused as `bad_point` or `bad_direction`. Its point counts toward `box_too_small` as a
  flat box's center does, except in a coordinate that the axis runs straight along.
