# Notes

## Open questions about the spec
There are none.

## Rules that must always hold
A sticker is a flat cut or a wrap. README.md says what a sliver is, and what's thin.
1. My sticker stays on its faces, however the mesh moves later. Each vertex blends only the values
   that I gave for the corners of a face that it's drawn on, welded or not, and each triangle lies
   within the one face that it names. But at a welded seam whose copies are apart, when they're
   welded or later, rule 4 wins, and a triangle may be off its face by as much as they're apart.
2. My sticker never jumps to a surface that isn't connected to where I put it.
3. My sticker never lands on a face that's turned away as I gave it, welded or not and sliver or
   not, and it fades on steep ones.
4. My sticker has no cracks: pieces that are cut along a common edge use the same vertex indexes,
   even if that edge is a seam that's welded, exactly or within a distance.
5. My sticker has no holes or overlaps: it covers all that it can reach inside the box, once, and a
   sliver never stops it. At a sliver that's turned away, a hole or an overlap may be as wide as the
   sliver. A wrap may have either at a T-junction. Nor does this hold on a face that's no wider than
   its welded copies are apart.
6. The picture is where I aimed it, upright and not mirrored, and nothing spills out of the box. On
   a straight round bottle, a wrap lies evenly however far round it goes, with its middle at my
   start. But a wrap may be bent on a large face, and mirrored on a thin one, though never on any
   other. A flat cut may be mirrored on a face that, as the projector sees it, is no wider than its
   welded copies are apart.
7. On a two-sided sheet whose sides list the same triangles, in any order, I get the side that my
   point is on, and my sticker stays there. But beyond a sharp crease, I may get an inner face. And
   my sticker can change sides at a start that's on an edge or a vertex, by a sliver or a face with
   no area, or on a face whose two sides both look at the projector as I gave them.
8. The two ends of my wrap never overlap or share a vertex, and no triangle or path crosses the gap
   between them.
9. No vertex is welded to a first copy that's farther away than my distance.

## Other rules
Starting:
- A start on an edge or a vertex begins on every face that meets there through shared edges. An
  edge runs between two different vertices, so a face that repeats one adds no connection there.
- A start's weights may be off by 1e-5, as they are from a ray cast in F32. So one that's that
  near an edge or a vertex is on it, if that spot is in the box.

Spreading:
- A path crosses an edge only if a stretch of it is inside the box. So it doesn't cross an edge of
  no length, or between faces that share just one vertex.
- Where more than two faces share an edge, the patch spreads to all of them that face the projector,
  unless all that it could enter run along it the same way, and none is a sliver or has no area.
- One part of a patch doesn't shade another. If two turns of a spiral ramp are connected inside the
  box, both get the picture.
- A face whose area is only rounding has no area.
- Opacity falls evenly with a face's angle, and is fixed when the patch is cut. A face that's at the
  fade's end, or within a billionth of that angle, is turned away.

The box:
- The box includes its walls, and a point within a billionth of its half-size of one counts as on
  it. A face that only touches the box, at a point or along a line, isn't in it.
- A box is refused as too small if the patch comes to a face that reaches more than 1e50 half-sizes
  from its center, even if that face only touches it. A face that's turned away doesn't count,
  unless it's a sliver.

Wraps:
- A wrap's middle is at the start as it's given. But on a face that the axis touches, a start within
  1e-5 of an edge or a vertex is first put on it. If its weights' error leaves it with a radius of 0
  or less, it's refused as outside the box.
- A width that's over all the way round only by rounding is taken as all the way round.
- A face that a wrap's measures squash to a line, within a billionth of its extent in the picture,
  doesn't count as mirroring it.
- A wrap's start that's on both a face that's turned away and one that the axis touches, and on no
  others, is refused as turned away, unless one of them is a sliver.
- An axis is refused as `bad_point` or `bad_direction`. Its point doesn't count toward
  `box_too_small` in a coordinate that the axis runs straight along.

Welded surfaces:
- In a weld, a face with no area uses its vertices as any other does.
- A wrap takes the line that a face fades by from the corners that I gave, and the face is turned
  away if their average is on the axis. Whether the axis touches the face goes by first copies.
- A face is turned away if either the corners that I gave or its first copies would mirror a wrap.
  Whether it's thin goes by my corners.
- All of `nearest` goes by first copies, even which faces have area and which look at my point.
