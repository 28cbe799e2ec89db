# Notes

## Open questions about the spec
- **What is "connected"?** Taken strictly: two faces are connected if they share an edge, by vertex
  index, and a stretch of that edge is inside the box. Sharing one vertex isn't enough, and nor is a
  path that leaves the box or crosses a face that's turned away.
- **How steep is "too steeply"?** The caller chooses two angles. By default a face starts to fade at
  60 degrees, and is left out from 85.
- **Should one part of the patch shade another?** The spec doesn't say so, and it doesn't. If two
  turns of a spiral ramp are connected inside the box, both get the picture.

## Rules that must always hold
1. Each triangle of my sticker lies within the one face that it names, however the mesh moves later.
2. My sticker never jumps to a surface that isn't connected to where I put it.
3. My sticker never lands on a face that's turned away, and it fades on the steep ones.
4. My sticker has no cracks: pieces that are cut along a common edge use the same vertex indexes.
5. My sticker has no holes or overlaps: it covers all that it can reach inside the box, once.
6. The picture is where I aimed it, upright and not mirrored, and nothing spills out of the box.
