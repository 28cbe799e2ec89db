// The bounds that keep a wrap's two ends apart. Each follows from the one above it.
//
// A point of an edge at the back has a place for each end, and those are a whole turn apart. The
// box is 2 wide, so they can't both be in it, so long as a turn is wider than that by more than all
// of the rounding. That's for faces within a million half-sizes of the box, where one rounding is
// about 1e-10. proofs/gap.stet has the proof.

// All the way round, in turns. The gap lets each end keep its own vertices.
internal const max_span = 1.0 - 1e-7

// How wide a whole turn is at least, in the box's coordinates. It's 2 / `max_span`, rounded down.
internal const min_turn = 2.0000002

// How far apart a vertex's two places are at least. It's `min_turn`, less 2e-9 for their rounding.
internal const min_rounded_turn = 2.000000198

// How far outside the box a point of an edge may be. It can be that at both ends, so this has to be
// under half of what `min_rounded_turn` has over 2, with a little left for blending the edge's
// ends.
internal const max_edge_drift = 9.5e-8

// How far a piece's corner may be from where its three weights put it. It's `max_edge_drift`, less
// 3e-9 for the rounding in going by just the two weights of its edge.
internal const max_corner_drift = 9.2e-8

// How much of that each step of clipping may add. There are seven steps, which are snapping the
// face's corners to the walls and then cutting at each of the six, so they add up to 9.1e-8. The
// proof in proofs/placing.stet needs nearly all of this, so the gap can't be made much narrower.
internal const max_step_drift = 1.3e-8
