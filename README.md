# stickers

Cuts the patch of a triangle mesh that lies under a projected rectangle, with picture coordinates
and anchors that follow the surface when it moves.
