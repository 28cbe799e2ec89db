// Cuts the patch of a triangle mesh that lies under a projected rectangle.

pub module
