// Counts, lists and indexes the grid points inside huge polygons and disks, exactly.

pub module
