// Counts, lists and indexes the grid points inside huge polygons and disks, exactly.

pub module

import ./src/fraction
import ./src/grid
import ./src/plane

pub type Fraction = fraction.Fraction
pub type Point = plane.Point

pub type Grid = grid.Grid
pub type GridPoint = grid.GridPoint
pub type FlatGrid = grid.FlatGrid
