// Counts, lists and indexes the grid points inside huge polygons and disks, less any cut-outs,
// exactly.

pub module

import ./src/cut_outs/remainder
import ./src/fraction
import ./src/grid
import ./src/listing
import ./src/plane
import ./src/point_set
import ./src/polygon/polygon
import ./src/run
import ./src/shape
import ./src/shares
import ./src/terms

pub type Fraction = fraction.Fraction
pub type Point = plane.Point

pub type Grid = grid.Grid
pub type GridPoint = grid.GridPoint
pub type FlatGrid = grid.FlatGrid

pub type Shape = shape.Shape
pub type BadPolygon = polygon.BadPolygon
pub type NegativeRadius = shape.NegativeRadius
pub type BadCutOut = remainder.BadCutOut
pub type Outline = remainder.Outline
pub type Counts = terms.Counts
pub type Overflow = terms.Overflow

pub type Part = terms.Part
pub type PointSet = point_set.PointSet
pub type Run = run.Run
pub type Runs = listing.Runs
pub type Points = listing.Points

pub type Shares = shares.Shares
