// Extends a small hand-placed arrangement of objects across a larger region.

pub module

import ./core/geometry
import ./core/region as regions

pub type Coordinate = geometry.Coordinate
pub type Point = geometry.Point
pub type Rectangle = geometry.Rectangle
pub type Region = regions.Region
