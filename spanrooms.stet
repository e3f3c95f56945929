// Draws textured convex polygons without overdraw.

pub module

import ./src/camera
import ./src/polygon
import ./src/space

pub type Coordinate = space.Coordinate
pub type Point = space.Point
pub type Polygon = polygon.Polygon
pub type Sides = polygon.Sides
pub type BadPolygon = polygon.BadPolygon
pub type Camera = camera.Camera
