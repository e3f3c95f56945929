// Draws textured convex polygons without overdraw.

pub module

import ./src/camera
import ./src/polygon
import ./src/space
import ./src/texture
import ./src/tile

pub type Coordinate = space.Coordinate
pub type Point = space.Point
pub type Polygon = polygon.Polygon
pub type Sides = polygon.Sides
pub type BadPolygon = polygon.BadPolygon
pub type Tile = tile.Tile
pub type Texture<Pixel: Plain> = texture.Texture<Pixel>
pub type WrongTexelCount = texture.WrongTexelCount
pub type Side = camera.Side
pub type Camera = camera.Camera
