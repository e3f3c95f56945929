// Draws textured convex polygons without overdraw. Start from `Renderer`.

pub module

import ./src/camera
import ./src/frame
import ./src/polygon
import ./src/refusal
import ./src/renderer
import ./src/space
import ./src/texture
import ./src/tile
import ./src/window

// The world.
pub type Coordinate = space.Coordinate
pub type Point = space.Point
pub type Polygon = polygon.Polygon
pub type Sides = polygon.Sides
pub type BadPolygon = polygon.BadPolygon
pub type BadSprite = polygon.BadSprite
pub type Tile = tile.Tile
pub type Texture<Pixel: Plain> = texture.Texture<Pixel>
pub type WrongTexelCount = texture.WrongTexelCount

// Drawing it.
pub type Camera = camera.Camera
pub type Side = camera.Side
pub type Renderer<Pixel: Plain> = renderer.Renderer<Pixel>
pub type Frame<Pixel: Plain> = frame.Frame<Pixel>
pub type Counts = frame.Counts
pub type Refusal = refusal.Refusal
pub type DoesNotFit = window.DoesNotFit
