// Upright rectangles that are turned to face the camera.

part of polygon

pub type BadSprite = too_narrow | too_low | bad_yaw | outside_the_world

BadSprite is Shown {
  fn text(self) -> Text {
    match self {
      :too_narrow => "a sprite has to be at least 2 wide"
      :too_low => "a sprite has to be at least 1 high"
      :bad_yaw => "a sprite needs a camera whose yaw is finite"
      :outside_the_world => "a corner of the sprite would be outside the world"
    }
  }
}

// Makes a rectangle that stands with the middle of its bottom edge at `foot`, and faces the camera
// by its yaw alone. It shows one copy of its texture, and is drawn from both sides.
pub fn Polygon.sprite(
  number: Int,
  texture: Size,
  foot: Point,
  width: Int,
  height: Int,
  camera: Camera,
) -> Polygon fails BadSprite {
  claim if width < 2 or height < 1 or not camera.yaw.is_finite() { fails }
  claim if succeeds {
    result.number == number
      and result.tile.texture == texture
      and result.sides == :both
      and not result.repeats
  }

  // It's upright, and the middle of its bottom edge is at `foot`.
  claim if succeeds {
    result.corners is [top_left, left, right, top_right]
      and left.x + right.x == 2 * foot.x
      and left.y + right.y == 2 * foot.y
      and left.z == foot.z
      and right.z == foot.z
      and top_left.x == left.x
      and top_left.y == left.y
      and top_left.z == foot.z + height
      and top_right.x == right.x
      and top_right.y == right.y
      and top_right.z == foot.z + height
  }

  if width < 2 { fail BadSprite.too_narrow }
  if height < 1 { fail BadSprite.too_low }
  if not camera.yaw.is_finite() { fail BadSprite.bad_yaw }

  half = camera.rightward(F64(width) / 2.0)
  if half.x.abs() > max_coordinate - foot.x.abs()
      or half.y.abs() > max_coordinate - foot.y.abs()
      or height > max_coordinate - foot.z {
    fail BadSprite.outside_the_world
  }

  bottom_left = Point(foot.x - half.x, foot.y - half.y, foot.z)
  bottom_right = Point(foot.x + half.x, foot.y + half.y, foot.z)
  top_left = Point { ..bottom_left, z: foot.z + height }
  top_right = Point { ..bottom_right, z: foot.z + height }
  tile = Tile { texture, top_left, top_right, bottom_left }
  var sprite = Polygon(number, [top_left, bottom_left, bottom_right, top_right], tile) catch _ {
    panic("half of a width of 2 or more never rounds to nothing")
  }

  sprite.repeats = false
  sprite
}
