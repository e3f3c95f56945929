// Times a frame of the demo's rooms, and of some harder scenes, while the camera turns.
//
// These are the best times on the machine that walk.stet describes.
//
//                                          polygons   320 by 240   1920 by 1080
//     rooms                                     282      0.11 ms         1.8 ms
//     crossing shards                         2,000      0.29 ms
//     round plates                            5,000      0.84 ms
//     confetti                              100,000       6.0 ms          18 ms
//     solid sprites behind a wall             2,006      0.14 ms
//     figures behind a wall                   2,006      0.15 ms

import random
import spanrooms { Camera, Counts, Point, Polygon, Renderer, Side, Texture, Tile }

import ./level
import ./paints { Paint }

const views = 24

fn main() {
  textures = paints.textures()
  rooms = level.polygons()
  time("rooms", rooms, textures, 320, 240, 4096)
  time("rooms, small pool", rooms, textures, 320, 240, 320)
  time("rooms", rooms, textures, 1920, 1080, 32_768)
  time("rooms in a city", rooms + scattered(20_000, 600, 20_000), textures, 320, 240, 4096)
  time("confetti", scattered(100_000, 300, 20_000), textures, 320, 240, 4096)
  time("confetti", scattered(100_000, 300, 20_000), textures, 1920, 1080, 32_768)
  time("crossing shards", scattered(2000, 4000, 3000), textures, 320, 240, 4096)
  time("a blizzard", scattered(100_000, 900, 20_000), textures, 1920, 1080, 1_000_000)
  time("round plates, numbered far apart", plates(5000), textures, 320, 240, 4096)
  time("solid sprites behind a wall", hidden(2000, :brick), textures, 320, 240, 4096)
  time("figures behind a wall", hidden(2000, :figure), textures, 320, 240, 4096)
  time("a floor alone", rooms[3..4], textures, 8, 8, 8)
}

// Sprites that are scattered to the north of a closed box, which has the camera in it.
fn hidden(count: Size, paint: Paint) -> List<Polygon> {
  var rng = random.new(1), all = List<Polygon>()
  square = [(-4000, -4000), (4000, -4000), (4000, 4000), (-4000, 4000)]
  tile = Tile {
    texture: 0,
    top_left: Point(0, 0, 900),
    top_right: Point(900, 900, 900),
    bottom_left: Point(0, 0, 0),
  }

  for out in [-4000, 4000] {
    all.push(Polygon(all.size, square.map(((a, b)) => Point(out, a, b)), tile))
    all.push(Polygon(all.size, square.map(((a, b)) => Point(a, out, b)), tile))
    all.push(Polygon(all.size, square.map(((a, b)) => Point(a, b, out)), tile))
  }

  for _ in 0..count {
    foot = near(Point(0, 6000, 0), 1500, edit rng)
    all.push(Polygon.sprite(all.size, paint.texture(0), foot, 400, 600, level.entrance))
  }

  all
}

// Upright octagons.
fn plates(count: Size) -> List<Polygon> {
  var rng = random.new(1)
  List.filled_by(count, i => {
    middle = near(Point(0, 0, 0), 5000, edit rng)
    corners = level.octagon.map(((x, z)) => Point(middle.x + 4 * x, middle.y, middle.z + 4 * z))
    tile = Tile { texture: 0, top_left: corners[0], top_right: corners[2], bottom_left: corners[6] }
    Polygon(i << 32, corners, tile)
  })
}

// Triangles of about `size`, within `reach` of the middle of the world.
fn scattered(count: Size, size: Int, reach: Int) -> List<Polygon> {
  var rng = random.new(1), triangles = List<Polygon>()
  for i in 0..count {
    middle = near(Point(0, 0, 0), reach, edit rng)
    corners = List.filled_by(3, _ => near(middle, size / 2, edit rng))
    tile = Tile {
      texture: rng.below(paints.solid_count),
      top_left: corners[0],
      top_right: corners[1],
      bottom_left: corners[2],
    }

    triangles.push(Polygon(1000 + i, corners, tile))
  }

  triangles
}

fn near(point: Point, reach: Int, edit rng: random.Rng) -> Point {
  Point(
    point.x + rng.between(-reach, reach),
    point.y + rng.between(-reach, reach),
    point.z + rng.between(-reach, reach),
  )
}

// Prints the mean time of a frame in the best of several turns, and the last frame's counts.
fn time(
  name: Str,
  polygons: [Polygon],
  textures: [Texture<u32>],
  width: Side,
  height: Side,
  pool_size: Size,
) {
  var renderer = Renderer(width, height, pool_size, level.sky)
  var best = 1h, counts = Counts {}
  began = Clock.monotonic()
  while Clock.monotonic() - began < 1s {
    start = Clock.monotonic()
    for view in 0..views {
      camera = Camera { ..level.entrance, yaw: 360.0 * F64(view + 1) / F64(views) }
      counts = renderer.draw(camera, polygons, textures).counts
    }

    best = min(best, Clock.monotonic() - start)
  }

  micros = (best.float_seconds() * 1_000_000.0 / F64(views)).to_fixed(1)
  Console.print("{name}: {polygons.size} polygons, {width} by {height}, {micros} us a frame")
  Console.print("  {counts}")
}
