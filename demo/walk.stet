// Times a game's walk through a level of rooms. Name some of the loads, or none to run them all.
// Each prints a digest of its answers, so that two builds can be compared.

import spanrooms { Renderer, Side, Texture }

import ./maze { Maze, texture_count }

const frames = 5000

table Load   | rooms: Int | width: Side | height: Side | pool_size: Size {
  usual      | 10         | 320         | 240          | 4096
  small_pool | 10         | 320         | 240          | 320
  large      | 10         | 640         | 480          | 4096
  few_rooms  | 3          | 320         | 240          | 4096
}

fn main() {
  names = Env.args()
  for load in Load.all {
    if not names.is_empty() and not names.any(name => name == load.name) { continue }
    if load is :large {
      walk(load, n => u32.wrap(n), pixel => Int(pixel))
    } else {
      walk(load, n => u16.wrap(n), pixel => Int(pixel))
    }
  }
}

fn walk<Pixel: Plain>(load: Load, to_pixel: fn(Int) -> Pixel, to_int: fn(Pixel) -> Int) {
  textures = List.filled_by(texture_count, i => {
    side = 64 << (i % 2)
    (width, height) = if i == texture_count - 1 { (100, 75) } else { (side, side) }
    Texture(width, height, List.filled_by(width * height, at => to_pixel(at * 31 + i * 977)))
  })

  var level = Maze(load.rooms)
  var renderer = Renderer(load.width, load.height, load.pool_size, to_pixel(0))
  var spent = 0s, digest = 0, runs = 0, kept = 0, bands = 0
  for number in 0..frames {
    level.advance(number)
    start = Clock.monotonic()
    frame = renderer.draw(level.camera(number), level.polygons, textures)
    spent += Clock.monotonic() - start

    counts = frame.counts
    (runs, kept, bands) = (runs + counts.runs, kept + counts.kept, bands + counts.bands)
    for count in [counts.split, counts.discarded, counts.retries] { digest = mix(digest, count) }

    // Digesting every picture would take longer than drawing it.
    if number % 64 == 0 {
      for pixel in frame.pixels { digest = mix(digest, to_int(pixel)) }
    }
  }

  Log.line("{load.name}: {(spent / frames).micros()} us a frame")
  each_frame = "{runs / frames} runs, {kept / frames} spans, {bands / frames} bands"
  Console.print("  {level.polygons.size} polygons, {each_frame}, digest {mix(digest, runs)}")
}

fn mix(digest: Int, n: Int) -> Int { digest *% 1_000_003 +% n }
