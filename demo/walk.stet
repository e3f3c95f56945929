// Times a game's walk through a level of rooms. Name some of the loads, or none to run them all.
// Each prints a digest of its answers, so that two builds can be compared. With `display`, each
// walk is drawn above a status bar in both ways, by copying a frame and by `draw_into`.
//
// These are mean times of a frame in several runs, on one core of a shared Xeon server with AVX-512
// whose speed drifts by a third. The memory is the whole program's peak.
//
//     usual               0.16 to 0.27 ms   2.3 MB
//     small_pool          0.22 to 0.35 ms   2.3 MB
//     large               0.41 to 0.55 ms   3.9 MB
//     few_rooms           0.11 to 0.15 ms   1.2 MB
//     grates              0.42 to 0.50 ms   2.6 MB
//     grates_small_pool   0.70 to 0.75 ms   2.6 MB
//     grates_large        1.2 to 1.4 ms     4.2 MB
//
// Making the 100 sprites afresh for each frame adds about 0.02 ms, and a canopy with holes costs
// what a solid one does. `draw_into` takes 1 to 6% less time than `draw` and a copy at 320 by 240,
// and 7 to 20% less at 640 by 480. But with a pool of 100, which has to be tried first, it takes
// about 45% more.

import spanrooms { Renderer, Side, Texture }

import ./maze { Maze, grate_texture, texture_count }
import ./silhouettes

const frames = 5000
const turn = 50
const status_rows = 32

// A canopy is one large square that's never seen.
type Extra = nothing | grates_and_figures | solid_canopy | holed_canopy

table Load          | rooms: Int | width: Side | height: Side | pool_size: Size | extra: Extra {
  usual             | 10         | 320         | 240          | 4096            | :nothing
  small_pool        | 10         | 320         | 240          | 320             | :nothing
  large             | 10         | 640         | 480          | 4096            | :nothing
  few_rooms         | 3          | 320         | 240          | 4096            | :nothing
  grates            | 10         | 320         | 240          | 4096            | :grates_and_figures
  grates_small_pool | 10         | 320         | 240          | 320             | :grates_and_figures
  grates_large      | 10         | 640         | 480          | 4096            | :grates_and_figures
  solid_canopy      | 10         | 320         | 240          | 4096            | :solid_canopy
  holed_canopy      | 10         | 320         | 240          | 4096            | :holed_canopy
}

fn main() {
  has_display = Env.args().any(name => name == "display")
  names = Env.args().filter(name => name != "display")
  for load in Load.all {
    if not names.is_empty() and not names.any(name => name == load.name) { continue }
    if load is :large | :grates_large {
      if has_display {
        walk_on_display(load, n => u32.wrap(n))
      } else {
        walk(load, n => u32.wrap(n), pixel => Int(pixel))
      }
    } else if has_display {
      walk_on_display(load, n => u16.wrap(n))
    } else {
      walk(load, n => u16.wrap(n), pixel => Int(pixel))
    }
  }
}

fn walk<Pixel: Plain + Equal>(load: Load, to_pixel: fn(Int) -> Pixel, to_int: fn(Pixel) -> Int) {
  textures = make_textures(load, to_pixel)
  var level = make_level(load)

  var renderer = Renderer(load.width, load.height, load.pool_size, to_pixel(0))
  var spent = 0s, digest = 0, runs = 0, kept = 0, bands = 0
  for number in 0..frames {
    level.advance(number)
    start = Clock.monotonic()
    frame = renderer.draw(level.camera(number), level.polygons, textures)
    spent += Clock.monotonic() - start

    counts = frame.counts
    (runs, kept, bands) = (runs + counts.runs, kept + counts.kept, bands + counts.bands)
    for count in [counts.split, counts.discarded, counts.retries] { digest = mix(digest, count) }

    // Digesting every picture would take longer than drawing it.
    if number % 64 == 0 {
      for pixel in frame.pixels { digest = mix(digest, to_int(pixel)) }
    }
  }

  Log.line("{load.name}: {(spent / frames).micros()} us a frame")
  each_frame = "{runs / frames} runs, {kept / frames} spans, {bands / frames} bands"
  Console.print("  {level.polygons.size} polygons, {each_frame}, digest {mix(digest, runs)}")
}

fn walk_on_display<Pixel: Plain + Equal>(load: Load, to_pixel: fn(Int) -> Pixel) {
  textures = make_textures(load, to_pixel)
  var level = make_level(load)

  // The display's rows are padded to a power of two.
  (width, stride) = (load.width, 1 << load.width.bit_width())
  var copied = List.filled(stride * (load.height + status_rows), to_pixel(1)), direct = copy copied
  var renderer = Renderer(width, load.height, load.pool_size, to_pixel(0))
  var copying = 0s, drawing_into = 0s

  // The two ways take turns, so that a machine whose speed drifts is fair to both.
  for first in 0..frames by turn {
    for number in first..first + turn {
      level.advance(number)
      start = Clock.monotonic()
      frame = renderer.draw(level.camera(number), level.polygons, textures)
      for y, row in frame.pixels.chunks(width) {
        copied[y * stride..y * stride + width].copy_from(row)
      }

      copying += Clock.monotonic() - start
    }

    for number in first..first + turn {
      level.advance(number)
      start = Clock.monotonic()
      camera = level.camera(number)
      _ = renderer.draw_into(camera, level.polygons, textures, edit direct, stride, 0, 0)
      drawing_into += Clock.monotonic() - start
    }

    if direct != copied { panic("the two ways drew different pictures") }
  }

  (by_copy, straight) = ((copying / frames).micros(), (drawing_into / frames).micros())
  Log.line("{load.name}: {by_copy} us to draw and copy a frame, {straight} us to draw into place")
}

fn make_level(load: Load) -> Maze {
  var level = Maze(load.rooms)
  match load.extra {
    :nothing => {}
    :grates_and_figures => level.add_grates_and_figures()
    :solid_canopy => level.add_canopy(0)
    :holed_canopy => level.add_canopy(grate_texture)
  }

  level
}

fn make_textures<Pixel: Plain + Equal>(
  load: Load,
  to_pixel: fn(Int) -> Pixel,
) -> List<Texture<Pixel>> {
  var textures = List.filled_by(texture_count, i => {
    side = 64 << (i % 2)
    (width, height) = if i == texture_count - 1 { (100, 75) } else { (side, side) }
    Texture(width, height, List.filled_by(width * height, at => to_pixel(at * 31 + i * 977)))
  })

  if load.extra is :grates_and_figures | :holed_canopy {
    textures.push(cut_out(silhouettes.is_in_grate, to_pixel))
    textures.push(cut_out((x, y) => silhouettes.limb_at(x, y) is not none, to_pixel))
  }

  textures
}

fn cut_out<Pixel: Plain + Equal>(
  is_solid: fn(Int, Int) -> Bool,
  to_pixel: fn(Int) -> Pixel,
) -> Texture<Pixel> {
  side = silhouettes.side
  texels = List.filled_by(
    side * side,
    at => to_pixel(if is_solid(at % side, at / side) { at + 1 } else { 0 }),
  )
  Texture.keyed(side, side, texels, to_pixel(0))
}

fn mix(digest: Int, n: Int) -> Int { digest *% 1_000_003 +% n }
