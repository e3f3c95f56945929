// Drawing into a caller's buffer.

import ./camera { Camera }
import ./frame { Counts }
import ./helpers { ahead, back_wall, grate, grate_and_wall_textures, lettered, panel }
import ./polygon { Polygon }
import ./refusal { Refusal }
import ./renderer { Renderer }

const picture = Window { width: 8, height: 2, stride: 12, column: 3, row: 1 }
const most = Int.max_value()

test "a buffer's last row may be short, but has to hold the picture's last pixel" {
  expect picture.fits(35) and not picture.fits(34)
}

test "a picture may touch the right or the bottom of its buffer, but not cross any side" {
  expect Window { ..picture, column: 4 }.fits(48) and Window { ..picture, row: 2 }.fits(48)
  expect not Window { ..picture, column: each(5, -1) }.fits(48)
  expect not Window { ..picture, row: each(3, -1) }.fits(48)
  expect not Window { ..picture, stride: each(10, 0, -12) }.fits(48)
}

test "no number is too large to be refused" {
  huge = each(1 << 62, most, Int.min_value())
  expect not Window { ..picture, stride: huge }.fits(48)
  expect not Window { ..picture, column: huge }.fits(48)
  expect not Window { ..picture, row: huge }.fits(48)
  expect not Window { ..picture, stride: most, column: huge - huge.sign() * 8, row: huge }.fits(48)
}

test "a picture of one row, at the top, fits with any stride that's wide enough" {
  expect Window { ..picture, height: 1, row: 0, stride: each(11, 1 << 62, most) }.fits(11)
}

const textures = grate_and_wall_textures()
const both = Counts { runs: 4, kept: 10, split: 6, discarded: 0, textured_pixels: 16, bands: 1 }

fn screen(pool_size: Size = 100) -> Renderer<u8> { Renderer(8, 2, pool_size, '-') }
fn blank(size: Size) -> List<u8> { List.filled(size, '#') }

fn rows(buffer: [u8], stride: Size) -> Text {
  buffer.chunks(stride).map(row => row.utf8_lossy()).join(" ")
}

test "a picture can fill its buffer" {
  var renderer = screen(), buffer = blank(16)
  expect renderer.draw_into(ahead, [grate(), back_wall()], textures, edit buffer, 8, 0, 0) == both
  expect rows(buffer, 8) == "ABwwCDwE ABwwCDwE"
}

test "a picture goes at its column and row, in one band or several" {
  (pool_size, bands, retries) = each((100, 1, 0), (5, 2, 1))
  var renderer = screen(pool_size), buffer = blank(48)
  counts = renderer.draw_into(ahead, [grate(), back_wall()], textures, edit buffer, 12, 3, 1)
  expect rows(buffer, 12) == "############ ###ABwwCDwE# ###ABwwCDwE# ############"
  expect counts == Counts { ..both, bands, retries }
}

test "a picture's background covers the last picture" {
  var renderer = screen(), buffer = blank(48)
  _ = renderer.draw_into(ahead, [grate(), back_wall()], textures, edit buffer, 12, 3, 1)
  expect renderer.draw_into(ahead, [grate()], textures, edit buffer, 12, 3, 1)
    == Counts { runs: 2, kept: 6, split: 4, discarded: 0, textured_pixels: 10, bands: 1 }
  expect rows(buffer, 12) == "############ ###AB--CD-E# ###AB--CD-E# ############"

  expect renderer.draw_into(ahead, [], textures, edit buffer, 12, 3, 1) == Counts { bands: 1 }
  expect rows(buffer, 12) == "############ ###--------# ###--------# ############"
}

test "two renderers share a split screen, whichever draws first" {
  views: List<(Int, List<Polygon>)> = [(0, [grate(), back_wall()]), (9, [back_wall()])]
  var renderers = [screen(), screen()], buffer = blank(34)
  for side in each([0, 1], [1, 0]) {
    (column, polygons) = views[side]
    _ = renderers[side].draw_into(ahead, polygons, textures, edit buffer, 17, column, 0)
  }

  expect rows(buffer, 17) == "ABwwCDwE#wwwwwwww ABwwCDwE#wwwwwwww"
}

fn drawn(size: Size, stride: Int, column: Int, row: Int) -> Text {
  var renderer = screen(), buffer = blank(size)
  _ = renderer.draw_into(ahead, [grate(), back_wall()], textures, edit buffer, stride, column, row)
  rows(buffer, 12)
}

test "a picture is drawn right up to its buffer's edges" {
  expect drawn(35, 12, 3, 1) == "############ ###ABwwCDwE# ###ABwwCDwE"
  expect drawn(48, 12, 4, 1) == "############ ####ABwwCDwE ####ABwwCDwE ############"
  expect drawn(48, 12, 3, 2) == "############ ############ ###ABwwCDwE# ###ABwwCDwE#"
}

test "a picture that doesn't fit is refused" {
  expect drawn(each(34, 0), 12, 3, 1) fails DoesNotFit {}
  expect drawn(48, each(10, 0, 1 << 62), 3, 1) fails DoesNotFit {}
  expect drawn(48, 12, each(5, -1, 1 << 62), 1) fails DoesNotFit {}
  expect drawn(48, 12, 3, each(3, -1, 1 << 62)) fails DoesNotFit {}
}

test "one row is drawn with the largest stride, in a part of an array" {
  var renderer = Renderer<u8>.new(8, 1, 8, '-'), buffer = [u8('#'); 12]
  _ = renderer.draw_into(ahead, [grate(), back_wall()], textures, edit buffer[2..11], most, 1, 0)
  expect rows(buffer, 12) == "###ABwwCDwE#"
}

test "not fitting comes before any other refusal, and the renderer then draws both ways" {
  var renderer = screen(), buffer = blank(16), short = blank(15)
  (twins, blind) = ([grate(), panel(1, 160, 1)], Camera { ..ahead, field_of_view: 0.0 })
  expect renderer.draw_into(
    ahead,
    twins,
    textures,
    edit buffer,
    8,
    0,
    0,
  ) fails Refusal.repeated_number(1)
  expect renderer.draw_into(blind, twins, [], edit buffer, 8, 0, 0) fails Refusal.bad_camera
  expect renderer.draw_into(
    ahead,
    [back_wall()],
    [],
    edit buffer,
    8,
    0,
    0,
  ) fails Refusal.missing_texture(2)
  expect renderer.draw_into(ahead, twins, textures, edit short, 8, 0, 0) fails DoesNotFit {}
  expect renderer.draw_into(blind, twins, [], edit short, 8, 0, 0) fails DoesNotFit {}
  expect buffer == blank(16) and short == blank(15)

  expect rows(renderer.draw(ahead, [grate(), back_wall()], textures).pixels, 8)
    == "ABwwCDwE ABwwCDwE"
  expect renderer.draw_into(ahead, [grate(), back_wall()], textures, edit buffer, 8, 0, 0) == both
  expect rows(buffer, 8) == "ABwwCDwE ABwwCDwE"
}

test "a pool that fills at a later row leaves no part of a picture in the buffer" {
  // The top row has one span, and the bottom row has five.
  half_grate = lettered("........AB..CD.E", 2)
  all = [half_grate, lettered("w")]
  var cramped = screen(4), enough = screen(5), buffer = blank(16)
  expect cramped.draw_into(
    ahead,
    [grate(), back_wall()],
    all,
    edit buffer,
    8,
    0,
    0,
  ) fails Refusal.pool_full(1)
  expect buffer == blank(16)

  expect enough.draw_into(ahead, [grate(), back_wall()], all, edit buffer, 8, 0, 0)
    == enough.draw(ahead, [grate(), back_wall()], all).counts
  expect rows(buffer, 8) == "wwwwwwww ABwwCDwE"
}
