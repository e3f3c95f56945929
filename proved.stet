// A generic function is only proved for the types that it's called with. So this draws a frame with
// each of the usual types of pixel, in both ways.

import ./spanrooms {
  Camera, Counts, DoesNotFit, Frame, Polygon, Refusal, Renderer, Side, Texture, WrongTexelCount,
}
import ./src/survey { is_repeated, lacks_texture }

pub data Job { width: Side, height: Side, pool_size: Size, camera: Camera, polygons: [Polygon] }

pub fn draw_u8(job: Job, textures: [Texture<u8>]) -> Frame<u8> fails Refusal {
  draw(job, textures, 0)
}

pub fn draw_u16(job: Job, textures: [Texture<u16>]) -> Frame<u16> fails Refusal {
  draw(job, textures, 0)
}

pub fn draw_u32(job: Job, textures: [Texture<u32>]) -> Frame<u32> fails Refusal {
  draw(job, textures, 0)
}

pub data Place { stride: Int, column: Int, row: Int }

pub fn draw_into_u8(job: Job, textures: [Texture<u8>], edit buffer: [u8], place: Place) -> Counts
    fails DoesNotFit | Refusal {
  draw_into(job, textures, 0, edit buffer, place)
}

pub fn draw_into_u16(job: Job, textures: [Texture<u16>], edit buffer: [u16], place: Place) -> Counts
    fails DoesNotFit | Refusal {
  draw_into(job, textures, 0, edit buffer, place)
}

pub fn draw_into_u32(job: Job, textures: [Texture<u32>], edit buffer: [u32], place: Place) -> Counts
    fails DoesNotFit | Refusal {
  draw_into(job, textures, 0, edit buffer, place)
}

pub fn keyed_u8(width: Side, height: Side, take texels: List<u8>, key: u8) -> Texture<u8>
    fails WrongTexelCount {
  Texture.keyed(width, height, texels, key)
}

pub fn keyed_u16(width: Side, height: Side, take texels: List<u16>, key: u16) -> Texture<u16>
    fails WrongTexelCount {
  Texture.keyed(width, height, texels, key)
}

pub fn keyed_u32(width: Side, height: Side, take texels: List<u32>, key: u32) -> Texture<u32>
    fails WrongTexelCount {
  Texture.keyed(width, height, texels, key)
}

fn draw<Pixel: Plain>(job: Job, textures: [Texture<Pixel>], background: Pixel) -> Frame<Pixel>
    fails Refusal {
  // A pool as wide as the screen is never refused.
  claim if job.pool_size >= job.width { never fails :pool_full(_) }

  // With such a pool, a frame is drawn if and only if nothing is wrong with it.
  claim if job.pool_size >= job.width {
    succeeds
      == (job.camera.is_usable() and every number: Int {
        not is_repeated(number, job.polygons)
          and not lacks_texture(number, job.polygons, textures.size)
      })
  }

  var renderer = Renderer(job.width, job.height, job.pool_size, background)
  renderer.draw(job.camera, job.polygons, textures)
}

fn draw_into<Pixel: Plain>(
  job: Job,
  textures: [Texture<Pixel>],
  background: Pixel,
  edit buffer: [Pixel],
  place: Place,
) -> Counts fails DoesNotFit | Refusal {
  spec right = place.column + job.width
  spec bottom = place.row + job.height
  spec fits = place.column >= 0
    and place.row >= 0
    and right <= place.stride
    and (bottom - 1) * place.stride + right <= buffer.size

  // A pixel that changes is in one of the picture's columns, and on one of its rows.
  claim every at in 0..buffer.size {
    identical(buffer[at], (old buffer)[at])
      or (fits
        and place.column <= at % place.stride < right
        and place.row <= at / place.stride < bottom)
  }

  // With a pool as wide as the screen, a picture is drawn if and only if it fits and nothing is
  // wrong with it, and a refusal changes no pixel.
  claim if job.pool_size >= job.width {
    succeeds
      == (fits and job.camera.is_usable() and every number: Int {
        not is_repeated(number, job.polygons)
          and not lacks_texture(number, job.polygons, textures.size)
      })
  }

  claim if job.pool_size >= job.width and fails { identical(buffer, old buffer) }

  var renderer = Renderer(job.width, job.height, job.pool_size, background)
  Place { stride, column, row } = place
  renderer.draw_into(job.camera, job.polygons, textures, edit buffer, stride, column, row)
}
