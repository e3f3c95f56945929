// A generic function is only proved for the types that it's called with. So this draws a frame with
// each of the usual types of pixel.

import ./spanrooms { Camera, Frame, Polygon, Refusal, Renderer, Side, Texture, WrongTexelCount }
import ./src/survey { is_repeated, lacks_texture }

pub data Job { width: Side, height: Side, pool_size: Size, camera: Camera, polygons: [Polygon] }

pub fn draw_u8(job: Job, textures: [Texture<u8>]) -> Frame<u8> fails Refusal {
  draw(job, textures, 0)
}

pub fn draw_u16(job: Job, textures: [Texture<u16>]) -> Frame<u16> fails Refusal {
  draw(job, textures, 0)
}

pub fn draw_u32(job: Job, textures: [Texture<u32>]) -> Frame<u32> fails Refusal {
  draw(job, textures, 0)
}

pub fn keyed_u8(width: Side, height: Side, take texels: List<u8>, key: u8) -> Texture<u8>
    fails WrongTexelCount {
  Texture.keyed(width, height, texels, key)
}

pub fn keyed_u16(width: Side, height: Side, take texels: List<u16>, key: u16) -> Texture<u16>
    fails WrongTexelCount {
  Texture.keyed(width, height, texels, key)
}

pub fn keyed_u32(width: Side, height: Side, take texels: List<u32>, key: u32) -> Texture<u32>
    fails WrongTexelCount {
  Texture.keyed(width, height, texels, key)
}

fn draw<Pixel: Plain>(job: Job, textures: [Texture<Pixel>], background: Pixel) -> Frame<Pixel>
    fails Refusal {
  // A pool as wide as the screen is never refused.
  claim if job.pool_size >= job.width { never fails :pool_full(_) }

  // With such a pool, a frame is drawn if and only if nothing is wrong with it.
  claim if job.pool_size >= job.width {
    succeeds
      == (job.camera.is_usable() and every number: Int {
        not is_repeated(number, job.polygons)
          and not lacks_texture(number, job.polygons, textures.size)
      })
  }

  var renderer = Renderer(job.width, job.height, job.pool_size, background)
  renderer.draw(job.camera, job.polygons, textures)
}
