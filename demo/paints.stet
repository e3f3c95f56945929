// The demo's textures, made by formula. A colour is 0xRRGGBB.

import spanrooms { Texture }

import ./silhouettes

pub type Paint =
  | brick
  | flagstone
  | plank
  | marble
  | rug
  | banner
  | crystal
  | grass
  | grate
  | figure

// The key of every texture. No colour has its top byte.
const hole: u32 = 0xff00_0000

// The renderer doesn't light anything, so each paint comes in several shades.
pub const shades = 6

// The textures before this position have no holes.
pub const solid_count = Paint.grate.texture(0)

pub fn Paint.texture(self, shade: Int) -> Size { Int(self) * shades + shade }

pub fn textures() -> List<Texture<u32>> {
  var all = List<Texture<u32>>()
  for paint in Paint.all {
    for shade in 0..shades {
      texels = List.filled_by(64 * 64, at => {
        colour = paint.colour(at % 64, at / 64)
        if colour == hole { hole } else { lit(colour, 55 + 9 * shade) }
      })

      all.push(Texture.keyed(64, 64, texels, hole))
    }
  }

  all
}

fn Paint.colour(self, x: Int, y: Int) -> u32 {
  grain = noise(x, y) % 10
  diamond = (2 * x - 63).abs() + (2 * y - 63).abs()
  match self {
    :brick => {
      along = x + y / 8 % 2 * 8
      if y % 8 == 0 or along % 16 == 0 { return lit(0x8a7f72, 80 + grain) }
      lit(0xc8704a, 72 + noise(along / 16 % 4, y / 8) % 20 + grain)
    }
    :flagstone => {
      if x % 32 == 0 or y % 32 == 0 { return 0x4a463f }
      lit(if x / 32 == y / 32 { 0xc9c0ac } else { 0x8b8a86 }, 88 + grain)
    }
    :plank => lit(0x8a5c34, if x % 16 == 0 { 55 } else { 78 + noise(x, y / 16) % 16 })
    :marble => lit(0xf2eadb, if y < 3 or y > 60 { 68 } else { 86 + noise(x / 4, (x + y) / 9) % 12 })
    :rug => {
      if x < 3 or x > 60 or diamond / 6 == 7 or diamond < 10 { return 0xe0b040 }
      lit(if diamond < 42 { 0x1f3f78 } else { 0xa01c28 }, 88 + grain)
    }
    :banner => {
      if x < 4 or x > 59 or y < 3 or y > 60 or diamond / 8 == 4 or diamond < 14 { return 0xf0cc58 }
      lit(0x24509c, 88 + grain)
    }
    :crystal => lit(0x70f0e8, 80 + (x + y) % 32 / 2)
    :grass => lit(0x62a848, 80 + 2 * grain)
    :grate => if silhouettes.is_in_grate(x, y) { lit(0x3c4048, 70 + 3 * grain) } else { hole }
    :figure => match silhouettes.limb_at(x, y) {
      some(:head) => 0xe8b890
      some(:body | :arm) => lit(0x38a050, 82 + grain)
      some(:leg) => lit(0x50402c, 82 + grain)
      some(:spear) => 0xd8dce4
      none => hole
    }
  }
}

fn noise(x: Int, y: Int) -> Int {
  mixed = u32(x * 521 + y + 1) *% 0x9e37_79b1
  Int(((mixed ^ (mixed >> 15)) *% 0x85eb_ca6b) >> 16)
}

fn lit(colour: u32, percent: Int) -> u32 {
  var scaled: u32 = 0
  for shift in [0, 8, 16] {
    scaled |= u32(Int((colour >> shift) & 0xff) * percent / 100) << shift
  }

  scaled
}
