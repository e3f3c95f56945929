// Few of a scene's polygons get as far as being inserted, and fewer are painted. So each gets its
// Surface and its Skin when that's first needed.

import ./camera { Lens }
import ./depth { Depth }
import ./scene { Scene, Shot }
import ./surface { Surface }
import ./texture { Stencil, Texture }
import ./tile { PackedTile, Skin }

internal type LazySkin = unsolved(tile: PackedTile, repeats: Bool) | solved(Skin)

fn LazySkin.texture(self) -> Size {
  match self {
    :unsolved(tile, _) => tile.texture
    :solved(skin) => skin.texture
  }
}

// The lists keep their memory from one frame to the next.
pub type Surfaces {
  pub readonly all: List<Surface> = [],
  skins: List<LazySkin> = [],  // one for each surface
  positions: List<u32?> = [],  // where the surface of each of the scene's ids is
}

pub fn Surfaces.new() -> Surfaces { Surfaces {} }

pub fn Surfaces.clear(edit self, id_count: Size) {
  @all.clear()
  @skins.clear()
  @positions.clear()
  @positions.grow_by(id_count, none)
}

// Returns where a polygon's surface is in `all`.
pub fn Surfaces.position_of(edit self, id: u32, scene: Scene, shot: Shot) -> u32 {
  claim @keeps(old self, shot.lens)

  if @positions[id] is some(known) { return known }
  (polygon, lens, position) = (shot.polygon(id), shot.lens, u32(@all.size))
  @all.push(Surface { depth: Depth.of(polygon, lens), extent: scene.extent(id) })
  @skins.push(:unsolved(polygon.tile, polygon.repeats))
  @positions[id] = position
  position
}

pub spec fn Surfaces.skin_of(self, position: u32, lens: Lens) -> Skin? {
  match try @skins.get(position) {
    :solved(skin) => skin

    // The texture is named again, so that proofs know it without showing that `Skin.new` returns.
    :unsolved(tile, repeats) => Skin {
      ..Skin(tile, (try @all.get(position)).depth, lens, repeats),
      texture: tile.texture,
    }
  }
}

pub spec fn Surfaces.look_like(self, other: Surfaces, lens: Lens) -> Bool {
  identical(@all, other.all) and every position: u32 {
    identical(@skin_of(position, lens), other.skin_of(position, lens))
  }
}

// Each of the surfaces that `before` has is still in its place.
pub spec fn Surfaces.keeps(self, before: Surfaces, lens: Lens) -> Bool {
  @all.size >= before.all.size and every position: u32 {
    if position < before.all.size and before.skin_of(position, lens) is not none {
      identical(@all[position], before.all[position])
        and identical(@skin_of(position, lens), before.skin_of(position, lens))
    }
  }
}

// The surface has a texture, and at this pixel that has no hole.
pub spec fn Surfaces.is_solid_at<Pixel: Plain>(
  self,
  position: u32,
  x: Int,
  y: Int,
  textures: [Texture<Pixel>],
  lens: Lens,
) -> Bool {
  position < @all.size
    and @skin_of(position, lens) is some(skin)
    and skin.texture < textures.size
    and not textures[skin.texture].has_hole_at(
      textures[skin.texture].sampler(skin, @all[position].depth.nearness),
      x,
      y,
    )
}

pub fn Surfaces.skin(edit self, position: u32, lens: Lens) -> Skin {
  claim identical(@skin_of(position, lens), some(result)), @look_like(old self, lens)

  match @skins[position] {
    :solved(skin) => skin
    :unsolved(tile, repeats) => {
      skin = Skin(tile, @all[position].depth, lens, repeats)
      @skins[position] = :solved(skin)
      skin
    }
  }
}

// Returns none if a surface's texture has no holes.
pub inline fn Surfaces.stencil<Pixel: Plain>(
  edit self,
  position: u32,
  textures: [Texture<Pixel>],
  lens: Lens,
) -> Stencil? {
  claim @look_like(old self, lens)
  claim if position < @all.size {
    every y: Int {
      every x: Int {
        @is_solid_at(position, x, y, textures, lens)
          == not (result is some(holes) and holes.has_hole(x, y))
      }
    }
  }

  texture = textures[@skins[position].texture()]
  if not texture.has_holes() { return none }
  texture.stencil(texture.sampler(@skin(position, lens), @all[position].depth.nearness))
}
