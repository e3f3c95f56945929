// Few of a scene's polygons get as far as being inserted, and fewer are painted. So each gets its
// Surface and its Skin when that's first needed.

import ./camera { Lens }
import ./depth { Depth }
import ./scene { Scene, Shot }
import ./surface { Surface }
import ./texture { Stencil, Texture }
import ./tile { PackedTile, Skin }

type LazySkin = unsolved(tile: PackedTile, repeats: Bool) | solved(Skin)

fn LazySkin.texture(self) -> Size {
  match self {
    :unsolved(tile, _) => tile.texture
    :solved(skin) => skin.texture
  }
}

// The lists keep their memory from one frame to the next.
pub type Surfaces {
  pub readonly all: List<Surface> = [],
  skins: List<LazySkin> = [],  // one for each surface
  positions: List<u32?> = [],  // where the surface of each of the scene's ids is
}

pub fn Surfaces.new() -> Surfaces { Surfaces {} }

pub fn Surfaces.clear(edit self, id_count: Size) {
  @all.clear()
  @skins.clear()
  @positions.clear()
  @positions.grow_by(id_count, none)
}

// Returns where a polygon's surface is in `all`.
pub fn Surfaces.position_of(edit self, id: u32, scene: Scene, shot: Shot) -> u32 {
  if @positions[id] is some(known) { return known }
  (polygon, lens, position) = (shot.polygon(id), shot.lens, u32(@all.size))
  @all.push(Surface { depth: Depth.of(polygon, lens), extent: scene.extent(id) })
  @skins.push(:unsolved(polygon.tile, polygon.repeats))
  @positions[id] = position
  position
}

pub spec fn Surfaces.skin_of(self, position: u32, lens: Lens) -> Skin? {
  match try @skins.get(position) {
    :solved(skin) => skin
    :unsolved(tile, repeats) => Skin(tile, (try @all.get(position)).depth, lens, repeats)
  }
}

pub spec fn Surfaces.look_like(self, other: Surfaces, lens: Lens) -> Bool {
  identical(@all, other.all) and every position: u32 {
    identical(@skin_of(position, lens), other.skin_of(position, lens))
  }
}

pub fn Surfaces.skin(edit self, position: u32, lens: Lens) -> Skin {
  claim identical(@skin_of(position, lens), some(result)), @look_like(old self, lens)

  match @skins[position] {
    :solved(skin) => skin
    :unsolved(tile, repeats) => {
      skin = Skin(tile, @all[position].depth, lens, repeats)
      @skins[position] = :solved(skin)
      skin
    }
  }
}

// Returns none if a surface's texture has no holes.
pub inline fn Surfaces.stencil<Pixel: Plain>(
  edit self,
  position: u32,
  textures: [Texture<Pixel>],
  lens: Lens,
) -> Stencil? {
  texture = textures[@skins[position].texture()]
  if not texture.has_holes() { return none }
  texture.stencil(@skin(position, lens), @all[position].depth.nearness)
}
