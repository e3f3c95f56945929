// Why a frame wasn't drawn.

pub type Refusal =
  | bad_camera
  | repeated_number(Int)
  | missing_texture(polygon: Int)
  | pool_full(row: Int)

Refusal is Shown {
  fn text(self) -> Text {
    match self {
      :bad_camera => "the camera needs finite angles, and a field of view from 1 to 179 degrees"
      :repeated_number(number) => "two polygons have the number {number}"
      :missing_texture(number) => "the texture of polygon {number} isn't in the list"
      :pool_full(row) => "row {row} needs more spans than the renderer's pool_size"
    }
  }
}
