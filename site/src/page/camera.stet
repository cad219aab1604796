// Which part of the hall the stage shows.
import shading { Camera2d, vec2 }
import extra/gestures { Placement }
import ../scene/hall

// The stage's size, in the page's pixels.
var width = 1.0
var height = 1.0

// There's this much room, in cells, around the hall when it's all in view.
const margin = 0.4

live fitted = {
  (wide, high) = (F64(hall.size.x), F64(hall.size.y))
  scale = min(@width / (wide + 2.0 * margin), @height / (high + 2.0 * margin))
  Placement {
    x: (@width - wide * scale) / 2.0 - F64(hall.top_left.x) * scale,
    y: (@height - high * scale) / 2.0 - F64(hall.top_left.y) * scale,
    scale,
  }
}

pub live placement = @fitted

pub fn resize(new_width: Int, new_height: Int) {
  (@width, @height) = (F64(max(new_width, 1)), F64(max(new_height, 1)))
}

pub fn in_view() -> Camera2d {
  (left, top) = @placement.point_under(0.0, 0.0)
  Camera2d {
    top_left: vec2(F32(left), F32(top)),
    size: vec2(F32(@width), F32(@height)) / F32(@placement.scale),
  }
}
