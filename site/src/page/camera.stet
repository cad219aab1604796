// Which part of the hall the stage shows.
import shading { Camera2d, Vec2, vec2 }
import extra/gestures { Motion, Placement }
import ../scene/hall

// The stage's size, in the page's pixels.
var width = 1.0
var height = 1.0

// There's this much room, in cells, around the hall when it's all in view.
const margin = 0.4

live fitted = {
  (wide, high) = (F64(hall.size.x), F64(hall.size.y))
  scale = min(@width / (wide + 2.0 * margin), @height / (high + 2.0 * margin))
  Placement {
    x: (@width - wide * scale) / 2.0 - F64(hall.top_left.x) * scale,
    y: (@height - high * scale) / 2.0 - F64(hall.top_left.y) * scale,
    scale,
  }
}

// This is none until the player zooms in.
var zoomed: Placement? = none
const most_pixels_to_a_cell = 140.0

pub live placement = @zoomed else @fitted
pub live is_zoomed = @zoomed is not none

pub fn follow(motion: Motion) {
  var moved = @placement
  moved.follow(
    motion,
    min_scale: @fitted.scale,
    max_scale: max(most_pixels_to_a_cell, @fitted.scale),
  )

  // The view stays within what's seen from all the way out, so the hall can't be lost.
  zoom = moved.scale / @fitted.scale
  moved.x = moved.x.clamp(@fitted.x * zoom - @width * max(zoom - 1.0, 0.0), @fitted.x * zoom)
  moved.y = moved.y.clamp(@fitted.y * zoom - @height * max(zoom - 1.0, 0.0), @fitted.y * zoom)
  @zoomed = if zoom > 1.001 { moved } else { none }
}

pub fn press_key(event: KeyEvent) {
  motion = gestures.key(event, @width, @height) else return
  event.prevent_default()
  follow(motion)
}

pub fn show_all() { @zoomed = none }

// The place in the hall that's drawn at this point of the stage.
pub fn point_under(x: F64, y: F64) -> Vec2 {
  (across, down) = @placement.point_under(x, y)
  vec2(F32(across), F32(down))
}

pub fn resize(new_width: Int, new_height: Int) {
  (@width, @height) = (F64(max(new_width, 1)), F64(max(new_height, 1)))
}

pub fn in_view() -> Camera2d {
  Camera2d {
    top_left: point_under(0.0, 0.0),
    size: vec2(F32(@width), F32(@height)) / F32(@placement.scale),
  }
}
