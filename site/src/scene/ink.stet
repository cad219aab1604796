// Paints shapes, one over another, for a single pixel. A shape is given as the pixel's distance
// from its edge, which is negative inside it. All lengths are in cells.
import shading { Rgb, Rgba, Vec2, saturate, smoothstep, srgb, vec2 }
import ../rules/floor { Cell }

pub const dark = srgb(0x14181f)
pub const steel = srgb(0x8b95a3)
pub const hazard = srgb(0xffc21a)

// Everything is lit from the top left, so shadows fall this way.
pub const shadow_fall = vec2(0.6, 0.8)

// `color` is premultiplied, and `pixel` is the width that an edge is smoothed over.
pub data Ink { pixel: F32, color: Rgba = shading.transparent }

pub fn Ink.fill(edit self, distance: F32, color: Rgb, opacity: F32 = 1.0) {
  @color = @color.mix(color.opaque(), saturate(0.5 - distance / @pixel) * opacity)
}

// A shape with a soft edge, for shadows and glows.
pub fn Ink.blur(edit self, distance: F32, softness: F32, color: Rgb, opacity: F32) {
  @color = @color.mix(color.opaque(), smoothstep(softness, -softness, distance) * opacity)
}

pub fn circle(at: Vec2, radius: F32) -> F32 { at.length() - radius }

pub fn box(at: Vec2, half_size: Vec2, rounding: F32) -> F32 {
  beyond = at.abs() - half_size + vec2(rounding, rounding)
  beyond.max(Vec2.zero()).length() + min(max(beyond.x, beyond.y), 0.0) - rounding
}

// A line along a shape's edge.
pub fn outline(distance: F32, half_width: F32) -> F32 { distance.abs() - half_width }

// Lines that cross the x axis once in every period.
pub fn stripes(x: F32, period: F32, half_width: F32) -> F32 {
  (shading.fract(x / period + 0.5) - 0.5).abs() * period - half_width
}

pub fn center(cell: Cell) -> Vec2 { vec2(F32(cell.x), F32(cell.y)) }
