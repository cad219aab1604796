// The hall that the plant stands in: a concrete floor, and the walls around it.
import graphics { RenderPass }
import shading { Rgb, Vec2, modulo, noise, smoothstep, srgb, vec2, white }
import ../rules/floor
import ./ink { Ink, box, outline, stripes }

pub const top_left = vec2(-0.6, -1.0)
pub const size = vec2(40.9, 26.0)

const outside = srgb(0x1b2029)
const concrete = srgb(0xd9d3c5)
const sunlight = srgb(0xffe9b8)
const dock_paint = srgb(0x55606e)

// The loading dock begins here, just behind the mouths of the presses.
const dock_edge: F32 = 31.3

fn wall_distance(at: Vec2) -> F32 { box(at - top_left - size / 2.0, size / 2.0, 0.4) }

pub fn contains(at: Vec2) -> Bool { wall_distance(at) <= 0.0 }

pub fn draw_floor(edit pass: RenderPass, pixel: F32) {
  pass.fill(spot => floor_color(spot.position_2d(), pixel))
}

fn floor_color(at: Vec2, pixel: F32) -> Rgb {
  stains = 0.93 + noise(at * 0.3) * 0.09 + noise(at * 2.3) * 0.035
  var paint = Ink { pixel, color: (concrete * stains).opaque() }
  paint.fill(min(stripes(at.x - 0.5, 1.0, 0.01), stripes(at.y - 0.5, 1.0, 0.01)), ink.dark, 0.05)
  paint.fill(min(stripes(at.x - 0.5, 5.0, 0.015), stripes(at.y + 0.5, 5.0, 0.015)), ink.dark, 0.1)

  paint_markings(edit paint, at)
  paint.fill(dock_edge - at.x, dock_paint * stains)
  warning_line = outline(at.x - dock_edge, 0.16)
  paint.fill(warning_line, ink.hazard)
  paint.fill(max(warning_line, stripes(at.x + at.y, 0.8, 0.2)), ink.dark)

  paint.blur(-wall_distance(at - ink.shadow_fall * 0.25), 0.5, ink.dark, 0.45)
  paint.color.rgb() * (white + sunlight * (daylight(at) * 0.16))
}

// Worn paint shows the bays that new machines are put down in, and the edge of the working floor.
fn paint_markings(edit paint: Ink, at: Vec2) {
  wear = 0.3 + noise(at * 1.7) * 0.4
  working_floor = box(at - vec2(17.6, 12.0), vec2(11.4, 11.5), 0.6)
  (bay, middle) = (F32(floor.bay_size), F32(floor.bay_middle))
  in_bay = vec2(modulo(at.x, bay), modulo(at.y, bay)) - vec2(middle, middle)
  corners = max(
    outline(box(in_bay, vec2(1.75, 1.75), 0.1), 0.05),
    1.15 - min(in_bay.x.abs(), in_bay.y.abs()),
  )
  paint.fill(max(corners, working_floor), white, wear)

  walkway = max(outline(at.x - 6.4, 0.06), stripes(at.y, 1.0, 0.3))
  paint.fill(walkway, ink.hazard, wear)

  oil_stains = 0.9 - noise(at * 0.45 + vec2(7, 3)) - noise(at * 3.0) * 0.06
  paint.blur(oil_stains, 0.08, ink.dark, 0.1)
}

// The sun comes in through rows of skylights, and lies across the floor in slanting panes.
fn daylight(at: Vec2) -> F32 {
  slanted = vec2(at.x + at.y * 0.35, at.y)
  row = smoothstep(0.25, -0.25, stripes(slanted.x - 3.0, 13.0, 2.2))
  row * smoothstep(
    -0.12,
    0.12,
    min(stripes(slanted.y, 3.4, 0.14), stripes(slanted.x - 3.0, 13.0, 0.1)),
  )
}

// The walls are drawn last, so that bales can slide out of sight under them.
pub fn draw_walls(edit pass: RenderPass, pixel: F32) {
  pass.fill_with_alpha(:premultiplied, spot => {
    var paint = Ink { pixel }
    distance = wall_distance(spot.position_2d())
    paint.fill(-distance, outside)
    paint.fill(outline(distance - 0.08, 0.08), srgb(0x39424f))
    paint.color
  })
}
