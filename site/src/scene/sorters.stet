// The sorting machines. Each has a deck that the pieces cross, and over that a housing with a
// window, its works, and a gauge for each material.
import gpu
import graphics { RenderPass }
import shading { Quad, Rgb, Rgba, Vec2, srgb, vec2, white }
import ../rules/layout { Machine }
import ../rules/machines { Kind }
import ../rules/materials { Material }
import ./ink { Ink, box, center, circle }
import ./scraps
import ./works

pub const half_size = vec2(1.52, 1.52)

// Of the corners of a case, whether it's a machine's or a press's.
pub const case_rounding: F32 = 0.24

// `picks` has the chance that each material is picked out, from 0.0 to 1.0.
pub data Housing { at: Vec2, kind: Kind, tuning: u32, picks: [F32; materials.material_count] }

pub fn Housing.of(machine: Machine) -> Housing {
  var picks: [F32; materials.material_count] = [0.0; materials.material_count]
  for material in Material.all {
    picks[Int(material)] = F32(machine.sorter.chance(material, :picked)) / F32(machines.certain)
  }

  Housing {
    at: center(machine.at),
    kind: machine.sorter.kind,
    tuning: u32(machine.sorter.tuning),
    picks,
  }
}

pub table color_of(kind: Kind) -> Rgb {
  :screen => srgb(0x23a56b)
  :magnet => srgb(0xdf453e)
  :blower => srgb(0xf4efe2)
  :eddy   => srgb(0xf2b01e)
  :eye    => srgb(0x2a93dc)
}

pub fn draw_decks(edit pass: RenderPass, housings: List<Housing>, seconds: F32, pixel: F32) {
  pass.draw_quads(
    gpu.Buffer.of(housings),
    :premultiplied,
    housing => Quad.square(housing.at, 2.2),
    (spot, housing) => {
      at = spot.position_2d() - housing.at
      var paint = Ink { pixel }
      paint_shadow(edit paint, at, half_size)
      paint.fill(window(at) - 0.1, srgb(0x1d222b))
      pattern = works.deck_pattern(housing.kind, at - window_center, seconds)
      paint.fill(max(window(at), pattern), color_of(housing.kind), 0.16)
      paint.color
    },
  )
}

pub fn draw_housings(edit pass: RenderPass, housings: List<Housing>, seconds: F32, pixel: F32) {
  pass.draw_quads(
    gpu.Buffer.of(housings),
    :premultiplied,
    housing => Quad.square(housing.at, 1.6),
    (spot, housing) => housing.color_at(spot.position_2d() - housing.at, seconds, pixel),
  )
}

const window_center = vec2(0.0, -0.14)

fn window(at: Vec2) -> F32 { box(at - window_center, vec2(1.24, 0.72), 0.3) }

fn Housing.color_at(self, at: Vec2, seconds: F32, pixel: F32) -> Rgba {
  var paint = Ink { pixel }
  paint_case(edit paint, at, box(at, half_size, case_rounding), window(at), color_of(@kind))
  works.paint(edit paint, @kind, at - window_center, seconds)
  @paint_gauges(edit paint, at - vec2(0.0, 1.03))

  // A stud lights up for each tune-up.
  for k in 0..machines.max_tuning {
    stud = circle(at - vec2(1.17, -1.27 + F32(k) * 0.22), 0.07)
    paint.fill(stud - 0.035, ink.dark, 0.75)
    if k < Int(@tuning) { paint.fill(stud, srgb(0xfff2a8)) }
  }

  paint.color
}

const gauge_size = vec2(0.4, 0.54)

// The machine's table at a glance. A perfect machine's bars would all be either full or empty.
fn Housing.paint_gauges(self, edit paint: Ink, at: Vec2) {
  paint.fill(box(at, vec2(1.24, 0.34), 0.1), ink.dark)
  column = (at.x / gauge_size.x + 3.0).to_int_clamped(0, materials.material_count - 1)
  color = scraps.color_of(Material.all[column])
  in_column = at - vec2((F32(column) - 2.5) * gauge_size.x, 0.0)
  track = box(in_column, gauge_size / 2.0 - vec2(0.05, 0.0), 0.02)
  level = gauge_size.y * (0.5 - @picks[column])
  paint.fill(track, color, 0.025)
  paint.fill(max(track, level - at.y), color)
}

pub fn paint_shadow(edit paint: Ink, at: Vec2, half: Vec2) {
  paint.blur(box(at - ink.shadow_fall * 0.28, half, 0.3), 0.26, ink.dark, 0.6)
}

// A painted steel case with a beveled edge, and an opening that shows what's drawn under it.
pub fn paint_case(edit paint: Ink, at: Vec2, body: F32, opening: F32, color: Rgb) {
  lit = color * (1.0 - at.dot(ink.shadow_fall) * 0.09)
  paint.blur(max(-opening - 0.08, body + 0.2), 0.14, ink.dark, 0.7)
  paint.fill(max(body, -opening), color * 0.25)
  paint.fill(max(body + 0.035, 0.04 - opening), lit.mix(white, 0.12))
  paint.fill(max(body + 0.1, 0.04 - opening), lit * 0.9)
}
