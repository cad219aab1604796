// The presses, and the bales that slide out of them. Every piece of a bale is drawn.
import gpu
import graphics { RenderPass }
import shading { Quad, Rgb, Rgba, Vec2, sin, smoothstep, srgb, vec2 }
import ../rules/bales { Press, bale_size }
import ../rules/floor
import ../rules/materials { Material }
import ./ink { Ink, box, center, outline, stripes }
import ./scraps { Scrap }
import ./sorters

const rows = 20
const columns = bale_size / rows
const piece_pitch: F32 = 0.165
const half_bale = vec2(0.88, 1.7)

// From a press's center to the middle of its chamber, and from one bale to the next.
const chamber = vec2(0.7, 0.0)
const bale_pitch: F32 = 2.12
const slide_seconds: F32 = 0.7

// The middle of a bale that has been pushed on this many places. Place 0 is the chamber.
pub fn bale_center(material: Material, place: F32) -> Vec2 {
  center(floor.press(material)) + chamber + vec2(place * bale_pitch + min(place, 1.0) * 0.1, 0.0)
}

// How much of the way to its next place each bale has slid, this many seconds after a new one.
pub fn slide(age: F32) -> F32 { smoothstep(0.0, slide_seconds, age) }

// A press or a bale. `age` is the seconds since the press last finished a bale.
pub data Block { at: Vec2, color: Rgb, age: F32 }

pub data Dock { presses: List<Block> = [], bales: List<Block> = [], pieces: List<Scrap> = [] }

pub fn Dock.add(edit self, press: Press, age: F32) {
  material = press.material
  color = scraps.color_of(material)
  @presses.push(Block { at: center(floor.press(material)), color, age })
  @add_pieces(press.loose, material, bale_center(material, 0.0), press.bales_made)

  slid = slide(age)
  for k, bale in press.dock {
    newer = press.dock.size - 1 - k
    at = bale_center(material, F32(newer) + slid)
    @bales.push(Block { at, color, age })
    @add_pieces(bale.pieces, material, at, press.bales_made - 1 - newer)
  }
}

// Strays are drawn last and outlined, so that they stand out.
fn Dock.add_pieces(edit self, pieces: [Material], product: Material, at: Vec2, number: Int) {
  for wants_strays in [false, true] {
    for k, material in pieces {
      if (material != product) != wants_strays { continue }
      seed = u32.wrap(number * bale_size + k)
      rim: F32 = if wants_strays { 1.0 } else { 0.0 }
      @pieces.push(Scrap { at: at + place_in_bale(k), material, seed, radius: 0.14, rim })
    }
  }
}

// A bale is packed a column at a time, from its far side back toward the ram.
fn place_in_bale(k: Int) -> Vec2 {
  vec2(F32(columns - 1) / 2.0 - F32(k / rows), F32(k % rows) - F32(rows - 1) / 2.0) * piece_pitch
}

// The rollers, and the bales' backs, which go under the pieces.
pub fn Dock.draw_beds(self, edit pass: RenderPass, pixel: F32) {
  pass.draw_quads(
    gpu.Buffer.of(@presses),
    :premultiplied,
    press => Quad.rectangle(press.at + vec2(3.5, 0.0), vec2(11.0, 5.0), 0.0),
    (spot, press) => bed_color(spot.position_2d() - press.at, pixel),
  )
  pass.draw_quads(
    gpu.Buffer.of(@bales),
    :premultiplied,
    bale => Quad.rectangle(bale.at, vec2(2.8, 4.6), 0.0),
    (spot, bale) => {
      at = spot.position_2d() - bale.at
      var paint = Ink { pixel }
      paint.blur(box(at - ink.shadow_fall * 0.16, half_bale, 0.2), 0.14, ink.dark, 0.85)
      paint.fill(box(at, half_bale, 0.12), bale.color * 0.4)
      paint.color
    },
  )
}

pub const case_center = vec2(0.1, 0.0)
pub const half_case = vec2(1.62, 1.95)

fn bed_color(at: Vec2, pixel: F32) -> Rgba {
  var paint = Ink { pixel }
  track = box(at - vec2(5.0, 0.0), vec2(4.0, 1.5), 0.1)
  paint.fill(track, srgb(0x2b323d))
  paint.fill(max(track + 0.12, stripes(at.x, 0.42, 0.12)), srgb(0x4a5462))
  paint.fill(max(track + 0.12, stripes(at.x + 0.04, 0.42, 0.03)), srgb(0x6d7888))
  sorters.paint_shadow(edit paint, at - case_center, half_case)
  paint.fill(box(at - case_center, half_case, 0.3), srgb(0x1d222b))
  paint.color
}

// The wires around the bales, and the presses' cases, which go over the pieces.
pub fn Dock.draw_covers(self, edit pass: RenderPass, seconds: F32, pixel: F32) {
  pass.draw_quads(
    gpu.Buffer.of(@bales),
    :premultiplied,
    bale => Quad.rectangle(bale.at, half_bale * 2.0, 0.0),
    (spot, bale) => {
      // The wires lie between rows, and are too thin to hide a piece.
      var paint = Ink { pixel }
      wires = stripes(spot.position_2d().y - bale.at.y, 6.0 * piece_pitch, 0.018)
      paint.fill(wires, ink.dark, 0.7)
      paint.color
    },
  )
  pass.draw_quads(
    gpu.Buffer.of(@presses),
    :premultiplied,
    press => Quad.square(press.at, 2.1),
    (spot, press) => case_color(spot.position_2d() - press.at, press, seconds, pixel),
  )
}

fn case_color(at: Vec2, press: Block, seconds: F32, pixel: F32) -> Rgba {
  var paint = Ink { pixel }
  opening = box(at - chamber, half_bale + vec2(0.02, 0.02), 0.1)
  body = box(at - case_center, half_case, sorters.case_rounding)
  sorters.paint_case(edit paint, at, body, opening, ink.steel)
  paint.fill(box(at - vec2(-1.2, 0.0), vec2(0.16, 1.7), 0.08), press.color)

  // The ram nudges all the time, and follows each finished bale to the door.
  push = smoothstep(0.0, slide_seconds, press.age) - smoothstep(slide_seconds, 1.1, press.age)
  ram = -0.36 + sin(seconds * 6.0) * 0.06 + push * 1.8
  beside_rods = vec2(at.x, at.y.abs() - 0.85)
  paint.fill(max(outline(beside_rods.y, 0.08), max(-0.8 - at.x, at.x - ram)), srgb(0xe4e9ef))
  paint.fill(box(beside_rods + vec2(0.76, 0.0), vec2(0.2, 0.26), 0.06), srgb(0x39424f))
  paint.fill(box(at - vec2(ram, 0.0), vec2(0.08, half_bale.y), 0.03), srgb(0x39424f))
  paint.color
}
