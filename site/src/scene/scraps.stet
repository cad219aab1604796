// The scraps of rubbish. Each material has its own shape as well as its own color.
import gpu
import graphics { RenderPass }
import math { tau }
import shading { Quad, Rgb, Rgba, Vec2, direction, random, srgb, vec2, white }
import ../rules/materials { Material }
import ./ink { Ink, box, circle, outline }

pub const usual_radius: F32 = 0.15

// `seed` settles how a scrap lies and how bright it is. One with a `halo` is ringed in white, and
// one with a `rim` is outlined in black.
pub data Scrap {
  at: Vec2,
  material: Material,
  seed: u32,
  radius: F32 = usual_radius,
  spin: F32 = 0.0,
  halo: F32 = 0.0,
  rim: F32 = 0.0,
}

pub fn color_of(material: Material) -> Rgb { srgb(material.color) }

// A place within a circle of radius 1, which is always the same for the same seed.
pub fn scatter(seed: Int) -> Vec2 {
  direction(random(seed *% 4) * F32(tau)) * random(seed *% 4 +% 1).sqrt()
}

// A scrap's quad is this many times its radius, to leave room for its shadow and its halo.
const margin: F32 = 1.7

pub fn draw(edit pass: RenderPass, scraps: List<Scrap>, pixel: F32) {
  pass.draw_quads(
    gpu.Buffer.of(scraps),
    :premultiplied,
    scrap => Quad.square(scrap.at, scrap.radius * margin),
    (spot, scrap) => scrap.color_at((spot.uv * 2.0 - vec2(1, 1)) * margin, pixel / scrap.radius),
  )
}

// `at` is measured from the scrap's center, in radii.
fn Scrap.color_at(self, at: Vec2, pixel: F32) -> Rgba {
  turn = direction(random(Int(@seed) * 4 + 2) * F32(tau) + @spin)
  local = at.rotate(turn)
  color = color_of(@material) * (0.72 + random(Int(@seed) * 4 + 3) * 0.36)
  body = shape(@material, local)

  var paint = Ink { pixel }
  paint.fill(outline(circle(at, 1.4), 0.16), white, @halo)
  paint.blur(shape(@material, (at - ink.shadow_fall * 0.25).rotate(turn)), 0.3, ink.dark, 0.75)
  paint.fill(body - 0.24, ink.dark, @rim)
  paint.fill(body, color)
  paint.fill(max(body, marking(@material, local)), color * 0.5, 0.7)
  paint.fill(max(body, at.dot(ink.shadow_fall) + 0.45), white, 0.14)
  paint.color
}

fn shape(material: Material, at: Vec2) -> F32 {
  match material {
    :paper => box(at, vec2(0.92, 0.7), 0.05)
    :plastic => min(box(at + vec2(0.25, 0), vec2(0.85, 0.48), 0.35), box(at, vec2(1.1, 0.22), 0.05))
    :steel => circle(at, 0.82)
    :aluminium => box(at, vec2(0.98, 0.52), 0.18)
    :glass => max(at.x.abs() * 0.92 + at.y * 0.4 - 0.48, -at.y - 0.62 + at.x * 0.15)
    :grit => min(circle(at - vec2(0.3, 0.1), 0.52), circle(at + vec2(0.35, 0.15), 0.42))
  }
}

// Lines of print, a bottle's label, a tin's lid, and so on.
fn marking(material: Material, at: Vec2) -> F32 {
  match material {
    :paper => max(ink.stripes(at.y, 0.4, 0.05), at.x.abs() - 0.65)
    :plastic => outline(at.x + 0.3, 0.2)
    :steel => outline(circle(at, 0.5), 0.08)
    :aluminium => outline(at.x.abs() - 0.7, 0.07)
    :glass => outline(at.x + at.y * 0.3, 0.05)
    :grit => circle(at - vec2(0.4, 0.2), 0.16)
  }
}
