// Pallets, which are stacked in the bays that the job has no press for.
import gpu
import graphics { RenderPass }
import shading { Quad, Rgba, Vec2, direction, noise, random, srgb, vec2 }
import ../rules/floor
import ../rules/materials { Material }
import ./ink { Ink, box, center, stripes }

const half_size = vec2(0.95, 1.3)
const wood = srgb(0xb9925a)

data Pallet { at: Vec2, turn: Vec2 }

fn stacks(products: [Material]) -> List<Pallet> {
  var all = List<Pallet>()
  for bay, material in floor.products {
    if products.has(material) { continue }
    for k in 0..3 + bay * 3 % 4 {
      seed = bay * 40 + k * 3
      askew = vec2(random(seed), random(seed + 1) - 0.5) * 0.4
      at = center(floor.press(material)) + vec2(1.2 + F32(k / 2) * 2.5, 0.0) + askew
      all.push(Pallet { at, turn: direction((random(seed + 2) - 0.5) * 0.35) })
    }
  }

  all
}

pub fn draw(edit pass: RenderPass, products: [Material], pixel: F32) {
  pass.draw_quads(
    gpu.Buffer.of(stacks(products)),
    :premultiplied,
    pallet => Quad.square(pallet.at, 2.0),
    (spot, pallet) => color_at((spot.position_2d() - pallet.at).rotate(pallet.turn), pixel),
  )
}

fn color_at(at: Vec2, pixel: F32) -> Rgba {
  var paint = Ink { pixel }
  edge = box(at, half_size, 0.03)
  paint.blur(box(at - ink.shadow_fall * 0.14, half_size, 0.1), 0.14, ink.dark, 0.65)
  paint.fill(max(edge, stripes(at.y, 1.15, 0.13)), wood * 0.4)
  grain = 0.75 + noise(vec2(at.x * 14.0, at.y * 1.2)) * 0.35
  paint.fill(max(edge, stripes(at.x, 0.4, 0.15)), wood * grain)
  paint.color
}
