// The wide belt that brings the rubbish up from the tipping pit, and the hopper that it falls into.
// What's on it is only a picture of the mix. Pieces are counted from when they leave the hopper.
import gpu
import graphics { RenderPass }
import shading { Quad, Rgba, Vec2, random, smoothstep, srgb, vec2 }
import ../rules/floor
import ../rules/materials { Tally }
import ./ink { Ink, box, center, circle, outline, stripes }
import ./scraps { Scrap }
import ./sorters

const hopper = center(floor.hopper)
const length: F32 = 10.6
const scrap_count = 1100
const half_case = vec2(1.52, 1.52)

// The belt moves one scrap's spacing for each piece that's fed, so it stops when the hopper does.
pub fn load(mix: Tally, fed: Int) -> List<Scrap> {
  List.filled_by(scrap_count, ahead => {
    number = fed + ahead
    to_go = F32(ahead) / F32(scrap_count) * length

    // It's heaped along its middle, and swirls inward as it falls.
    sideways = (random(3 * number) + random(3 * number + 1) - 1.0) * 1.15
    falling = smoothstep(1.5, 0.0, to_go)
    swirl = shading.direction(falling * 2.5)
    Scrap {
      at: hopper + vec2(sideways * (1.0 - falling * 0.8), to_go).rotate(swirl),
      material: mix.pick(
        (random(3 * number + 2) * F32(mix.total())).to_int_clamped(0, mix.total() - 1)
      ),
      seed: u32.wrap(number),
      spin: falling * 3.0,
    }
  })
}

fn draw_over_intake(edit pass: RenderPass, color: pure fn(Vec2) -> Rgba) {
  pass.draw_quads(
    gpu.Buffer.of([hopper]),
    :premultiplied,
    at => Quad.rectangle(at + vec2(0.0, length / 2.0), vec2(4.8, length + 4.8), 0.0),
    (spot, at) => color(spot.position_2d() - at),
  )
}

pub fn draw_bed(edit pass: RenderPass, fed: Int, pixel: F32) {
  travel = F32(fed % scrap_count) / F32(scrap_count) * length
  draw_over_intake(edit pass, at => {
    var paint = Ink { pixel }
    half_belt = vec2(1.3, length / 2.0)
    belt = box(at - vec2(0.0, length / 2.0), half_belt, 0.1)
    sorters.paint_shadow(edit paint, at - vec2(0.0, length / 2.0), half_belt)
    sorters.paint_shadow(edit paint, at - vec2(0.0, length), vec2(1.52, 0.6))
    sorters.paint_shadow(edit paint, at, half_case)
    paint.fill(belt, ink.steel)
    paint.fill(belt + 0.1, srgb(0x272c35))
    paint.fill(max(belt + 0.1, stripes(at.y + travel, length / 20.0, 0.04)), ink.steel, 0.3)
    paint.fill(circle(at, 1.3), srgb(0x1d222b))
    paint.color
  })
}

// The hopper's lamp is green while it feeds, and red while it waits.
pub fn draw_covers(edit pass: RenderPass, is_waiting: Bool, pixel: F32) {
  lamp = if is_waiting { srgb(0xff3b30) } else { srgb(0x4cff9a) }
  draw_over_intake(edit pass, at => {
    var paint = Ink { pixel }
    sorters.paint_case(edit paint, at, box(at, half_case, 0.24), circle(at, 1.2), srgb(0x66748a))
    paint.blur(circle(at, 0.2), 0.35, ink.dark, 0.9)
    paint.fill(circle(at - vec2(1.14, -1.14), 0.22), ink.dark)
    paint.fill(circle(at - vec2(1.14, -1.14), 0.16), lamp)

    hood = box(at - vec2(0.0, length), vec2(1.52, 0.6), 0.18)
    paint.blur(max(hood - 0.2, at.x.abs() - 1.1), 0.25, ink.dark, 0.6)
    paint.fill(hood, srgb(0x66748a))
    warning = max(hood + 0.1, outline(at.y - length + 0.3, 0.16))
    paint.fill(warning, ink.hazard)
    paint.fill(max(warning, stripes(at.x + at.y, 0.6, 0.15)), ink.dark)
    paint.color
  })
}
