// The reject heap. The chutes lead under the floor to a spout, which throws each reject onto it.
import gpu
import graphics { RenderPass }
import math { pi }
import shading { Quad, exp, noise, saturate, sin, smoothstep, srgb, vec2 }
import ../rules/clock { PlantClock }
import ../rules/floor
import ./ink { Ink, box, center, circle, outline, stripes }
import ./recent { Recent }
import ./scraps { Scrap }

pub const middle = center(floor.heap)
const spout = middle + vec2(0.0, -3.3)
const pen_radius: F32 = 2.95
const half_wall: F32 = 0.09
pub const outer_radius = pen_radius + half_wall
const flight_seconds: F32 = 0.6

// The heap spreads quickly at first, and never outgrows its pen.
fn radius_of(count: Int) -> F32 { 2.7 * (1.0 - exp(F32(count) / -900.0)).sqrt() }

// The newest rejects, which have buried all the others.
pub fn pile(lately: Recent, now: PlantClock) -> List<Scrap> {
  var all = List<Scrap>()
  for k, reject in lately.rejects {
    flight = saturate(F32(now.seconds_since(reject.tick)) / flight_seconds)
    landing = middle + scraps.scatter(reject.number) * radius_of(reject.number)
    sinking = smoothstep(0.0, 80.0, F32(k + recent.rejects_kept - lately.rejects.size))
    all.push(Scrap {
      at: spout.mix(landing, flight * (2.0 - flight)),
      material: reject.material,
      seed: u32.wrap(reject.number),
      radius: scraps.usual_radius * sinking * (1.0 + sin(flight * F32(pi)) * 0.5),
      spin: flight * 6.0,
    })
  }

  all
}

pub fn draw_pen(edit pass: RenderPass, count: Int, pixel: F32) {
  radius = radius_of(count)
  bulk = smoothstep(100.0, 900.0, F32(count))
  pass.draw_quads(
    gpu.Buffer.of([middle]),
    :premultiplied,
    at => Quad.square(at, 3.5),
    (spot, pen) => {
      at = spot.position_2d() - pen
      var paint = Ink { pixel }
      paint.blur(circle(at - ink.shadow_fall * 0.15, pen_radius + 0.1), 0.2, ink.dark, 0.5)
      paint.fill(circle(at, pen_radius), srgb(0x4a463f) * (0.8 + noise(at * 2.0) * 0.4))
      paint.fill(outline(circle(at, pen_radius), half_wall), ink.steel)
      paint.blur(circle(at, radius), 0.3, ink.dark, bulk)
      paint.color
    },
  )
}

// Shading the far side makes the scraps read as a mound.
pub fn draw_spout_and_shade(edit pass: RenderPass, count: Int, pixel: F32) {
  radius = radius_of(count) + 0.2
  pass.draw_quads(
    gpu.Buffer.of([middle]),
    :premultiplied,
    at => Quad.square(at, 5.4),
    (spot, pen) => {
      at = spot.position_2d() - pen
      var paint = Ink { pixel }
      away = smoothstep(0.3, 1.35, (at / radius + ink.shadow_fall * 0.35).length())
      paint.blur(circle(at, radius), 0.1, ink.dark, away * 0.7)

      from_spout = spot.position_2d() - spout + vec2(0.0, 0.3)
      pipe = box(from_spout, vec2(0.42, 0.62), 0.2)
      paint.blur(
        box(from_spout - ink.shadow_fall * 0.2, vec2(0.42, 0.62), 0.2),
        0.15,
        ink.dark,
        0.5,
      )
      paint.fill(pipe, ink.steel * (1.0 - (from_spout.x + 0.12).abs() * 1.4))
      collar = box(from_spout - vec2(0.0, 0.5), vec2(0.52, 0.17), 0.05)
      paint.fill(collar, ink.hazard)
      paint.fill(max(collar, stripes(from_spout.x + from_spout.y, 0.34, 0.085)), ink.dark)
      paint.color
    },
  )
}
