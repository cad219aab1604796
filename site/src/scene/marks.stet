// Highlights, which draw the eye to a belt or a machine.
import gpu
import graphics { RenderPass }
import shading { Quad, Rgb, Vec2, saturate, srgb, vec2, white }
import ../rules/design { Design }
import ../rules/routes { Route }
import ./ink { Ink, outline }
import ./riders
import ./things { Footprint, Thing }

const selected_color = srgb(0x7a3cff)

// What the player is attending to.
pub data Focus { selected: Thing? = none, hovered: Thing? = none }

data Stroke { from: Vec2, to: Vec2, radius: F32, color: Rgb }
data Ring { around: Footprint, color: Rgb }

// `glows` go under the belts, and `rings` over everything.
pub type Marks { glows: List<Stroke> = [], rings: List<Ring> = [] }

pub fn Marks.new(plan: Design, focus: Focus) -> Marks {
  var marks = Marks {}
  if focus.hovered is some(thing) {
    marks.highlight(plan, thing, selected_color.mix(white, 0.35))
  }

  if focus.selected is some(thing) { marks.highlight(plan, thing, selected_color) }
  marks
}

fn Marks.highlight(edit self, plan: Design, thing: Thing, color: Rgb) {
  if not thing.is_in(plan) { return }
  if thing.target() is some(target) {
    @rings.push(Ring { around: things.footprint(plan, target), color })
  } else if thing is :belt(belt) and plan.route(belt) is some(route) {
    @glow(route, 0.62, color)
  }
}

fn Marks.glow(edit self, route: Route, radius: F32, color: Rgb) {
  for half in 3..=2 * route.last_open() {
    from = riders.along(route, F32(half) / 2.0)
    to = riders.along(route, F32(min(half + 1, 2 * route.length())) / 2.0)
    @glows.push(Stroke { from, to, radius, color })
  }
}

pub fn Marks.draw_under(self, edit pass: RenderPass, pixel: F32) {
  draw_strokes(edit pass, @glows, pixel)
}

pub fn Marks.draw_over(self, edit pass: RenderPass, pixel: F32) {
  pass.draw_quads(
    gpu.Buffer.of(@rings),
    :premultiplied,
    ring => Quad.rectangle(ring.around.at, ring.around.half_size * 2.0 + vec2(1, 1), 0.0),
    (spot, ring) => {
      var paint = Ink { pixel }
      line = outline(ring.around.distance(spot.position_2d()) - 0.16, 0.09)
      paint.fill(line - 0.04, white, 0.8)
      paint.fill(line, ring.color)
      paint.color
    },
  )
}

fn draw_strokes(edit pass: RenderPass, strokes: List<Stroke>, pixel: F32) {
  pass.draw_quads(
    gpu.Buffer.of(strokes),
    :premultiplied,
    stroke => Quad.square(
      stroke.from.mix(stroke.to, 0.5),
      (stroke.to - stroke.from).length() / 2.0 + stroke.radius + pixel,
    ),
    (spot, stroke) => {
      (at, span) = (spot.position_2d() - stroke.from, stroke.to - stroke.from)
      nearest = span * saturate(at.dot(span) / max(span.length_squared(), 1e-6))
      var paint = Ink { pixel }
      paint.fill(ink.circle(at - nearest, stroke.radius), stroke.color)
      paint.color
    },
  )
}
