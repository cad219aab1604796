// Highlights, which draw the eye to a belt or a machine.
import gpu
import graphics { RenderPass }
import shading { Quad, Rgb, Vec2, direction, saturate, srgb, vec2, white }
import ../rules/design { Design }
import ../rules/layout { Belt }
import ../rules/routes { Route }
import ./ink { Ink, outline }
import ./riders
import ./things { Footprint, Thing }

const selected_color = srgb(0x7a3cff)
const alarm_color = srgb(0xff2e1f)
const advice_color = srgb(0xff7a00)

// A belt whose end the player is dragging.
pub data Aim { belt: Belt, to: Vec2 }

// What the player is attending to.
pub data Focus { selected: Thing? = none, hovered: Thing? = none, aim: Aim? = none }

data Stroke { from: Vec2, to: Vec2, radius: F32, color: Rgb }

// A ring with a `gap` is only drawn at its corners, from that far out.
data Ring { around: Footprint, color: Rgb, gap: F32 = -1.0 }

// `glows` go under the belts, and the rest over everything.
pub type Marks { glows: List<Stroke> = [], rings: List<Ring> = [], arrow: List<Stroke> = [] }

// `pulse` swings between 0.0 and 1.0.
pub fn Marks.new(plan: Design, focus: Focus, pulse: F32) -> Marks {
  var marks = Marks {}
  marks.show_forecast(plan, pulse)
  if focus.aim is some(aim) { marks.show_aim(plan, aim) }
  if focus.hovered is some(thing) {
    marks.highlight(plan, thing, selected_color.mix(white, 0.35))
  }

  if focus.selected is some(thing) { marks.highlight(plan, thing, selected_color) }
  marks
}

fn Marks.show_forecast(edit self, plan: Design, pulse: F32) {
  for route in plan.routes {
    if not plan.circling_on(route.belt).is_empty() or plan.forecast.on(route.belt).will_back_up() {
      @glow(route, 0.66 + pulse * 0.14, alarm_color)
    }
  }

  if plan.advice() is some(best) {
    around = things.footprint(plan, :machine(best.slot))
    swell = 0.12 + pulse * 0.14
    wider = Footprint { ..around, half_size: around.half_size + vec2(swell, swell) }
    @rings.push(Ring { around: wider, color: advice_color, gap: 0.9 })
  }
}

fn Marks.highlight(edit self, plan: Design, thing: Thing, color: Rgb) {
  if not thing.is_in(plan) { return }
  if thing.target() is some(target) {
    @rings.push(Ring { around: things.footprint(plan, target), color })
  } else if thing is :belt(belt) and plan.route(belt) is some(route) {
    @glow(route, 0.62, color)
  }
}

// Rings everything that the belt could be dropped on, and points from its start to the pointer.
fn Marks.show_aim(edit self, plan: Design, aim: Aim) {
  for target in plan.targets() { @highlight(plan, Thing.of(target), white) }

  from = ink.center((plan.route(aim.belt) else return).cells[routes.first_open])
  back = (from - aim.to).normalize_or_zero() * 0.75
  tails = [from, aim.to + back.rotate(direction(0.55)), aim.to + back.rotate(direction(-0.55))]
  for tail in tails {
    @arrow.push(Stroke { from: tail, to: aim.to, radius: 0.19, color: white })
  }

  for tail in tails {
    @arrow.push(Stroke { from: tail, to: aim.to, radius: 0.13, color: selected_color })
  }
}

fn Marks.glow(edit self, route: Route, radius: F32, color: Rgb) {
  for half in 3..=2 * route.last_open() {
    from = riders.along(route, F32(half) / 2.0)
    to = riders.along(route, F32(min(half + 1, 2 * route.length())) / 2.0)
    @glows.push(Stroke { from, to, radius, color })
  }
}

pub fn Marks.draw_under(self, edit pass: RenderPass, pixel: F32) {
  draw_strokes(edit pass, @glows, pixel)
}

pub fn Marks.draw_over(self, edit pass: RenderPass, pixel: F32) {
  pass.draw_quads(
    gpu.Buffer.of(@rings),
    :premultiplied,
    ring => Quad.rectangle(ring.around.at, ring.around.half_size * 2.0 + vec2(1, 1), 0.0),
    (spot, ring) => {
      var paint = Ink { pixel }
      from_center = (spot.position_2d() - ring.around.at).abs()
      whole = outline(ring.around.distance(spot.position_2d()) - 0.16, 0.09)
      line = max(whole, ring.gap - min(from_center.x, from_center.y))
      paint.fill(line - 0.04, white, 0.8)
      paint.fill(line, ring.color)
      paint.color
    },
  )
  draw_strokes(edit pass, @arrow, pixel)
}

fn draw_strokes(edit pass: RenderPass, strokes: List<Stroke>, pixel: F32) {
  pass.draw_quads(
    gpu.Buffer.of(strokes),
    :premultiplied,
    stroke => Quad.square(
      stroke.from.mix(stroke.to, 0.5),
      (stroke.to - stroke.from).length() / 2.0 + stroke.radius + pixel,
    ),
    (spot, stroke) => {
      (at, span) = (spot.position_2d() - stroke.from, stroke.to - stroke.from)
      nearest = span * saturate(at.dot(span) / max(span.length_squared(), 1e-6))
      var paint = Ink { pixel }
      paint.fill(ink.circle(at - nearest, stroke.radius), stroke.color)
      paint.color
    },
  )
}
