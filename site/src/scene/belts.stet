// The belts, which are drawn a cell at a time.
import gpu
import graphics { RenderPass }
import math
import shading { Quad, Rgb, Rgba, Vec2, srgb, vec2 }
import ../rules/design { Design }
import ../rules/floor
import ../rules/layout { Belt }
import ../rules/routes { Route }
import ./ink { Ink, box, center, stripes }
import ./sorters

const half_width: F32 = 0.43
const rail_width: F32 = 0.08
const rubber = srgb(0x272c35)

// The belt comes in heading one way, and goes out heading the other.
pub data Tile { at: Vec2, heading: Vec2, onward: Vec2, rail: Rgb, is_chute: Bool }

// Where two belts cross, the one that runs up or down the floor is a bridge over the other.
pub data Tiles { ground: List<Tile> = [], bridges: List<Tile> = [] }

pub fn tiles(plan: Design) -> Tiles {
  var uses = Map<floor.Cell, Int>()
  for route in plan.routes {
    for cell in route.open_cells() { uses.get_or_insert(cell, 0) += 1 }
  }

  var laid = Tiles {}
  for route in plan.routes {
    for k in routes.first_open..=route.last_open() {
      tile = tile_at(route, k, rail_color(plan, route))
      is_bridge = uses.get(route.cells[k]) != 1 and tile.is_upright()
      if is_bridge { laid.bridges.push(tile) } else { laid.ground.push(tile) }
    }
  }

  laid
}

fn Tile.is_upright(self) -> Bool { @heading.x == 0 and @onward.x == 0 }

// The belt that can be seen in a cell. Bridges are drawn last, and each belt over those before it.
pub fn on_top_at(plan: Design, cell: floor.Cell) -> Belt? {
  var on_ground: Belt? = none, on_bridge: Belt? = none
  for route in plan.routes {
    for k in routes.first_open..=route.last_open() {
      if route.cells[k] != cell { continue }
      is_upright = tile_at(route, k, rail_color(plan, route)).is_upright()
      if is_upright { on_bridge = route.belt } else { on_ground = route.belt }
    }
  }

  on_bridge else on_ground
}

// A belt for what a machine picks has rails in that machine's color.
fn rail_color(plan: Design, route: Route) -> Rgb {
  :from(slot, :picked) = route.belt else return ink.steel
  sorters.color_of(plan.layout.machine(slot).sorter.kind)
}

fn tile_at(route: Route, k: Int, rail: Rgb) -> Tile {
  at = center(route.cells[k])
  heading = at - center(route.cells[k - 1])
  onward = route.cells.get(k + 1).map(next => center(next) - at)
  Tile { at, heading, onward: onward else heading, rail, is_chute: onward is none }
}

// A place as a distance along the belt, from -0.5 to 0.5 within the tile, and a distance from the
// belt's middle.
fn Tile.unbend(self, place: Vec2) -> Vec2 {
  local = place - @at
  if @heading.dot(@onward) > 0.5 {
    return vec2(local.dot(@heading), local.cross(@heading).abs())
  }

  from_pivot = local - (@onward - @heading) * 0.5
  angle = from_pivot.dot(@heading).atan2(-from_pivot.dot(@onward))
  vec2(angle / F32(math.pi / 2.0) - 0.5, (from_pivot.length() - 0.5).abs())
}

// `travel` is how far the belts have run, in cells.
pub fn draw(edit pass: RenderPass, laid: List<Tile>, travel: F32, pixel: F32) {
  buffer = gpu.Buffer.of(laid)
  fall = ink.shadow_fall * 0.14
  pass.draw_quads(
    buffer,
    :premultiplied,
    tile => Quad.square(tile.at + fall, 0.5),
    (spot, tile) => tile.shadow_at(spot.position_2d() - fall),
  )
  pass.draw_quads(
    buffer,
    :premultiplied,
    tile => Quad.square(tile.at, 0.5),
    (spot, tile) => tile.color_at(spot.position_2d(), travel, pixel),
  )
}

fn Tile.shadow_at(self, place: Vec2) -> Rgba {
  var paint = Ink { pixel: 1.0 }
  if not @is_chute { paint.blur(@unbend(place).y - 0.42, 0.08, ink.dark, 0.5) }
  paint.color
}

fn Tile.color_at(self, place: Vec2, travel: F32, pixel: F32) -> Rgba {
  var paint = Ink { pixel }
  on_belt = @unbend(place)
  if @is_chute { paint_chute(edit paint, place - @at) }

  // A chute's belt stops short, over the hole.
  edge = if @is_chute {
    max(on_belt.y - half_width, on_belt.x + 0.3)
  } else {
    on_belt.y - half_width
  }

  surface = max(edge, on_belt.y - half_width + rail_width)
  paint.fill(edge, @rail * 0.45)
  paint.fill(max(edge, on_belt.y - half_width + 0.02), @rail)
  paint.fill(surface, rubber)
  chevrons = stripes(on_belt.x + on_belt.y * 0.6 - travel, 1.0, 0.05)
  paint.fill(max(surface, chevrons), ink.steel, 0.22)
  paint.color
}

// A hole in the floor, with a striped rim.
fn paint_chute(edit paint: Ink, at: Vec2) {
  rim = box(at, vec2(0.5, 0.5), 0.12)
  paint.fill(rim, ink.hazard)
  paint.fill(max(rim, stripes(at.x + at.y, 0.34, 0.085)), ink.dark)
  paint.fill(rim + 0.12, ink.dark * (0.15 + shading.saturate(at.dot(ink.shadow_fall) * 4.0)))
}
