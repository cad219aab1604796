// Where each piece on the belts is drawn.
import shading { Vec2, saturate, smoothstep, vec2 }
import ../rules/design { Design }
import ../rules/layout
import ../rules/plant { Piece }
import ../rules/routes { Route }
import ./ink { center }
import ./scraps { Scrap }

// Pieces that ride across the floor pass under any bridges, and the rest are drawn over them.
pub data Riders { low: List<Scrap> = [], high: List<Scrap> = [] }

// `lead` is the part of a tick that has passed since the last one, which keeps the motion smooth.
pub fn place(pieces: [Piece], plan: Design, lead: F32) -> Riders {
  var route_of = List<Int?>.filled(layout.belt_count, none)
  for k, route in plan.routes { route_of[route.belt.index()] = k }

  var riders = Riders {}
  for piece in pieces {
    route = plan.routes[route_of[piece.belt.index()] else panic("the belt has no route")]
    progress = F32(piece.progress) + lead * F32(plant.pace(route.length()))
    cells = saturate(progress / F32(plant.belt_end)) * F32(route.length())
    scrap = scrap_on(route, piece, cells)
    if is_level(route, cells) { riders.low.push(scrap) } else { riders.high.push(scrap) }
  }

  riders
}

fn nearest_cell(route: Route, cells: F32) -> Int { (cells + 0.5).to_int_clamped(0, route.length()) }

fn is_level(route: Route, cells: F32) -> Bool {
  k = nearest_cell(route, cells)
  route.cells[max(k - 1, 0)].y == route.cells[min(k + 1, route.length())].y
}

// The place that's this many cells along a route, with its corners rounded off.
pub fn along(route: Route, cells: F32) -> Vec2 {
  k = nearest_cell(route, cells)
  here = center(route.cells[k])
  before = center(route.cells[max(k - 1, 0)])
  after = center(route.cells[min(k + 1, route.length())])
  past = cells - F32(k)
  if k == 0 or k == route.length() { return here + (after - before) * past }

  t = past + 0.5
  here.mix(before, 0.5 * (1.0 - t) * (1.0 - t)) + (after - here) * (0.5 * t * t)
}

fn scrap_on(route: Route, piece: Piece, cells: F32) -> Scrap {
  to_go = F32(route.length()) - cells
  is_for_machine = route.target is :machine(_)

  // Pieces fan out and tumble inside a machine, and shrink away as they drop into anything else.
  inside = smoothstep(1.4, 0.3, if is_for_machine { min(cells, to_go) } else { cells })
  size = if is_for_machine { 1.0 } else { smoothstep(-0.15, 0.4, to_go) }
  spread = vec2(0.25, 0.25).mix(vec2(1.0, 0.6), inside)
  Scrap {
    at: along(route, cells) + scraps.scatter(piece.number).times(spread),
    material: piece.material,
    seed: u32.wrap(piece.number),
    radius: scraps.usual_radius * size,
    spin: inside * 4.0,
    halo: if piece.is_astray { smoothstep(3.6, 2.4, cells) * (1.0 - inside) } else { 0.0 },
  }
}
