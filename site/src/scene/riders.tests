import ../rules/blueprints
import ../rules/floor { Cell }
import ../rules/samples { plan_of, run }
import ../rules/shift { Shift }

test "a piece moves smoothly from one end of its route to the other, and stays on the belt" {
  corners = [(0, 0), (1, 0), (2, 0), (3, 0), (3, 1), (3, 2), (4, 3)]
  route = Route { belt: :feed, target: :heap, cells: corners.map(((x, y)) => Cell { x, y }) }
  expect along(route, 0.0) == vec2(0, 0) and along(route, 6.0) == vec2(4, 3)
  for k in 0..600 {
    (here, next) = (along(route, F32(k) / 100.0), along(route, F32(k + 1) / 100.0))
    expect 0.005 < (next - here).length() < 0.015
  }

  expect along(route, 3.0) == vec2(2.875, 0.125)
}

test "a piece that's sent the wrong way is ringed as it comes out, and not for long" {
  route = Route { belt: :feed, target: :heap, cells: List.filled_by(9, x => Cell { x, y: 0 }) }
  stray = Piece { number: 1, material: :paper, is_astray: true }
  expect [2.0, 6.0].map(cells => scrap_on(route, stray, F32(cells)).halo) == [1, 0]
  expect scrap_on(route, Piece { ..stray, is_astray: false }, 2.0).halo == 0
}

test "every piece on the belts is drawn once, as its own material and on its own belt" {
  plan = plan_of(:open_floor, blueprints.first_layout(:open_floor))
  var work = Shift(1, plan.layout)
  run(edit work, plan, 20s)

  riding = place(work.plant.pieces, plan, 0.5)
  drawn = (riding.low + riding.high).sorted_by(scrap => scrap.seed)
  expect drawn.size == work.plant.pieces.size > 500
  for k, piece in work.plant.pieces {
    route = plan.route(piece.belt) else panic("the belt has no route")
    here = route.cells[piece.progress * route.length() / plant.belt_end]
    expect drawn[k].material == piece.material and (drawn[k].at - center(here)).length() < 2.5
  }
}
