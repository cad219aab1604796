import ../rules/blueprints
import ../rules/samples { Stage, plan_of, wired }

test "a point finds the machine, belt, press or heap that's drawn there" {
  plan = plan_of(:tins, blueprints.first_layout(:tins))
  expect thing_at(plan, vec2(13.4, 14.0)) == :machine(0)
  expect thing_at(plan, vec2(2.0, 3.0)) == :belt(:feed)
  expect thing_at(plan, vec2(30.0, 3.0)) == :belt(:from(0, :picked))
  expect thing_at(plan, vec2(37.0, 2.0)) == :press(:steel)
  expect thing_at(plan, vec2(3.0, 23.0)) == :heap

  // This job has no paper press.
  expect thing_at(plan, vec2(32.0, 7.0)) is none
  expect thing_at(plan, vec2(20.0, 20.0)) is none
}

test "wherever belts meet, a point finds the one that's drawn last" (stages: List<Stage>) {
  plan = plan_of(:open_floor, wired(stages[..min(stages.size, 5)]))
  laid = belts.tiles(plan)
  var showing = Map<Cell, belts.Tile>()
  for tile in laid.ground + laid.bridges { showing[cell_at(tile.at)] = tile }

  for cell, tile in showing {
    some(:belt(belt)) = thing_at(plan, tile.at) else panic("no belt is found where one is drawn")
    cells = (plan.route(belt) else panic("the belt has no route")).cells
    way = [cell_at(tile.at - tile.heading), cell, cell_at(tile.at + tile.onward)]
    expect List
      .filled_by(cells.size - 1, k => cells[k..min(k + 3, cells.size)])
      .has(if tile.is_chute { way[..2] } else { way[..] })
  }
}

test "nothing is found outside the hall's walls" (x: i8, y: i8) {
  plan = plan_of(:monday, blueprints.first_layout(:monday))
  point = vec2(F32(x), F32(y)) / 2.0
  if point.x > 40.3 or point.x < -1 or point.y < -1 or point.y > 25 {
    expect thing_at(plan, point) is none
  }
}

test "a machine, a press and the heap can each be pointed at up to the edge, and no further" {
  plan = plan_of(:tins, blueprints.first_layout(:tins))
  (thing, edge, outward) = each(
    (Thing.machine(0), vec2(12.0, 16.52), vec2(0.0, 0.01)),
    (Thing.press(:steel), vec2(32.0, 3.95), vec2(0.0, 0.01)),
    (Thing.press(:steel), vec2(30.48, 1.0), vec2(-0.01, 0.0)),
    (Thing.heap, vec2(3.0, 24.04), vec2(0.0, 0.01)),
  )
  expect thing_at(plan, edge - outward) == thing and thing_at(plan, edge + outward) != thing
}
