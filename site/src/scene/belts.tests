import ../rules/blueprints
import ../rules/machines { Sorter }
import ../rules/samples { plan_of }

test "a belt that has to cross others is carried over them, or they over it" {
  var built = blueprints.first_layout(:open_floor)
  expect tiles(plan_of(:open_floor, built)).bridges.is_empty()

  slot = built.add(Sorter { kind: :blower }, floor.Cell { x: 27, y: 3 })
  built.connect(:from(slot, :passed), :machine(5))
  laid = tiles(plan_of(:open_floor, built))
  expect not laid.bridges.is_empty()
  for bridge in laid.bridges {
    expect laid.ground.filter(tile => tile.at == bridge.at).map(tile => tile.heading.y) == [0]
  }
}
