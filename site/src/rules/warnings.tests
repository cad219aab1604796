import ./layout { Target, max_machines }
import ./samples { Stage, solution, wired }

test "a ring of long belts stops the hopper before any is full, and the warning says why" {
  set_time_limit(2m)
  plan = Design(:open_floor, wired(List.filled_by(max_machines, k => {
    next = Target.machine((k + 9) % max_machines)
    Stage { kind: :eye, picked: next, passed: next }
  })))

  var work = Shift(1, plan.layout)
  while not work.is_hopper_waiting() { _ = work.tick(plan) }
  expect work.plant.pieces.size == 8000 and all(plan, work) == [:trap(:filling)]

  for _ in 0..2 * plant.ticks_per_second { _ = work.tick(plan) }
  expect all(plan, work) == [:trap(:filling), :crowding]
}

test "a plant that keeps up with its hopper has no warning" {
  plan = Design(:monday, solution(:monday))
  var work = Shift(1, plan.layout)
  for _ in 0..60 {
    for _ in 0..plant.ticks_per_second { _ = work.tick(plan) }
    expect all(plan, work) == []
  }
}
