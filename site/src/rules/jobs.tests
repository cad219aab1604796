import ./blueprints
import ./samples { solution }
import ./traps

test "every job can be done with what it allows, and without overloading a belt" (job: Job) {
  built = solution(job)
  expected = Forecast(built, job.mix())
  expect built.machines().size <= job.machines and built.tune_ups() <= job.tune_ups
  expect job.orders().all(order => order.is_met_by(expected))
  expect not built.belts().any(belt => expected.on(belt).will_back_up())
}

test "no job begins with an order already met" (job: Job) {
  expected = Forecast(blueprints.first_layout(job), job.mix())
  expect not job.orders().any(order => order.is_met_by(expected))
}

test "only the roundabout begins with a trap" (job: Job) {
  expect traps.materials_with_a_trap(blueprints.first_layout(job)).is_empty()
    == (job != :roundabout)
}

test "the open floor begins with nearly pure bales of everything" {
  expected = Forecast(blueprints.first_layout(:open_floor), Job.open_floor.mix())
  for material in floor.products { expect expected.at_press(material).purity(material) > 0.95 }
}

test "a recovery of exactly 80% meets an order for 80%, but not one for 81%" {
  expected = Forecast(blueprints.first_layout(:tins), Job.tins.mix())
  expect Order { material: :steel, purity: 0, recovery: 80 }.is_met_by(expected)
  expect not Order { material: :steel, purity: 0, recovery: 81 }.is_met_by(expected)
}

test "a purity of 88.1% meets an order for 88%, but not one for 89%" {
  expected = Forecast(blueprints.first_layout(:tins), Job.tins.mix())
  expect Order { material: :steel, purity: 88, recovery: 0 }.is_met_by(expected)
  expect not Order { material: :steel, purity: 89, recovery: 0 }.is_met_by(expected)
}
