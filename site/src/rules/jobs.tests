import ./blueprints
import ./layout { Layout }
import ./machines
import ./samples { Stage, wired }
import ./traps

fn stage(
  kind: machines.Kind,
  picked: layout.Target,
  passed: layout.Target,
  tuning: machines.Tuning = 0,
) -> Stage {
  Stage { kind, picked, passed, tuning }
}

fn solution(job: Job) -> Layout {
  wired(match job {
    :open_floor => []
    :tins => [stage(:magnet, :machine(1), :heap), stage(:magnet, :press(:steel), :heap)]
    :thrift => [
      stage(:magnet, :machine(1), :machine(2)),
      stage(:magnet, :press(:steel), :machine(0)),
      stage(:magnet, :machine(1), :heap),
    ]
    :roundabout => [
      stage(:magnet, :machine(4), :machine(1)),
      stage(:eye, :press(:glass), :machine(2)),
      stage(:magnet, :machine(4), :machine(3)),
      stage(:eye, :machine(0), :heap),
      stage(:magnet, :press(:steel), :machine(2)),
    ]
    :flat_cans => [
      stage(:blower, :machine(3), :machine(4), tuning: 1),
      stage(:eddy, :press(:aluminium), :machine(2)),
      stage(:eddy, :machine(4), :heap),
      stage(:blower, :press(:paper), :machine(0)),
      stage(:blower, :machine(0), :machine(1)),
    ]
    :clear => [
      stage(:eye, :machine(1), :heap, tuning: 2),
      stage(:screen, :machine(3), :machine(2)),
      stage(:screen, :machine(1), :machine(4)),
      stage(:screen, :press(:glass), :machine(1)),
      stage(:screen, :machine(1), :press(:plastic)),
    ]
    :monday => [
      stage(:eye, :machine(9), :machine(2)),
      stage(:magnet, :press(:steel), :machine(3), tuning: 1),
      stage(:blower, :machine(7), :machine(1), tuning: 1),
      stage(:eddy, :press(:aluminium), :machine(4), tuning: 1),
      stage(:eye, :machine(5), :heap, tuning: 1),
      stage(:screen, :machine(6), :machine(8)),
      stage(:screen, :press(:glass), :machine(3)),
      stage(:eddy, :machine(0), :press(:paper)),
      stage(:screen, :machine(3), :press(:plastic)),
      stage(:eye, :machine(5), :machine(0)),
    ]
  })
}

test "every job can be done with what it allows, and without overloading a belt" (job: Job) {
  built = solution(job)
  expected = Forecast(built, job.mix())
  expect built.machines().size <= job.machines and built.tune_ups() <= job.tune_ups
  expect job.orders().all(order => order.is_met_by(expected))
  expect not built.belts().any(belt => expected.on(belt).is_overloaded())
}

test "no job begins with an order already met" (job: Job) {
  expected = Forecast(blueprints.first_layout(job), job.mix())
  expect not job.orders().any(order => order.is_met_by(expected))
}

test "only the roundabout begins with a trap" (job: Job) {
  expect traps.caught(blueprints.first_layout(job)).is_empty() == (job != :roundabout)
}

test "the open floor begins with nearly pure bales of everything" {
  expected = Forecast(blueprints.first_layout(:open_floor), Job.open_floor.mix())
  for material in floor.products { expect expected.at_press(material).purity(material) > 0.95 }
}

test "a recovery of exactly 80% meets an order for 80%, but not one for 81%" {
  expected = Forecast(blueprints.first_layout(:tins), Job.tins.mix())
  expect Order { material: :steel, purity: 0, recovery: 80 }.is_met_by(expected)
  expect not Order { material: :steel, purity: 0, recovery: 81 }.is_met_by(expected)
}
