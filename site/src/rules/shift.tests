import ./blueprints
import ./forecast { Forecast }
import ./layout { Layout, Target }
import ./samples { Stage, plan_of, press_with, run, solution, wired }
import ./traps

test "two magnets in a row finish the first job, and taking one away starts the order again" {
  var shift = Shift(1, solution(:tins))
  run(edit shift, plan_of(:tins, solution(:tins)), 25s)
  expect 0 < shift.accepted.of(:steel) and not shift.has_finished(:tins)

  run(edit shift, plan_of(:tins, solution(:tins)), 30s)
  expect shift.has_finished(:tins)

  run(edit shift, plan_of(:tins, blueprints.first_layout(:tins)), 1s)
  expect shift.accepted.total() == 0
}

test "each job is done with the third good bale of its last order, and no sooner" {
  set_time_limit(2m)
  job = each(Job.all.filter(other => other != :open_floor))
  plan = plan_of(job, solution(job))
  var shift = Shift(1, plan.layout), good = Tally {}
  while not job.products().all(product => good.of(product) >= 3) {
    expect not shift.has_finished(job)
    expect shift.plant.fed.total() < 180 * plant.ticks_per_second
    for bale in shift.tick(plan).bales {
      order = job.orders().first_where(wanted => wanted.material == bale.material)
        else panic("nobody ordered that")
      if materials.count(bale.pieces, bale.material) >= 2 * order.purity { good.add(bale.material) }
    }
  }

  expect shift.has_finished(job)
}

test "pure bales don't count while too much is being thrown away" {
  var shift = Shift(1, solution(:tins))
  run(edit shift, plan_of(:thrift, solution(:tins)), 60s)
  expect shift.plant.press(:steel).dock.any(bale => bale.purity >= 970)
  expect shift.accepted.total() == 0
}

test "good bales fill no order while a trap is filling, or once it's full" {
  set_time_limit(2m)
  plan = plan_of(:roundabout, samples.good_but_for_a_trap())
  var shift = Shift(1, plan.layout)
  for _ in 0..300 {
    run(edit shift, plan, 1s)
    expect shift.accepted.total() == 0 and not shift.has_finished(:roundabout)
  }

  expect shift.is_hopper_waiting()
  for order in plan.job.orders() {
    expect order.is_met_by(plan.forecast)
    expect shift.plant.press(order.material).dock.any(bale => order.accepts(bale))
  }
}

// Sends the rejects of a good plant through more machines. They lead only to each other and to the
// heap, so the orders' figures stay as they are.
fn with_tail(tail: [Stage]) -> Layout {
  var stages = samples.eyes_and_screens(2)
  for stage in tail {
    (picked, passed) = (in_tail(stage.picked, tail.size), in_tail(stage.passed, tail.size))
    stages.push(Stage { ..stage, picked, passed })
  }

  var built = wired(stages)
  built.connect(:from(1, :passed), :machine(5))
  built
}

fn in_tail(target: Target, count: Int) -> Target {
  if target is :machine(slot) { :machine(5 + slot % count) } else { :heap }
}

// Whether the orders keep their bales when the plant runs on for a moment in this layout.
fn keeps_its_bales(changed: Layout) -> Bool {
  var shift = Shift(1, with_tail([]))
  good = plan_of(:clear, with_tail([]))
  while shift.accepted.total() == 0 { _ = shift.tick(good) }
  _ = shift.rebuild(changed)
  _ = shift.tick(plan_of(:clear, changed))
  shift.accepted.total() > 0
}

type Tail = List<Stage> where it.size <= 9

test "orders are held back just when some of the delivery can get into a trap" (
  tail: Tail,
  is_looped: Bool,
) {
  set_time_limit(2m)
  built = with_tail(tail.map(stage => {
    if is_looped and stage.passed is not :machine(_) {
      Stage { ..stage, passed: :machine(0) }
    } else {
      stage
    }
  }))

  can_reach_a_trap = Job.clear.materials().any(material => {
    traps.reachable(built, material, 0).any(slot => traps.trapped(built, material)[slot])
  })

  expect keeps_its_bales(built) == not can_reach_a_trap
}

test "a trap holds orders back even if less than one piece in a trillion gets to it" {
  // The blower picks no glass, and each eddy picks about 1% of the paper and plastic, and no grit.
  var tail: List<Stage> = [Stage { kind: :blower, picked: :machine(1) }]
  for k in 1..8 {
    tail.push(Stage { kind: :eddy, tuning: 2, picked: :machine(k + 1) })
  }

  tail.push(Stage { kind: :eye, picked: :machine(8), passed: :machine(8) })
  built = with_tail(tail)
  expect Forecast(built, Job.clear.mix()).on(:from(12, :picked)).load() < 80.0 * 1e-12
  expect not keeps_its_bales(built)
}

test "an overloaded belt holds no order back" {
  built = with_tail([Stage { kind: :eye, tuning: 2, passed: :machine(0) }])
  expect Forecast(built, Job.clear.mix()).on(:from(5, :passed)).load() > 120.0
  expect keeps_its_bales(built)
}

test "a bale with six strays passes an order for 97%, and one with seven doesn't" {
  strays = each(6, 7)
  press = press_with(:steel, 200 - strays)
  var accepted = Tally {}
  judge(edit accepted, Order { material: :steel, purity: 97, recovery: 0 }, true, press.dock)
  expect accepted.of(:steel) == 7 - strays
}

test "a bale that's 95.0% steel is refused by the first job's order, and still fetches £30" {
  press = press_with(:steel, 190)
  expect not jobs.Job.tins.orders()[0].accepts(press.dock[0]) and press.sales == 30_00
}

test "the roundabout is flagged before it starts, and later fills with glass" {
  plan = plan_of(:roundabout, blueprints.first_layout(:roundabout))
  expect plan.flagged == [:glass]

  var shift = Shift(1, plan.layout)
  run(edit shift, plan, 2s)
  expect not shift.is_hopper_waiting()

  // The hopper starts again once, when everything but the glass has drained out.
  run(edit shift, plan, 180s)
  expect shift.is_hopper_waiting()
  expect shift.plant.on_belts(:glass) == shift.plant.fed.of(:glass)
}

// What a belt holds, as the pieces a second that pass along it at four cells a second.
fn load_on(shift: Shift, plan: Design, belt: layout.Belt) -> Int {
  shift.plant.pieces.count(piece => piece.belt == belt) * 4 / plan.lengths[belt.index()]
}

test "the roundabout's loop goes on to about twice full, with what was already on its way" {
  plan = plan_of(:roundabout, blueprints.first_layout(:roundabout))
  var shift = Shift(each(0..4), plan.layout), peak = 0
  for _ in 0..90 * plant.ticks_per_second {
    before = load_on(shift, plan, :from(0, :passed))
    _ = shift.tick(plan)
    expect shift.is_hopper_waiting() == (before >= 120)
    peak = max(peak, load_on(shift, plan, :from(0, :passed)))
  }

  expect 220 <= peak <= 260
  expect 120 <= load_on(shift, plan, :from(0, :passed)) <= 160
}

test "a layout never holds more than it would with every belt just full" (stages: List<Stage>) {
  // Nothing can leave this plant, so it has to fill.
  closed = stages[..min(stages.size, 2)].map(stage => Stage {
    ..stage,
    picked: if stage.picked is :machine(_) { stage.picked } else { :machine(0) },
    passed: if stage.passed is :machine(_) { stage.passed } else { :machine(1) },
  })

  if closed.is_empty() { return }

  plan = plan_of(:open_floor, wired(closed))
  var shift = Shift(1, plan.layout)
  run(edit shift, plan, 25s)
  expect shift.plant.pieces.size == shift.plant.fed.total() < 25 * plant.ticks_per_second
  expect shift.plant.pieces.size <= plan.routes.sum(route => 30 * route.length())
}

test "a trap isn't flagged for a material that the job doesn't have" {
  expect plan_of(:tins, blueprints.first_layout(:roundabout)).flagged == []
}

test "the open floor keeps up with its hopper, and is never finished" {
  plan = plan_of(:open_floor, blueprints.first_layout(:open_floor))
  var shift = Shift(1, plan.layout)
  run(edit shift, plan, 60s)
  expect shift.plant.fed.total() == 60 * plant.ticks_per_second
  expect not shift.has_finished(:open_floor)
}
