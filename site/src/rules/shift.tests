import ./blueprints
import ./layout { Layout }
import ./samples { Stage, solution, wired }

fn run(edit shift: Shift, plan: Design, seconds: Int) {
  _ = shift.rebuild(plan.layout)
  for _ in 0..seconds * plant.ticks_per_second { _ = shift.tick(plan) }
}

fn cascade() -> Layout {
  wired([
    Stage { kind: :magnet, picked: :machine(1) },
    Stage { kind: :magnet, picked: :press(:steel) },
  ])
}

test "two magnets in a row finish the first job, and taking one away starts the order again" {
  var shift = Shift(1, cascade())
  run(edit shift, Design(:tins, cascade()), 25)
  expect 0 < shift.accepted.of(:steel) and not shift.has_finished(:tins)

  run(edit shift, Design(:tins, cascade()), 30)
  expect shift.has_finished(:tins)

  run(edit shift, Design(:tins, blueprints.first_layout(:tins)), 1)
  expect shift.accepted.total() == 0
}

test "each job is done with the third good bale of its last order, and no sooner" {
  set_time_limit(2m)
  job = each(Job.all.filter(other => other != :open_floor))
  plan = Design(job, solution(job))
  var shift = Shift(1, plan.layout), good = Tally {}
  while not job.products().all(product => good.of(product) >= 3) {
    expect not shift.has_finished(job)
    expect shift.plant.fed.total() < 180 * plant.ticks_per_second
    for bale in shift.tick(plan).bales {
      order = job.orders().first_where(wanted => wanted.material == bale.material)
        else panic("nobody ordered that")
      if materials.count(bale.pieces, bale.material) >= 2 * order.purity { good.add(bale.material) }
    }
  }

  expect shift.has_finished(job)
}

test "pure bales don't count while too much is being thrown away" {
  var shift = Shift(1, cascade())
  run(edit shift, Design(:thrift, cascade()), 60)
  expect shift.plant.press(:steel).dock.any(bale => bale.purity >= 970)
  expect shift.accepted.total() == 0
}

test "good bales fill no order while a trap is filling, or once it's full" {
  set_time_limit(2m)
  plan = Design(:roundabout, samples.good_but_for_a_trap())
  var shift = Shift(1, plan.layout)
  for _ in 0..300 {
    run(edit shift, plan, 1)
    expect shift.accepted.total() == 0 and not shift.has_finished(:roundabout)
  }

  expect shift.is_hopper_waiting()
  for order in plan.job.orders() {
    expect order.is_met_by(plan.forecast)
    expect shift.plant.press(order.material).dock.any(bale => order.accepts(bale))
  }
}

test "a bale with six strays passes an order for 97%, and one with seven doesn't" {
  strays = each(6, 7)
  var press = bales.Press(:steel), accepted = Tally {}
  for k in 0..bales.bale_size {
    _ = press.add(if k < strays { :paper } else { :steel })
  }

  judge(edit accepted, Order { material: :steel, purity: 97, recovery: 0 }, true, press.dock)
  expect accepted.of(:steel) == 7 - strays
}

test "the roundabout is flagged before it starts, and later fills with glass" {
  plan = Design(:roundabout, blueprints.first_layout(:roundabout))
  expect plan.caught == [:glass]

  var shift = Shift(1, plan.layout)
  run(edit shift, plan, 2)
  expect not shift.is_hopper_waiting()

  // The hopper starts again once, when everything but the glass has drained out.
  run(edit shift, plan, 180)
  expect shift.is_hopper_waiting()
  expect shift.plant.on_belts(:glass) == shift.plant.fed.of(:glass)
}

// What a belt holds, as the pieces a second that pass along it at four cells a second.
fn load_on(shift: Shift, plan: Design, belt: layout.Belt) -> Int {
  shift.plant.pieces.count(piece => piece.belt == belt) * 4 / plan.lengths[belt.index()]
}

test "the roundabout's loop goes on to about twice full, with what was already on its way" {
  plan = Design(:roundabout, blueprints.first_layout(:roundabout))
  var shift = Shift(each(0..4), plan.layout), peak = 0
  for _ in 0..90 * plant.ticks_per_second {
    before = load_on(shift, plan, :from(0, :passed))
    _ = shift.tick(plan)
    expect shift.is_hopper_waiting() == (before >= 120)
    peak = max(peak, load_on(shift, plan, :from(0, :passed)))
  }

  expect 220 <= peak <= 260
  expect 120 <= load_on(shift, plan, :from(0, :passed)) <= 160
}

test "a layout never holds more than it would with every belt just full" (stages: List<Stage>) {
  // Nothing can leave this plant, so it has to fill.
  closed = stages[..min(stages.size, 2)].map(stage => Stage {
    ..stage,
    picked: if stage.picked is :machine(_) { stage.picked } else { :machine(0) },
    passed: if stage.passed is :machine(_) { stage.passed } else { :machine(1) },
  })

  if closed.is_empty() { return }

  plan = Design(:open_floor, wired(closed))
  var shift = Shift(1, plan.layout)
  run(edit shift, plan, 25)
  expect shift.plant.pieces.size == shift.plant.fed.total() < 25 * plant.ticks_per_second
  expect shift.plant.pieces.size <= plan.routes.sum(route => 30 * route.length())
}

test "a trap isn't flagged for a material that the job doesn't have" {
  expect Design(:tins, blueprints.first_layout(:roundabout)).caught == []
}

test "the open floor keeps up with its hopper, and is never finished" {
  plan = Design(:open_floor, blueprints.first_layout(:open_floor))
  var shift = Shift(1, plan.layout)
  run(edit shift, plan, 60)
  expect shift.plant.fed.total() == 60 * plant.ticks_per_second
  expect not shift.has_finished(:open_floor)
}
