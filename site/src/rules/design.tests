import ./blueprints
import ./estimate { slow_profit }
import ./samples { Stage, Variation, plan_of, solution, wired }

// The pieces a second that end up where they belong in this job. It's worked out from the belts
// that leave the plant, and shares nothing with the advice.
fn pieces_right(job: Job, built: Layout, delivery: Delivery) -> F64 {
  expected = Forecast(built, job.mix(delivery))
  var right = 0.0
  for belt in built.belts() {
    for material in Material.all {
      is_ordered = job.orders().any(order => order.material == material)
      is_sold = if job == :open_floor { material != :grit } else { is_ordered }
      home: Target = if is_sold { :press(material) } else { :heap }
      if built.target(belt) == home { right += expected.on(belt).rate(material) }
    }
  }

  right
}

// The percentage points by which the job's figures are below its orders, from the same belts.
fn points_short(job: Job, built: Layout) -> F64 {
  expected = Forecast(built, job.mix())
  job.orders().sum(order => {
    belts = built.belts().filter(belt => built.target(belt) == :press(order.material))
    good = belts.sum(belt => expected.on(belt).rate(order.material))
    pressed = belts.sum(belt => expected.on(belt).load())
    purity = if pressed > 0.0 { 100.0 * good / pressed } else { 0.0 }
    recovery = 100.0 * good / (0.8 * F64(job.mix().of(order.material)))
    lacks = [F64(order.purity) - purity, F64(order.recovery) - recovery]

    // A figure that's within a ten-millionth of a point reads as enough.
    lacks.filter(points => points > 1e-7).sum()
  })
}

// What one more tune-up would leave short, the profit that it would expect, and the share of all
// the pieces that it would put right.
data SlowTrial { slot: Slot, points: F64, profit: Int?, gain: F64 }

fn try_tuning(
  job: Job,
  built: Layout,
  delivery: Delivery,
  is_caught: Bool,
  slot: Slot,
) -> SlowTrial {
  var tuned = copy built
  tuned.tune(slot, built.machine(slot).sorter.tuning + 1)
  gain = (pieces_right(job, tuned, delivery) - pieces_right(job, built, delivery)) / 80.0
  profit = slow_profit(job, tuned, delivery, is_caught)
  SlowTrial { slot, points: points_short(job, tuned), profit, gain }
}

// A slow model, which goes through the machines by letter, and keeps the best so far.
fn best_trial(job: Job, built: Layout, delivery: Delivery, is_caught: Bool) -> SlowTrial? {
  var best: SlowTrial? = none
  for (slot, machine) in built.machines() {
    if machine.sorter.tuning == 2 { continue }
    trial = try_tuning(job, built, delivery, is_caught, slot)
    (points, profit, gain) = match best {
      some(so_far) => (so_far.points, so_far.profit, so_far.gain + 1e-12)
      none => (points_short(job, built), slow_profit(job, built, delivery, is_caught), 1e-9)
    }

    expect (trial.profit is none) == (profit is none)
    is_better = if (trial.points - points).abs() > 1e-10 {
      trial.points < points
    } else if trial.profit is some(pounds) and profit is some(to_beat) and pounds != to_beat {
      pounds > to_beat
    } else {
      trial.gain > gain
    }

    if is_better { best = trial }
  }

  best
}

fn expect_best_is_marked(
  job: Job,
  built: Layout,
  delivery: Delivery = :town_bins,
  is_caught: Bool = false,
) {
  plan = Design(job, built, delivery, Contents { leftovers: [], has_caught_piece: is_caught })
  best = best_trial(job, built, delivery, is_caught)
  expect (100.0 * plan.shortfall() - points_short(job, built)).abs() < 1e-10
  expect plan.advice()?.slot == best?.slot
  if plan.advice() is some(marked) and best is some(trial) {
    expect (100.0 * marked.shortfall - trial.points).abs() < 1e-10
    expect plan.profit().map(now => now + marked.extra_profit) == trial.profit
    expect (marked.extra_right - trial.gain).abs() < 1e-12
  }
}

test "in every job, the mark is on the machine that helps most, at the start and once it's solved" {
  job = each(Job.all)
  expect_best_is_marked(job, blueprints.first_layout(job))
  if job != :open_floor { expect_best_is_marked(job, solution(job)) }
  expect_best_is_marked(job, samples.gold(job))
}

test "while a piece is caught, the mark goes by the orders and then the pieces" {
  job = each(Job.all)
  for built in [blueprints.first_layout(job), samples.gold(job)] {
    expect_best_is_marked(job, built, is_caught: true)
  }
}

test "following the mark on the open floor tunes F, I, C and A, and then stops" {
  var built = blueprints.first_layout(:open_floor), steps = List<(Slot, Int?)>()
  while plan_of(:open_floor, built).advice() is some(marked) {
    built.tune(marked.slot, built.machine(marked.slot).sorter.tuning + 1)
    steps.push((marked.slot, plan_of(:open_floor, built).profit()))
  }

  expect steps == [(5, 733), (8, 746), (2, 757), (0, 763)]
}

test "nothing is marked where every tune-up would cost more than it brings in" {
  plan = plan_of(:clear, samples.gold(:clear))
  expect plan.advice() is none and plan.trials.all(trial => trial.extra_profit < 0)
  expect plan.trials.any(trial => trial.extra_right > 0.0)
}

test "in any layout, the mark is on the machine that helps most" (job: Job, stages: List<Stage>) {
  expect_best_is_marked(job, wired(stages))
}

test "in a good layout with other tune-ups and a belt moved, the mark is on the one that helps most" (
  job: Job,
  variation: Variation,
) {
  good = plan_of(job, solution(job))
  for built in variation.of(good.layout, good.targets()) { expect_best_is_marked(job, built) }
}

test "on the open floor, the mark is on the machine that helps most with the chosen delivery" (
  delivery: Delivery,
  variation: Variation,
) {
  set_time_limit(2m)
  good = plan_of(:open_floor, blueprints.first_layout(:open_floor))
  for built in variation.of(good.layout, good.targets()) {
    expect_best_is_marked(:open_floor, built, delivery: delivery)
  }
}

test "the same layout is marked differently in jobs that deliver and order different things" {
  built = wired([
    Stage { kind: :magnet, picked: :press(:steel), passed: :machine(1) },
    Stage { kind: :eye, picked: :press(:glass) },
  ])

  // Both jobs order glass, but only the roundabout has any steel.
  expect plan_of(:roundabout, built).advice()?.slot == 0
  expect plan_of(:clear, built).advice()?.slot == 1
}
