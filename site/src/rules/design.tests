import ./blueprints
import ./samples { Stage, solution, wired }

// The pieces a second that end up where they belong in this job. It's worked out from the belts
// that leave the plant, and shares nothing with the advice.
fn pieces_right(job: Job, built: Layout) -> F64 {
  expected = Forecast(built, job.mix())
  var right = 0.0
  for belt in built.belts() {
    for material in Material.all {
      is_ordered = job.orders().any(order => order.material == material)
      is_sold = if job == :open_floor { material != :grit } else { is_ordered }
      home: Target = if is_sold { :press(material) } else { :heap }
      if built.target(belt) == home { right += expected.on(belt).rate(material) }
    }
  }

  right
}

// The share of all the pieces that one more tune-up would put right.
fn gain_from(job: Job, built: Layout, slot: Slot) -> F64 {
  var tuned = copy built
  tuned.tune(slot, min(built.machine(slot).sorter.tuning + 1, 2))
  (pieces_right(job, tuned) - pieces_right(job, built)) / 80.0
}

fn expect_best_is_marked(job: Job, built: Layout) {
  most = built.machines().map(((slot, _)) => gain_from(job, built, slot)).max() else 0.0
  if Design(job, built).advice() is some(marked) {
    expect (gain_from(job, built, marked.slot) - most).abs() < 1e-12
    expect (marked.gain - most).abs() < 1e-12 and most > 0.0
  } else {
    expect most < 2e-9
  }
}

test "in every job, the mark is on the machine that helps most, at the start and once it's solved" {
  job = each(Job.all)
  expect_best_is_marked(job, blueprints.first_layout(job))
  if job != :open_floor { expect_best_is_marked(job, solution(job)) }
}

test "in any layout, the mark is on the machine that helps most" (job: Job, stages: List<Stage>) {
  expect_best_is_marked(job, wired(stages))
}

test "the same layout is marked differently in jobs that deliver and order different things" {
  built = wired([
    Stage { kind: :magnet, picked: :press(:steel), passed: :machine(1) },
    Stage { kind: :eye, picked: :press(:glass) },
  ])

  // Both jobs order glass, but only the roundabout has any steel.
  expect Design(:roundabout, built).advice()?.slot == 0
  expect Design(:clear, built).advice()?.slot == 1
}
