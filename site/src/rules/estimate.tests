import ./blueprints
import ./deliveries { Delivery }
import ./jobs { Job }
import ./layout { Target }
import ./machines { Kind }
import ./samples { Stage, Variation, plan_of, run, wired }
import ./shift { Shift }

fn estimate_for(job: Job, built: Layout) -> Estimate {
  of(built, Forecast(built, job.mix())) else panic("a trap is filling")
}

// The sales, the tipping, the running costs and the profit, in pounds.
fn figures(job: Job, built: Layout) -> Text {
  found = estimate_for(job, built)
  parts = [found.all_sales(), found.tipping, F64(found.running_costs)]
  "{parts.map(pence => (pence / 100.0).to_fixed(2)).join(" ")} {found.profit()}"
}

test "the first job begins by expecting to lose £57, and the open floor to make £714" {
  expect figures(:tins, blueprints.first_layout(:tins)) == "43.11 87.39 12.00 -57"
  expect figures(:open_floor, blueprints.first_layout(:open_floor)) == "905.28 16.91 174.00 714"
}

test "a plant that heaps everything loses exactly £96 and its running costs" {
  (job, kind, tuning) = (each(Job.all), each(Kind.all), each(0, 1, 2))
  expect estimate_for(job, wired([Stage { kind, tuning }])).profit() == -108 - 6 * tuning
  expect estimate_for(job, Layout()).profit() == -96
}

test "two magnets in a row expect £147, and £200 with a loop" {
  expect estimate_for(:tins, samples.solution(:tins)).profit() == 147
  expect estimate_for(:tins, samples.gold(:tins)).profit() == 200
}

test "an overloaded belt scales the sales and the tipping, but not the running costs" {
  built = samples.good_but_overloaded()
  expect figures(:thrift, built) == "278.30 45.21 36.00 197"
  expect (120.0 / estimate_for(:thrift, built).pace).to_fixed(1) == "151.8"
  expect estimate_for(:thrift, built).feed().to_fixed(0) == "63"
}

test "an idle trap only costs its running, and one that's filling leaves no estimate" {
  expect estimate_for(:clear, wired(samples.eyes_and_screens(1))).profit() == 444
  expect estimate_for(:clear, wired(samples.eyes_and_screens(2))).profit() == 491

  var built = samples.good_with_an_idle_trap()
  expect estimate_for(:clear, built).profit() == 479
  built.connect(:from(1, :passed), :machine(5))
  expect of(built, Forecast(built, Job.clear.mix())) is none
}

test "each job's gold layout expects its known profit, from £200 to £996" {
  expect Job.all.map(job => estimate_for(job, samples.gold(job)).profit())
    == [812, 200, 265, 330, 996, 506, 729]
}

// A slow model, which shares no sums with the estimate. It fills a bale a piece at a time, and
// keeps the chance of each number of strays up to 20. The answer is in pence, less any tipping.
fn worth_of_bale(product: Material, purity: F64) -> F64 {
  var chances = List.filled_by(21, strays => if strays == 0 { 1.0 } else { 0.0 })
  for _ in 0..200 {
    for strays in reverse 0..=20 {
      chances[strays] *= purity
      if strays > 0 { chances[strays] += chances[strays - 1] * (1.0 - purity) }
    }
  }

  fetched = List.filled_by(21, k => chances[k] * F64(samples.pence_for(product, 200 - k)))
  fetched.sum() - 400.0 * (1.0 - chances.sum())
}

// The expected profit by that model, from the belts that leave the plant.
pub fn slow_profit(job: Job, built: Layout, delivery: Delivery, is_caught: Bool = false) -> Int? {
  if is_caught { return none }
  expected = Forecast(built, job.mix(delivery))
  var pence = 0.0, busiest = 120.0
  for belt in built.belts() {
    if expected.on(belt).is_filling() { return none }
    busiest = max(busiest, expected.on(belt).load())
    if built.target(belt) == :heap { pence -= 2.0 * expected.on(belt).load() }
  }

  for product in Material.all {
    belts = built.belts().filter(belt => built.target(belt) == :press(product))
    pressed = belts.sum(belt => expected.on(belt).load())
    good = belts.sum(belt => expected.on(belt).rate(product))
    if pressed > 0.0 {
      pence += pressed / 200.0 * worth_of_bale(product, good / pressed)
    }
  }

  running = built.machines().sum(((_, machine)) => 12 + 6 * machine.sorter.tuning)
  (pence * 0.6 * 120.0 / busiest - F64(running) + 1e-9).floor().to_int()
}

fn expect_as_modeled(job: Job, built: Layout, delivery: Delivery = :town_bins) {
  expect profit(built, Forecast(built, job.mix(delivery))) == slow_profit(job, built, delivery)
}

test "any layout expects what the slow model does" (job: Job, stages: List<Stage>) {
  expect_as_modeled(job, wired(stages))
}

// An estimate knows nothing of the job, so a belt can be moved to a press that the job lacks.
fn every_target() -> List<Target> {
  List.filled_by(layout.max_machines, slot => Target.machine(slot))
    + Material.all.map(material => Target.press(material))
    + [Target.heap]
}

test "a good layout with other tune-ups and a belt moved expects what the slow model does" (
  job: Job,
  variation: Variation,
) {
  for built in variation.of(samples.gold(job), every_target()) { expect_as_modeled(job, built) }
}

test "with any delivery, a variation of the open floor expects what the slow model does" (
  delivery: Delivery,
  variation: Variation,
) {
  for built in variation.of(blueprints.first_layout(:open_floor), every_target()) {
    expect_as_modeled(:open_floor, built, delivery: delivery)
  }
}

test "a running plant's books come near to its estimate" {
  set_time_limit(2m)
  plan = plan_of(:tins, each(samples.gold(:tins), blueprints.first_layout(:tins)))
  var work = Shift(1, plan.layout)
  run(edit work, plan, 1m)
  settled = work.books().profit()
  run(edit work, plan, 20m)

  // Twenty minutes make about 170 bales, whose prices vary by about £10.
  a_minute = (work.books().profit() - settled) / 20 / 100
  expect (a_minute - estimate_for(:tins, plan.layout).profit()).abs() <= 15
}
