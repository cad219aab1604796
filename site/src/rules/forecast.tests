import random
import ./blueprints
import ./design { Design }
import ./jobs { Job }
import ./plant { Plant }
import ./samples { Stage, plan_of, solution, wired }
import ./shift { Shift }

const paper_with_some_steel = Tally { counts: [3, 0, 1, 0, 0, 0] }
const everything = Tally { counts: [1, 1, 1, 1, 1, 1] }

fn is_close(a: F64, b: F64) -> Bool { (a - b).abs() <= 1e-9 * max(b, 1.0) }

test "one magnet's belts carry what its table says" {
  forecast =
    Forecast(wired([Stage { kind: :magnet, picked: :press(:steel) }]), paper_with_some_steel)

  // Each second it gets 20 pieces of steel and 60 of paper, and picks 16 and 4.8 of them.
  expect is_close(forecast.on(:from(0, :picked)).load(), 20.8)
  expect is_close(forecast.at_press(:steel).purity(:steel), 16.0 / 20.8)
  expect is_close(forecast.recovery(:steel), 0.8)
  expect forecast.at_heap().main_material() == :paper
}

test "a return loop is counted every time that it goes round" {
  built = wired([
    Stage { kind: :magnet, picked: :machine(1) },
    Stage { kind: :magnet, picked: :press(:steel), passed: :machine(0) },
  ])

  // Steel comes back to the first magnet with a chance of 0.8 * 0.2.
  forecast = Forecast(built, paper_with_some_steel)
  expect is_close(forecast.recovery(:steel), 0.64 / 0.84)
  expect is_close(forecast.on(:from(0, :picked)).rate(:steel), 20.0 * 0.8 / 0.84)
}

test "a trap only fills if its material can get there" {
  loop_on_itself = Stage { kind: :magnet, picked: :press(:steel), passed: :machine(1) }
  fed_glass = wired([Stage { kind: :magnet, passed: :machine(1) }, loop_on_itself])
  fed_none = wired([Stage { kind: :magnet, picked: :machine(1) }, loop_on_itself])

  filling = Forecast(fed_glass, everything).on(:from(1, :passed))
  idle = Forecast(fed_none, everything).on(:from(1, :passed))
  expect filling.is_filling() and not idle.is_filling()
  for built in [fed_glass, fed_none] {
    expect plan_of(:open_floor, built).circling_on(:from(1, :passed)) == [:glass]
  }
}

test "a loop that paper leaves once in a quadrillion rounds still balances" {
  built = wired(List.filled_by(max_machines, k => {
    picked: Target = if k + 1 < max_machines { :machine(k + 1) } else { :heap }
    Stage { kind: :eddy, picked, passed: :machine(0) }
  }))

  forecast = Forecast(built, paper_with_some_steel)
  expect forecast.on(:from(0, :passed)).load() > 1e15
  expect is_close(forecast.at_heap().load(), 80.0)
}

test "whatever isn't trapped comes out as fast as it goes in" (
  stages: List<Stage>,
  kind: Material,
) {
  built = wired(stages)
  forecast = Forecast(built, everything)
  leaving = forecast.at_heap().rate(kind) + forecast.presses.sum(stream => stream.rate(kind))
  if traps.materials_with_a_trap(built).has(kind) {
    expect leaving <= 80.0 / 6.0 + 1e-9
  } else {
    expect is_close(leaving, 80.0 / 6.0)
  }
}

test "a plant that's run for 20,000 pieces does what was forecast" {
  built = wired([
    Stage { kind: :blower, picked: :machine(1), passed: :machine(2) },
    Stage { kind: :blower, picked: :press(:paper), passed: :machine(0) },
    Stage { kind: :eddy, picked: :machine(3) },
    Stage { kind: :magnet, picked: :press(:steel), passed: :machine(2) },
  ])

  lengths = List.filled(layout.belt_count, 1)
  var running = Plant(built), rng = random.new(7)
  while running.fed.total() < 20_000 {
    _ = running.feed(everything.pick(rng.below(6)), lengths)
    _ = running.tick(lengths, edit rng)
  }

  forecast = Forecast(built, everything)
  for product in [Material.paper, :steel] {
    for material in Material.all {
      expected = forecast.at_press(product).rate(material) * 20_000.0 / 80.0
      actual = F64(running.press(product).baled(material))
      expect (actual - expected).abs() <= 4.0 * expected.sqrt()
    }
  }
}

// What all the belts that lead to a target bring it.
fn arriving(expected: Forecast, built: Layout, target: Target, material: Material) -> F64 {
  belts = built.belts().filter(belt => built.target(belt) == target)
  belts.sum(belt => expected.on(belt).rate(material))
}

// Outside a trap, only one set of rates can balance like this, so it pins down every belt.
test "every machine shares out what reaches it as its table says" (stages: List<Stage>, job: Job) {
  built = wired(stages)
  expected = plan_of(job, built).forecast
  for material in Material.all {
    expect is_close(expected.on(:feed).rate(material), 0.8 * F64(job.mix().of(material)))
    for (slot, machine) in built.machines() {
      is_in_loop = traps.loop_of(built, material).has(slot)
      inflow = if is_in_loop { 0.0 } else { arriving(expected, built, :machine(slot), material) }
      for outlet in Outlet.all {
        share = F64(machine.sorter.chance(material, outlet)) / 10_000.0
        expect is_close(expected.on(:from(slot, outlet)).rate(material), inflow * share)
      }
    }

    expect is_close(expected.at_heap().rate(material), arriving(expected, built, :heap, material))
    for product in Material.all {
      brought = arriving(expected, built, :press(product), material)
      expect is_close(expected.at_press(product).rate(material), brought)
    }
  }
}

// Follows the first `count` pieces of a shift until they've all left. For each belt and material,
// it returns how many times each piece rode that belt, by the piece's number.
fn count_rides(plan: Design, count: Int) -> Map<(Belt, Material), Map<Int, Int>> {
  var work = Shift(5, plan.layout), rides = Map<(Belt, Material), Map<Int, Int>>()
  loop {
    _ = work.tick(plan)
    expect not work.is_hopper_waiting()
    if work.plant.pieces[0].number >= count { return rides }
    for piece in work.plant.pieces {
      is_just_fed = piece.number == work.plant.fed.total() - 1
      if piece.number < count and (is_just_fed or piece.progress == 0) {
        edit riders = rides.get_or_insert((piece.belt, piece.material), Map())
        riders.get_or_insert(piece.number, 0) += 1
      }
    }
  }
}

test "in every job, each belt of a running plant carries what was forecast of each material" {
  set_time_limit(2m)
  job = each(Job.all)
  plan = plan_of(job, if job == :open_floor { blueprints.first_layout(job) } else { solution(job) })
  rides = count_rides(plan, 12_000)
  for belt in plan.layout.belts() {
    for material in Material.all {
      expected = plan.forecast.on(belt).rate(material) * 12_000.0 / 80.0
      counts = rides.get((belt, material))?.values() else []

      // A piece that goes round a loop many times adds the square of that to the variance.
      variance = max(expected, F64(counts.sum(times => times * times)))
      expect (F64(counts.sum()) - expected).abs() <= 4.0 * variance.sqrt()
      if expected == 0.0 { expect counts.is_empty() }
    }
  }
}

test "a belt is overloaded when it's due more than 120 pieces a second, unless it's filling" {
  load = each(119.9, 120.0, 120.1)
  steady = Stream { rates: [100.0, 0.0, 0.0, 0.0, 0.0, load - 100.0] }
  expect steady.is_overloaded() == (load > 120.05) and steady.will_back_up() == (load > 120.05)

  filling = Stream { ..steady, piling_up: [:glass] }
  expect not filling.is_overloaded() and filling.will_back_up()
}
