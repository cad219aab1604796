import random
import ./plant { Plant }
import ./samples { Stage, wired }

const steel_and_paper = Tally { counts: [3, 0, 1, 0, 0, 0] }
const everything = Tally { counts: [1, 1, 1, 1, 1, 1] }

fn is_close(a: F64, b: F64) -> Bool { (a - b).abs() <= 1e-9 * max(b, 1.0) }

test "one magnet's belts carry what its table says" {
  forecast = Forecast(wired([Stage { kind: :magnet, picked: :press(:steel) }]), steel_and_paper)

  // Each second it gets 20 pieces of steel and 60 of paper, and picks 16 and 4.8 of them.
  expect is_close(forecast.on(:from(0, :picked)).load(), 20.8)
  expect is_close(forecast.at_press(:steel).purity(:steel), 16.0 / 20.8)
  expect is_close(forecast.recovery(:steel), 0.8)
  expect forecast.at_heap().main_material() == :paper
}

test "a return loop is counted every time that it goes round" {
  built = wired([
    Stage { kind: :magnet, picked: :machine(1) },
    Stage { kind: :magnet, picked: :press(:steel), passed: :machine(0) },
  ])

  // Steel comes back to the first magnet with a chance of 0.8 * 0.2.
  forecast = Forecast(built, steel_and_paper)
  expect is_close(forecast.recovery(:steel), 0.64 / 0.84)
  expect is_close(forecast.on(:from(0, :picked)).rate(:steel), 20.0 * 0.8 / 0.84)
}

test "a trap only fills if its material can get there" {
  loop_on_itself = Stage { kind: :magnet, picked: :press(:steel), passed: :machine(1) }
  fed_glass = wired([Stage { kind: :magnet, passed: :machine(1) }, loop_on_itself])
  fed_none = wired([Stage { kind: :magnet, picked: :machine(1) }, loop_on_itself])

  filling = Forecast(fed_glass, everything).on(:from(1, :passed))
  idle = Forecast(fed_none, everything).on(:from(1, :passed))
  expect filling.circling == [:glass] and filling.is_filling
  expect idle.circling == [:glass] and not idle.is_filling
}

test "a loop that paper leaves once in a quadrillion rounds still balances" {
  built = wired(List.filled_by(max_machines, k => {
    picked: Target = if k + 1 < max_machines { :machine(k + 1) } else { :heap }
    Stage { kind: :eddy, picked, passed: :machine(0) }
  }))

  forecast = Forecast(built, steel_and_paper)
  expect forecast.on(:from(0, :passed)).load() > 1e15
  expect is_close(forecast.at_heap().load(), 80.0)
}

test "whatever isn't trapped comes out as fast as it goes in" (
  stages: List<Stage>,
  kind: Material,
) {
  built = wired(stages)
  forecast = Forecast(built, everything)
  leaving = forecast.at_heap().rate(kind) + forecast.presses.sum(stream => stream.rate(kind))
  if traps.caught(built).has(kind) {
    expect leaving <= 80.0 / 6.0 + 1e-9
  } else {
    expect is_close(leaving, 80.0 / 6.0)
  }
}

test "a plant that's run for 20,000 pieces does what was forecast" {
  built = wired([
    Stage { kind: :blower, picked: :machine(1), passed: :machine(2) },
    Stage { kind: :blower, picked: :press(:paper), passed: :machine(0) },
    Stage { kind: :eddy, picked: :machine(3) },
    Stage { kind: :magnet, picked: :press(:steel), passed: :machine(2) },
  ])

  lengths = List.filled(layout.belt_count, 1)
  var running = Plant(), rng = random.new(7)
  while running.fed.total() < 20_000 {
    _ = running.feed(everything.pick(rng.below(6)), lengths)
    _ = running.tick(built, lengths, edit rng)
  }

  forecast = Forecast(built, everything)
  for product in [Material.paper, :steel] {
    for material in Material.all {
      expected = forecast.at_press(product).rate(material) * 20_000.0 / 80.0
      actual = F64(running.press(product).baled(material))
      expect (actual - expected).abs() <= 4.0 * expected.sqrt()
    }
  }
}
