import ./samples { Stage, wired }

const half_steel_half_paper = Tally { counts: [1, 0, 1, 0, 0, 0] }

fn advise(built: Layout) -> Trial? {
  profit = estimate.profit(built, Forecast(built, half_steel_half_paper))
  best(trials(built, half_steel_half_paper, [:steel], [], profit), 0.0)
}

test "tuning a lone magnet saves a tenth of the steel, and 4% of the paper" {
  chosen = advise(wired([Stage { kind: :magnet, picked: :press(:steel) }])) else panic("no advice")
  expect (chosen.extra_right - (0.10 + 0.04) / 2.0).abs() < 1e-9
}

test "the mark goes to the machine that matters, and not to the first or the busiest" {
  built = wired([
    Stage { kind: :screen, picked: :machine(1), passed: :machine(1) },
    Stage { kind: :eddy, picked: :machine(2), passed: :machine(3) },
    Stage { kind: :magnet, picked: :press(:steel) },
    Stage { kind: :magnet, picked: :press(:steel) },
  ])

  expect advise(built)?.slot == 3
}

test "there's no advice if nothing would help, or if the machine is fully tuned" {
  var built = wired([Stage { kind: :magnet, picked: :press(:steel) }])
  built.tune(0, 2)
  expect advise(built) is none
  expect advise(wired([Stage { kind: :magnet }])) is none
  expect advise(wired([Stage { kind: :magnet, passed: :press(:steel) }])) is none
  expect advise(Layout()) is none
}

fn trial(slot: Slot, shortfall: F64, extra_right: F64, pounds: Int = 0) -> Trial {
  Trial { slot, shortfall, extra_profit: pounds, extra_right }
}

// The plant is 30 points short as it stands.
fn marked(tried: [Trial]) -> Slot? { best(tried, 0.3)?.slot }

test "profit comes after the shortfall and before the pieces" {
  expect marked([trial(0, 0.2, 0.05, pounds: 90), trial(1, 0.1999, -0.05, pounds: -6)]) == 1
  expect marked([trial(0, 0.2, 0.05, pounds: -6), trial(1, 0.2, -0.05, pounds: -5)]) == 1
  expect marked([trial(0, 0.3, 0.01, pounds: 7), trial(1, 0.3, 0.02, pounds: 7)]) == 1
}

test "a tune-up helps just if it improves the first figure that it changes" {
  expect marked([trial(0, 0.3, -0.5, pounds: 1)]) == 0
  expect marked([trial(0, 0.3, 0.5, pounds: -1), trial(1, 0.3001, 0.5, pounds: 900)]) is none
}

test "at the same profit, the least shortfall wins, then the most pieces, and then the earliest letter" {
  expect marked([trial(0, 0.2, 0.05), trial(1, 0.1999, -0.05)]) == 1
  expect marked([trial(0, 0.2, 0.01), trial(1, 0.2, 0.02), trial(2, 0.21, 0.09)]) == 1
  expect marked([trial(2, 0.2, 0.01), trial(1, 0.2, 0.01), trial(3, 0.2, 0.01)]) == 1
}

test "a difference that's only rounding is a tie" {
  error = each(-1e-15, 1e-15)
  expect marked([trial(0, 0.2, 0.01), trial(1, 0.2 + error, 0.02)]) == 1
  expect marked([trial(0, 0.2, 0.01), trial(1, 0.2 + error, 0.01 - error)]) == 0
  expect marked([trial(0, 0.3 + error, 0.01)]) == 0
  expect marked([trial(0, 0.3 + error, -error), trial(1, 0.3001, 0.5)]) is none
  expect not trial(0, 0.3 + error, 0.01).lowers(0.3)
}
