import ./samples { Stage, wired }

const steel_and_paper = Tally { counts: [1, 0, 1, 0, 0, 0] }

fn advise(built: Layout) -> Advice? { best(gains(built, steel_and_paper, [:steel])) }

test "tuning a lone magnet saves a tenth of the steel, and 4% of the paper" {
  advice = advise(wired([Stage { kind: :magnet, picked: :press(:steel) }])) else panic("no advice")
  expect (advice.gain - (0.10 + 0.04) / 2.0).abs() < 1e-9
}

test "the mark goes to the machine that matters, and not to the first or the busiest" {
  built = wired([
    Stage { kind: :screen, picked: :machine(1), passed: :machine(1) },
    Stage { kind: :eddy, picked: :machine(2), passed: :machine(3) },
    Stage { kind: :magnet, picked: :press(:steel) },
    Stage { kind: :magnet, picked: :press(:steel) },
  ])

  expect advise(built)?.slot == 3
}

test "there's no advice if nothing would help, or if the machine is fully tuned" {
  var built = wired([Stage { kind: :magnet, picked: :press(:steel) }])
  built.tune(0, 2)
  expect advise(built) is none
  expect advise(wired([Stage { kind: :magnet }])) is none
  expect advise(wired([Stage { kind: :magnet, passed: :press(:steel) }])) is none
  expect advise(Layout()) is none
}
