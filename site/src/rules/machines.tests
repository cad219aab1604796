test "a machine sends each way as many rolls as its table says" (
  sorter: Sorter,
  material: Material,
) {
  var picked = 0
  for roll in 0..certain {
    if sorter.sort(material, roll) == :picked { picked += 1 }
  }

  expect picked == sorter.chance(material, :picked)
  expect certain - picked == sorter.chance(material, :passed)
}

test "a blower takes 14% of cans for paper, and misses 16% of the paper" {
  blower = Sorter { kind: :blower }
  expect blower.chance(:aluminium, :picked) == 1400
  expect blower.chance(:paper, :passed) == 1600
  expect not blower.can_send(:glass, :picked)
}

test "a machine can be tuned twice" {
  magnet = Sorter { kind: :magnet, tuning: 1 }
  expect magnet.tuned()?.error_rate(:steel) == 500
  expect Sorter { ..magnet, tuning: 2 }.tuned() is none
}
