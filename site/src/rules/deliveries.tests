import ./blueprints
import ./design { Design }
import ./jobs { Job }
import ./materials { Material }
import ./samples { plan_of, run }
import ./shift { Shift }

fn open_floor(delivery: Delivery) -> Design {
  plan_of(:open_floor, blueprints.first_layout(:open_floor), delivery: delivery)
}

test "the open floor gets the chosen delivery, and each job keeps its own" {
  expect Delivery.all.map(delivery => open_floor(delivery).mix().counts) == [
    [24, 18, 17, 14, 17, 10],
    [60, 20, 5, 10, 0, 5],
    [5, 10, 5, 25, 50, 5],
    [0, 10, 50, 40, 0, 0],
  ]
  expect Job.open_floor.materials() == Material.all
  expect Job.monday.mix().counts == [24, 18, 17, 14, 17, 10]
  for job in Job.all.filter(other => other != :open_floor) {
    expect Delivery.all.all(delivery => job.mix(chosen: delivery) == job.mix())
  }
}

test "with Offices, tuning Blower C or Eddy F would pay alike, and C gets more pieces right" {
  plan = open_floor(:offices)
  (blower, eddy) = (plan.trials[2], plan.trials[5])
  expect plan.profit() == 651 and (blower.extra_profit, eddy.extra_profit) == (15, 15)
  expect blower.extra_right > eddy.extra_right and plan.advice()?.slot == 2
}

test "the hopper feeds each new delivery's mix, and nothing that it lacks from the first piece on" {
  (first, second) = (open_floor(each(Delivery.all)), open_floor(each(Delivery.all)))
  var work = Shift(1, first.layout)
  run(edit work, first, 5s)
  before = work.plant.fed
  run(edit work, second, 12.5s)

  expect work.plant.fed.total() == 1400
  for material in Material.all {
    due = F64(10 * second.mix().of(material))
    expect (F64(work.plant.fed.of(material) - before.of(material)) - due).abs() <= 4.0 * due.sqrt()
  }
}
