import ./blueprints
import ./floor { Cell }
import ./medals
import ./samples { Stage, gold, plan_of, solution, wired }
import ./shift { Shift }

fn best_after(job: Job, offered: [Layout]) -> Best? {
  var bests = Bests()
  for built in offered { bests.offer(job, built) }
  bests.of(job)
}

test "a best is replaced by a higher one, and not by a lower or an equal" {
  var moved = gold(:tins)
  moved.move(0, Cell { x: 9, y: 20 })
  expect best_after(:tins, []) is none
  expect best_after(:tins, [solution(:tins)]) == Best { layout: solution(:tins), profit: 147 }
  expect best_after(:tins, [solution(:tins), gold(:tins), solution(:tins), moved])
    == Best { layout: gold(:tins), profit: 200 }
}

test "a loss can be a best, and so can an overloaded plant" {
  expect best_after(:open_floor, [wired([Stage { kind: :magnet }])])?.profit == -108
  expect best_after(:thrift, [samples.good_but_overloaded()])?.profit == 197
}

test "a plant that falls short, fills a trap or has more than its job allows is no best" {
  expect best_after(:clear, [wired(samples.eyes_and_screens(1))]) is none
  expect best_after(:roundabout, [samples.good_but_for_a_trap()]) is none
  expect best_after(:open_floor, [blueprints.first_layout(:roundabout)]) is none
  expect best_after(:tins, [gold(:thrift)]) is none
}

test "every gold can be won, by running a plant that its job allows" {
  set_time_limit(2m)
  job = each(Job.all)
  plan = plan_of(job, gold(job))
  var work = Shift(1, plan.layout)
  for _ in 0..300 * 80 {
    _ = work.tick(plan)
    if work.has_filled_orders(job) { break }
  }

  best = best_after(job, [plan.layout]) else panic("it can't be a best")
  expect work.has_filled_orders(job) and medals.earned(job, best.profit) == :gold
}

test "merging keeps the higher best of each job, whichever side has it" {
  var ours = Bests(), theirs = Bests()
  ours.offer(:tins, gold(:tins))
  ours.offer(:thrift, samples.good_but_overloaded())
  theirs.offer(:tins, solution(:tins))
  theirs.offer(:thrift, gold(:thrift))
  theirs.offer(:clear, gold(:clear))
  ours.merge(theirs)
  expect Job.all.map(job => ours.of(job)?.profit) == [none, 200, 265, none, none, 506, none]
}

test "a saved best is read back, unless it has been changed into one that can't be a best" {
  var bests = Bests()
  bests.offer(:tins, gold(:tins))
  text = json.encode(bests)
  expect json.decode<Bests>(text).of(:tins) == Best { layout: gold(:tins), profit: 200 }

  (from, to) = each((`"tuning":0`, `"tuning":1`), (`"magnet"`, `"eye"`), (`"x":8`, `"x":-99`))
  var forged = json.decode<Bests>(text.replace(from, to))
  expect forged.of(:tins) is none
  forged.offer(:tins, solution(:tins))
  expect forged.of(:tins)?.profit == 147
}
