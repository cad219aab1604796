import ./deliveries { Delivery }
import ./jobs { Job }
import ./layout { Layout }
import ./plant { Output }
import ./samples { Stage, plan_of, run, solution, wired }
import ./shift { Shift }

test "a plant that heaps everything pays for its magnet and its heap, and for a removal at once" {
  plan = plan_of(:tins, wired([Stage { kind: :magnet }]))
  var work = Shift(1, plan.layout)
  run(edit work, plan, 30s)
  before = work.books()
  expect (before.all_sales(), before.running_costs) == (0, 6_00)
  expect before.tipping == 2 * work.plant.heap.total() > 0

  on_its_belts = work.plant.pieces.count(piece => piece.belt != :feed)
  _ = work.rebuild(Layout())
  after = work.books()
  expect on_its_belts > 0
    and after == Books { ..before, tipping: before.tipping + 2 * on_its_belts }

  _ = work.rebuild(plan.layout)
  expect work.books() == after
}

test "only whole seconds are charged, even for an unfed machine and while the hopper waits" {
  closed_loop = Stage { kind: :magnet, picked: :machine(0), passed: :machine(0) }
  built = wired([closed_loop, Stage { kind: :eye, tuning: 2 }])
  plan = plan_of(:clear, built)
  var work = Shift(1, built)
  for ticks in 1..=30 * 80 {
    _ = work.tick(plan)
    expect work.books().running_costs == ticks / 80 * 60
  }

  expect work.ticks_waited > 80
}

// A slow model, which writes down each sale and each cost as it happens.
data Journal { sales: Map<Material, Int> = Map(), tipping: Int = 0, running_costs: Int = 0 }

fn Journal.enter(edit self, output: Output) {
  @tipping += 2 * output.rejects.size
  for bale in output.bales {
    right = bale.pieces.count(piece => piece == bale.material)
    @sales.get_or_insert(bale.material, 0) += samples.pence_for(bale.material, right)
    if right < 180 { @tipping += 400 }
  }
}

type Changes = List<(List<Stage>, Delivery, u8)> where it.size <= 3

test "the books agree with a journal of every bale, reject and second, however the plant is changed" (
  job: Job,
  changes: Changes,
) {
  set_time_limit(2m)
  var spells = [(solution(job), Delivery.town_bins, 1700)].list()
  for (stages, delivery, length) in changes {
    spells.push((wired(stages[..min(stages.size, 4)]), delivery, Int(length) * 3))
  }

  var work = Shift(1, Layout()), journal = Journal {}, ticks = 0
  for (built, delivery, length) in spells {
    plan = plan_of(job, built, delivery: delivery)
    journal.enter(work.rebuild(built))
    for _ in 0..length {
      journal.enter(work.tick(plan))
      ticks += 1
      if ticks % 80 != 0 { continue }
      for (_, machine) in built.machines() {
        journal.running_costs += 20 + 10 * machine.sorter.tuning
      }
    }

    kept = work.books()
    for product in Material.all {
      expect kept.sales_of(product) == (journal.sales.get(product) else 0)
    }

    expect (kept.tipping, kept.running_costs) == (journal.tipping, journal.running_costs)
    expect kept.profit() == journal.sales.values().sum() - journal.tipping - journal.running_costs
  }
}
