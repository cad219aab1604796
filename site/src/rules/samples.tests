// Layouts, bales and prices for the other tests, and a way to run a shift.
import ./bales { Press, bale_size }
import ./deliveries { Delivery }
import ./design { Design }
import ./floor { Cell }
import ./jobs { Job }
import ./layout { Belt, Layout, Machine, Target }
import ./machines { Kind, Sorter, Tuning }
import ./materials { Material }
import ./plant { Contents }
import ./shift { Shift }

// The design for a plant that has nothing on its belts.
pub fn plan_of(job: Job, built: Layout, delivery: Delivery = :town_bins) -> Design {
  Design(job, built, delivery, Contents { leftovers: [], has_caught_piece: false })
}

// Runs on for this much of the plant's time, in the design's layout.
pub fn run(edit work: Shift, plan: Design, time: Duration) {
  _ = work.rebuild(plan.layout)
  for _ in 0..time.ms() * plant.ticks_per_second / 1000 { _ = work.tick(plan) }
}

// A machine, and where it sends what it picks and what it passes.
pub data Stage { kind: Kind, picked: Target = :heap, passed: Target = :heap, tuning: Tuning = 0 }

// Stands the machines in rows, and feeds the first. A belt to a slot past the last goes round to
// the first again, so that generated layouts have plenty of loops.
pub fn wired(stages: [Stage]) -> Layout {
  count = min(stages.size, layout.max_machines)
  plan = List.filled_by(count, k => Machine {
    sorter: Sorter { kind: stages[k].kind, tuning: stages[k].tuning },
    at: Cell { x: 8 + k % 4 * 6, y: 3 + k / 4 * 6 },
    picked: within(stages[k].picked, count),
    passed: within(stages[k].passed, count),
  })

  Layout.of(plan) catch e { panic("{e.name}") }
}

fn within(target: Target, count: Int) -> Target {
  match target {
    :machine(slot) => :machine(slot % count)
    :press(:grit) => :heap
    else => target
  }
}

fn stage(kind: Kind, picked: Target, passed: Target, tuning: Tuning = 0) -> Stage {
  Stage { kind, picked, passed, tuning }
}

// A layout that meets all of the job's orders.
pub fn solution(job: Job) -> Layout {
  wired(match job {
    :open_floor => []
    :tins => [stage(:magnet, :machine(1), :heap), stage(:magnet, :press(:steel), :heap)]
    :thrift => [
      stage(:magnet, :machine(1), :machine(2)),
      stage(:magnet, :press(:steel), :machine(0)),
      stage(:magnet, :machine(1), :heap),
    ]
    :roundabout => [
      stage(:magnet, :machine(4), :machine(1)),
      stage(:eye, :press(:glass), :machine(2)),
      stage(:magnet, :machine(4), :machine(3)),
      stage(:eye, :machine(0), :heap),
      stage(:magnet, :press(:steel), :machine(2)),
    ]
    :flat_cans => [
      stage(:blower, :machine(3), :machine(4), tuning: 1),
      stage(:eddy, :press(:aluminium), :machine(2)),
      stage(:eddy, :machine(4), :heap),
      stage(:blower, :press(:paper), :machine(0)),
      stage(:blower, :machine(0), :machine(1)),
    ]
    :clear => [
      stage(:eye, :machine(1), :heap, tuning: 2),
      stage(:screen, :machine(3), :machine(2)),
      stage(:screen, :machine(1), :machine(4)),
      stage(:screen, :press(:glass), :machine(1)),
      stage(:screen, :machine(1), :press(:plastic)),
    ]
    :monday => [
      stage(:eye, :machine(9), :machine(2)),
      stage(:magnet, :press(:steel), :machine(3), tuning: 1),
      stage(:blower, :machine(7), :machine(1), tuning: 1),
      stage(:eddy, :press(:aluminium), :machine(4), tuning: 1),
      stage(:eye, :machine(5), :heap, tuning: 1),
      stage(:screen, :machine(6), :machine(8)),
      stage(:screen, :press(:glass), :machine(3)),
      stage(:eddy, :machine(0), :press(:paper)),
      stage(:screen, :machine(3), :press(:plastic)),
      stage(:eye, :machine(5), :machine(0)),
    ]
  })
}

// A layout that earns the job's gold medal.
pub fn gold(job: Job) -> Layout {
  wired(match job {
    :open_floor => [
      stage(:eye, :machine(7), :machine(2), tuning: 2),
      stage(:magnet, :press(:steel), :machine(3), tuning: 2),
      stage(:blower, :machine(5), :machine(1), tuning: 2),
      stage(:eddy, :press(:aluminium), :machine(8), tuning: 2),
      stage(:screen, :press(:glass), :machine(6), tuning: 2),
      stage(:eddy, :machine(3), :press(:paper)),
      stage(:screen, :machine(4), :press(:plastic)),
      stage(:eye, :machine(4), :machine(0)),
      stage(:screen, :heap, :machine(0)),
    ]
    :tins => [stage(:magnet, :machine(1), :heap), stage(:magnet, :press(:steel), :machine(0))]
    :thrift => [
      stage(:magnet, :machine(1), :machine(2)),
      stage(:magnet, :press(:steel), :machine(0)),
      stage(:magnet, :machine(0), :heap),
    ]
    :roundabout => [
      stage(:blower, :heap, :machine(3)),
      stage(:magnet, :press(:steel), :machine(0)),
      stage(:eye, :press(:glass), :machine(4)),
      stage(:screen, :machine(2), :machine(1)),
      stage(:eye, :machine(0), :heap),
    ]
    :flat_cans => [
      stage(:eddy, :machine(3), :machine(1)),
      stage(:eddy, :machine(3), :machine(4)),
      stage(:eye, :machine(0), :press(:paper)),
      stage(:eddy, :press(:aluminium), :machine(0)),
      stage(:blower, :machine(2), :heap, tuning: 1),
    ]
    :clear => [
      stage(:eye, :machine(3), :heap, tuning: 2),
      stage(:screen, :press(:glass), :machine(3)),
      stage(:blower, :press(:plastic), :machine(3)),
      stage(:screen, :machine(5), :machine(4)),
      stage(:blower, :press(:plastic), :machine(2)),
      stage(:screen, :machine(1), :machine(2)),
    ]
    :monday => [
      stage(:eye, :machine(9), :machine(2)),
      stage(:magnet, :press(:steel), :machine(3), tuning: 2),
      stage(:blower, :machine(7), :machine(1), tuning: 1),
      stage(:eddy, :press(:aluminium), :machine(8), tuning: 1),
      stage(:eye, :machine(9), :heap),
      stage(:screen, :machine(6), :machine(10)),
      stage(:screen, :press(:glass), :machine(10)),
      stage(:eddy, :machine(2), :press(:paper)),
      stage(:eddy, :machine(1), :machine(4)),
      stage(:eye, :machine(10), :machine(0)),
      stage(:blower, :press(:plastic), :machine(5)),
    ]
  })
}

// Generated layouts seldom sell a bale or come near their orders. So some tests begin with a good
// layout, and vary it by one of these.
pub data Variation { tunings: [Tuning; 11], belt: Belt, choice: u8 }

// The layout with other tune-ups, and then also with a belt moved to one of these targets.
pub fn Variation.of(self, good: Layout, targets: [Target]) -> List<Layout> {
  var tuned = copy good
  for slot, tuning in @tunings { tuned.tune(slot, tuning) }
  var moved = copy tuned
  moved.connect(@belt, targets[Int(@choice) % targets.size])
  [tuned, moved]
}

// Meets the order of "Waste not", but its busiest belt is due 151.8 pieces a second.
pub fn good_but_overloaded() -> Layout {
  wired([
    stage(:magnet, :machine(1), :machine(2)),
    stage(:magnet, :press(:steel), :machine(0)),
    stage(:blower, :heap, :machine(0)),
  ])
}

// Meets both of the roundabout's orders, but grit can never leave the eddy.
pub fn good_but_for_a_trap() -> Layout {
  wired([
    stage(:magnet, :machine(3), :machine(2)),
    stage(:magnet, :machine(0), :machine(4)),
    stage(:eye, :press(:glass), :machine(1)),
    stage(:eddy, :press(:steel), :machine(3)),
    stage(:eye, :machine(2), :heap),
  ])
}

// Meets the orders of "Clear as glass", once the first screen has had both of its tune-ups.
pub fn eyes_and_screens(tuning: Tuning) -> List<Stage> {
  [
    stage(:eye, :machine(2), :machine(1)),
    stage(:eye, :machine(2), :heap),
    stage(:eye, :machine(3), :machine(0)),
    stage(:screen, :press(:glass), :machine(4), tuning: tuning),
    stage(:screen, :machine(3), :press(:plastic)),
  ]
}

// The same, with a magnet that glass could never leave, and that nothing leads to.
pub fn good_with_an_idle_trap() -> Layout {
  wired(eyes_and_screens(2) + [stage(:magnet, :heap, :machine(5))])
}

// A press that has made one bale, with this many pieces right.
pub fn press_with(product: Material, right: Int) -> Press {
  var press = Press(product)
  for k in 0..bale_size {
    _ = press.add(if k < right { product } else { :grit })
  }

  press
}

// What a bale with this many pieces right fetches. It shares nothing with the program's prices.
pub fn pence_for(product: Material, right: Int) -> Int {
  pounds = [24, 60, 40, 120, 20, 0][Int(product)]
  match right {
    196..=200 => pounds * 100
    190..=195 => pounds * 75
    180..=189 => pounds * 50
    else => 0
  }
}
