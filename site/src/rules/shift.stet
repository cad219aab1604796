// A shift at work: the plant runs on the job's deliveries, and its bales go toward the orders.
import random { Rng }
import ./bales { Bale }
import ./books { Books }
import ./design { Design }
import ./jobs { Job, Order }
import ./layout { Layout }
import ./materials { Material, Tally }
import ./plant { Output, Plant }
import ./prices

// `accepted` counts the bales that have gone toward each order, and `ticks_waited` is how long the
// hopper has now been stopped. `running_costs` is in pence.
pub type Shift {
  pub readonly plant: Plant,
  pub readonly accepted: Tally = Tally {},
  pub readonly ticks_waited: Size = 0,
  pub readonly ticks_run: Size = 0,
  running_costs: Int = 0,
  rng: Rng,
}
  // No order is credited with more bales than it asks for, or than its press has made.
  claim every material: Material {
    0 <= @accepted.of(material) <= min(3, @plant.press(material).bales_made)
  }

pub fn Shift.new(seed: Int, built: Layout) -> Shift {
  Shift { plant: Plant(built), rng: random.new(seed) }
}

pub fn Shift.is_hopper_waiting(self) -> Bool { @ticks_waited > 0 }

pub fn Shift.books(self) -> Books { Books(@plant, @running_costs) }

pub fn Shift.rebuild(edit self, changed: Layout) -> Output {
  // Building is free and refunds nothing. All that it can cost is the tipping of what it sweeps up.
  claim @plant.presses == old @plant.presses
  claim @running_costs == old @running_costs and @ticks_run == old @ticks_run
  claim every material: Material {
    @plant.heap.of(material) == old @plant.heap.of(material) + result.rejects.count_of(material)
  }

  @plant.rebuild(changed)
}

pub fn Shift.tick(edit self, plan: Design) -> Output {
  require plan.layout == @plant.layout

  // The hopper waits just while a belt is full, and until it goes on, the belts gain no pieces.
  claim @is_hopper_waiting() == plant.is_backed_up(old @plant.pieces, plan.lengths)
  claim @plant.fed.counts.sum() == old @plant.fed.counts.sum() + Int(not @is_hopper_waiting())
  claim if @is_hopper_waiting() { @plant.pieces.size <= old @plant.pieces.size }
  claim if @is_hopper_waiting() { @ticks_waited == old @ticks_waited + 1 }

  // It never feeds a material that the delivery lacks.
  claim every material: Material {
    if plan.job.mix(plan.delivery).of(material) == 0 {
      @plant.fed.of(material) == old @plant.fed.of(material)
    }
  }

  claim every order in plan.job.orders() {
    @accepted.of(order.material) == due(order, old @accepted, plan, result.bales)
  }

  // A plant that's filling a trap has no bale to its credit, and so can't finish a job.
  claim if plan.layout.belts().any(belt => plan.forecast.on(belt).is_filling()) {
    every order in plan.job.orders() { @accepted.of(order.material) == 0 }
      and not @has_finished(plan.job)
  }

  // Each bale that's pressed is paid for once, and the heap gains just the pieces that were
  // rejected.
  claim every product: Material {
    bales.is_paid_for(result.bales, old @plant.press(product), @plant.press(product))
  }

  claim every material: Material {
    @plant.heap.of(material) == old @plant.heap.of(material) + result.rejects.count_of(material)
  }

  // Every whole second is charged for, whatever the hopper and the machines are doing.
  spec a_second = 20 * plan.layout.machines().size + 10 * plan.layout.tune_ups()
  claim @ticks_run == old @ticks_run + 1
  claim @running_costs == old @running_costs + (if @ticks_run % 80 == 0 { a_second } else { 0 })

  @ticks_run += 1
  if @ticks_run % plant.ticks_per_second == 0 { @running_costs += prices.of_a_second(plan.layout) }

  mix = plan.mix()
  material = mix.pick(@rng.below(mix.total()))
  @ticks_waited = if @plant.feed(material, plan.lengths) { 0 } else { @ticks_waited + 1 }
  output = @plant.tick(plan.lengths, edit @rng)
  judge_all(edit @accepted, plan.job.orders(), plan, output.bales)
  output
}

// An order gains the new bales that it accepts, up to three, if the forecast meets both its
// figures and has no trap filling.
spec fn due(order: Order, before: Tally, plan: Design, pressed: [Bale]) -> Int {
  if not (order.is_pure_enough(plan.forecast) and order.recovers_enough(plan.forecast)) { return 0 }
  if any belt in plan.layout.belts() { plan.forecast.on(belt).is_filling() } { return 0 }
  min(3, before.of(order.material) + pressed.count(bale => order.accepts(bale)))
}

fn judge_all(edit accepted: Tally, orders: [Order], plan: Design, pressed: [Bale]) {
  proved require jobs.are_distinct(orders)
  proved require every material: Material { 0 <= accepted.of(material) <= 3 }
  claim every order in orders {
    accepted.of(order.material) == due(order, old accepted, plan, pressed)
  }

  claim every material: Material {
    spec made = pressed.count(bale => bale.material == material)
    0 <= accepted.of(material) <= min(3, old accepted.of(material) + made)
  }

  is_held_back = plan.is_trap_filling()
  for at, order in orders {
    invariant every k, other in orders {
      accepted.of(other.material)
        == if k < at {
          due(other, old accepted, plan, pressed)
        } else {
          old accepted.of(other.material)
        }
    }

    judge(edit accepted, order, order.is_met_by(plan.forecast) and not is_held_back, pressed)
  }
}

// An order starts again whenever its bales can't count, so one plant has to fill them all.
fn judge(edit accepted: Tally, order: Order, can_count: Bool, pressed: [Bale]) {
  edit count = accepted.counts[Int(order.material)]
  good = pressed.count(bale => order.accepts(bale))
  count = if can_count { min(count + good, jobs.bales_per_order) } else { 0 }
}

pub fn Shift.has_finished(self, job: Job) -> Bool {
  // A job is done just when every one of its presses has filled its order.
  claim result
    == (job != :open_floor and every product in job.products() { @accepted.of(product) >= 3 })

  not job.orders().is_empty() and @has_filled_orders(job)
}

// The open floor has no orders, so there this is always true.
pub fn Shift.has_filled_orders(self, job: Job) -> Bool {
  job.orders().all(order => @accepted.of(order.material) == jobs.bales_per_order)
}
