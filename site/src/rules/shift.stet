// A shift at work: the plant runs on the job's deliveries, and its bales go toward the orders.
import random { Rng }
import ./bales { Bale }
import ./design { Design }
import ./jobs { Job, Order }
import ./materials { Tally }
import ./plant { Output, Plant }

// `accepted` counts the bales that have gone toward each order.
pub type Shift {
  pub readonly plant: Plant = Plant(),
  pub readonly accepted: Tally = Tally {},
  pub readonly is_hopper_waiting: Bool = false,
  rng: Rng,
}

pub fn Shift.new(seed: Int) -> Shift { Shift { rng: random.new(seed) } }

pub fn Shift.tick(edit self, plan: Design) -> Output {
  // The hopper waits just while a belt is full, and until it goes on, the belts gain no pieces.
  claim @is_hopper_waiting == plant.is_backed_up(old @plant.pieces, plan.lengths)
  claim @plant.fed.counts.sum() == old @plant.fed.counts.sum() + Int(not @is_hopper_waiting)
  claim if @is_hopper_waiting { @plant.pieces.size <= old @plant.pieces.size }

  mix = plan.job.mix()
  material = mix.pick(@rng.below(mix.total()))
  @is_hopper_waiting = not @plant.feed(material, plan.lengths)
  output = @plant.tick(plan.layout, plan.lengths, edit @rng)
  for order in plan.job.orders() { @judge(order, order.is_met_by(plan.forecast), output.bales) }
  output
}

// An order starts again if the layout stops meeting it, so one plant has to fill them all.
fn Shift.judge(edit self, order: Order, is_met: Bool, pressed: [Bale]) {
  edit count = @accepted.counts[Int(order.material)]
  good = pressed.count(bale => order.accepts(bale))
  count = if is_met { min(count + good, jobs.bales_per_order) } else { 0 }
}

pub fn Shift.has_finished(self, job: Job) -> Bool {
  orders = job.orders()
  not orders.is_empty()
    and orders.all(order => @accepted.of(order.material) == jobs.bales_per_order)
}
