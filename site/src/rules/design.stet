// A layout for a job, with everything that can be worked out from it without moving a piece.
import ./advice { Trial }
import ./deliveries { Delivery }
import ./estimate { Estimate }
import ./forecast { Forecast }
import ./jobs { Job }
import ./layout { Belt, Layout, Slot, Target }
import ./materials { Material, Tally }
import ./plant { Contents, Lengths }
import ./routes { Route }
import ./traps

// `flagged` has the materials whose traps are warned of, even if those are empty.
pub type Design {
  pub readonly job: Job,
  pub readonly delivery: Delivery,
  pub readonly contents: Contents,
  pub readonly layout: Layout,
  pub readonly routes: List<Route>,
  pub readonly lengths: Lengths,
  pub readonly forecast: Forecast,
  pub readonly estimate: Estimate?,
  pub readonly trials: List<Trial>,
  pub readonly flagged: List<Material>,
  circling: List<List<Material>>,
}
  // Every trap for something in the delivery, or left from an earlier one, is flagged, and
  // nothing else is.
  claim every material: Material {
    @flagged.has(material)
      == ((@job.mix(@delivery).of(material) > 0 or @contents.leftovers.has(material))
        and any slot: Slot { traps.is_trapped(@layout, material, slot) })
  }
  // A material is only said to circle on a belt from which it has no way out.
  claim @circling.size == layout.belt_count
  claim every belt: Belt {
    every material in @circling[belt.index()] { traps.leads_into_trap(@layout, material, belt) }
  }
  // The belts that the plant runs on are as long as those that are drawn.
  claim identical(@routes, routes.lay(@layout)) and @lengths == routes.lengths(@routes)
  // The figures are for this layout, with this delivery and this job's products and orders.
  claim identical(@forecast, Forecast(@layout, @job.mix(@delivery)))
  claim if not @contents.has_caught_piece { identical(@estimate, estimate.of(@layout, @forecast)) }
  claim identical(
    @trials,
    advice.trials(
      @layout,
      @job.mix(@delivery),
      @job.products(),
      @job.orders(),
      @estimate?.profit(),
    ),
  )
  // There's an expected profit just when no trap is filling and no piece is caught.
  claim (@estimate is none)
    == (@contents.has_caught_piece or @layout.belts().any(belt => @forecast.on(belt).is_filling()))
  // While a piece is caught, there's none for the mark to go by either.
  claim if @contents.has_caught_piece {
    every trial in @trials { trial.extra_profit == 0 }
  }
  claim every slot: Slot {
    @trials.any(trial => trial.slot == slot) == advice.can_be_tuned(@layout, slot)
  }

pub fn Design.new(job: Job, built: Layout, delivery: Delivery, contents: Contents) -> Design {
  claim result.job == job and result.layout == built and result.delivery == delivery
  claim result.contents == contents

  mix = job.mix(delivery)
  laid = routes.lay(built)
  expected = Forecast(built, mix)
  flagged = traps.materials_with_a_trap(built)
    .filter(material => mix.of(material) > 0 or contents.leftovers.has(material))

  // Pieces that are caught can slow or stop the hopper, in a way that the forecast can't see.
  money = if contents.has_caught_piece { none } else { estimate.of(built, expected) }
  Design {
    job,
    delivery,
    contents,
    layout: built,
    lengths: routes.lengths(laid),
    routes: laid,
    forecast: expected,
    trials: advice.trials(built, mix, job.products(), job.orders(), money?.profit()),
    estimate: money,
    circling: traps.circling(built, flagged),
    flagged,
  }
}

pub fn Design.mix(self) -> Tally { @job.mix(@delivery) }

// The medals were set for the delivery that each job opens on.
pub fn Design.counts_toward_best(self) -> Bool {
  claim result == (@mix() == @job.mix())

  @job != :open_floor or @delivery == :town_bins
}

// The materials that are trapped on this belt, or would be if they got to it.
pub fn Design.circling_on(self, belt: Belt) -> read List<Material> { @circling[belt.index()] }

pub fn Design.is_trap_filling(self) -> Bool { @forecast.is_trap_filling(@layout) }

// The expected profit, which the card, the books, the advice and the bests all go by.
pub fn Design.profit(self) -> Int? { @estimate?.profit() }

pub fn Design.shortfall(self) -> F64 { jobs.shortfall(@job.orders(), @forecast) }

// The tune-up that's marked. What following it is proved to do is in advice_promises.stet.
pub fn Design.advice(self) -> Trial? {
  claim identical(result, advice.best(@trials, @shortfall()))
  claim if result is some(marked) { advice.can_be_tuned(@layout, marked.slot) }

  advice.best(@trials, @shortfall())
}

// Everything that a belt can lead to.
pub fn Design.targets(self) -> List<Target> {
  sorters = @layout.machines().map(((slot, _)) => Target.machine(slot))
  sorters + @job.products().map(material => Target.press(material)) + [Target.heap]
}

pub fn Design.route(self, belt: Belt) -> Route? { @routes.first_where(route => route.belt == belt) }
