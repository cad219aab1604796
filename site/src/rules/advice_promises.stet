// What following the mark is proved to do, for every design. None of this file runs.
import ./advice
import ./design { Design }
import ./estimate
import ./forecast { Forecast }
import ./jobs
import ./layout { Slot }

// The plant's forecast after a tune-up of this machine, unless it can't take one.
spec fn after_tuning(plan: Design, slot: Slot) -> Forecast? {
  Forecast(try advice.tuned(plan.layout, slot), plan.mix())
}

spec fn profit_after_tuning(plan: Design, slot: Slot) -> Int? {
  estimate.profit(try advice.tuned(plan.layout, slot), try after_tuning(plan, slot))
}

spec fn would_meet_orders(plan: Design, slot: Slot) -> Bool {
  after_tuning(plan, slot) is some(after)
    and every order in plan.job.orders() { order.is_met_by(after) }
}

// If one tune-up would meet the orders, following the mark does.
pub proof fn meets_the_orders_if_it_can(plan: Design) {
  claim if plan.shortfall() > 0.0 and any slot: Slot { would_meet_orders(plan, slot) } {
    plan.advice() is some(marked) and would_meet_orders(plan, marked.slot)
  }

  shortfalls_tell_the_trials_apart(plan)

  // Such a tune-up is among the trials, and it helps, so something is marked.
  prove every slot: Slot {
    if would_meet_orders(plan, slot) {
      any trial in plan.trials { trial.slot == slot }
    }
  }

  spec now = plan.shortfall()
  prove now == 0.0 or not (now < 1e-10)
  prove every trial in plan.trials {
    if now > 0.0 and trial.shortfall == 0.0 { trial.helps(now) }
  }

  // The marked one leaves at most 1e-12 more than that one's nought, so it meets the orders too.
  prove if plan.advice() is some(marked) {
    would_meet_orders(plan, marked.slot) or not (marked.shortfall < 1e-10)
  }

  // These are floats, so even adding to nought has to be spelled out for the prover.
  prove every trial in plan.trials {
    if trial.shortfall == 0.0 { trial.shortfall + 1e-12 == 1e-12 }
  }
}

// Following it never raises the shortfall by more than rounding, nor spoils orders that are met.
pub proof fn never_sets_the_orders_back(plan: Design) {
  claim if plan.advice() is some(marked) {
    after_tuning(plan, marked.slot) is some(after)
      and jobs.shortfall(plan.job.orders(), after) <= plan.shortfall() + 1e-12
      and (if plan.shortfall() == 0.0 { would_meet_orders(plan, marked.slot) })
  }

  shortfalls_tell_the_trials_apart(plan)
  prove if plan.advice() is some(marked) {
    would_meet_orders(plan, marked.slot) or not (marked.shortfall < 1e-10)
  }
}

// It only gives up expected profit for a smaller shortfall.
pub proof fn gives_up_profit_only_for_the_orders(plan: Design) {
  claim if plan.advice() is some(marked) and profit_after_tuning(plan, marked.slot) is some(after) {
    if plan.profit() is some(before) and after < before { marked.shortfall < plan.shortfall() }
  }

  prove every trial in plan.trials {
    if plan.profit() is some(before) and profit_after_tuning(plan, trial.slot) is some(after) {
      trial.extra_profit == after - before
    }
  }
}

// A tune-up that meets the orders leaves no shortfall, and any other leaves too much to tie.
proof fn shortfalls_tell_the_trials_apart(plan: Design) {
  claim every trial in plan.trials {
    after_tuning(plan, trial.slot) is some(after)
      and identical(trial.shortfall, jobs.shortfall(plan.job.orders(), after))
  }

  claim every trial in plan.trials {
    if would_meet_orders(plan, trial.slot) {
      trial.shortfall == 0.0
    } else {
      not (trial.shortfall < 1e-10)
    }
  }
}
