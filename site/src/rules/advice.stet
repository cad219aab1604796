// Finds the machine whose improvement would help most.
import ./estimate
import ./forecast { Forecast, rounding }
import ./jobs { Order }
import ./layout { Layout, Slot }
import ./materials { Material, Tally }

// What one more tune-up of a machine would do. `shortfall` is what it would leave the orders short
// by, `extra_profit` is the pounds that it would add to the expected profit, and `extra_right` is
// the share of all the pieces that it would add to those sorted right.
pub data Trial { slot: Slot, shortfall: F64, extra_profit: Int, extra_right: F64 }

// Sorting no more than this share of the pieces better counts as no help.
const least_extra_right = 1e-9

// The share of the pieces that end up where they belong: a product in its own press, and anything
// else on the heap.
pub fn sorted_right(expected: Forecast, products: [Material]) -> F64 {
  rates = Material.all.map(material => {
    home = if products.has(material) { expected.at_press(material) } else { expected.at_heap() }
    home.rate(material)
  })

  rates.sum() / expected.on(:feed).load()
}

pub spec fn can_be_tuned(built: Layout, slot: Slot) -> Bool {
  built.slots[slot] is some(machine) and machine.sorter.tuning < 2
}

// The layout after one more tune-up of this machine, unless it can't take one.
pub fn tuned(built: Layout, slot: Slot) -> Layout? {
  var changed = copy built
  changed.tune(slot, (try built.slots[slot]?.sorter.tuned()).tuning)
  changed
}

// Tries a tune-up on each machine that can take one, and forecasts the whole plant again. `profit`
// is what the plant expects as it stands, if anything.
pub fn trials(
  built: Layout,
  mix: Tally,
  products: [Material],
  orders: [Order],
  profit: Int?,
) -> List<Trial> {
  claim every slot: Slot {
    result.any(trial => trial.slot == slot) == can_be_tuned(built, slot)
  }

  claim every trial in result {
    tuned(built, trial.slot) is some(changed)
      and identical(trial.shortfall, jobs.shortfall(orders, Forecast(changed, mix)))
      and trial.extra_profit == rise(profit, changed, Forecast(changed, mix))
  }

  right = sorted_right(Forecast(built, mix), products)
  built.machines().filter_map(((slot, _)) => {
    changed = try tuned(built, slot)
    after = Forecast(changed, mix)
    Trial {
      slot,
      shortfall: jobs.shortfall(orders, after),
      extra_profit: rise(profit, changed, after),
      extra_right: sorted_right(after, products) - right,
    }
  })
}

// A plant that has no expected profit has none for a tune-up to change.
fn rise(profit: Int?, changed: Layout, after: Forecast) -> Int {
  if profit is some(was) and estimate.profit(changed, after) is some(will_be) {
    will_be - was
  } else {
    0
  }
}

pub fn Trial.lowers(self, shortfall: F64) -> Bool { @shortfall < shortfall - rounding }

fn Trial.leaves_at_most(self, shortfall: F64) -> Bool { @shortfall <= shortfall + rounding }

// A tune-up helps if it improves the first of the three figures that it changes.
pub fn Trial.helps(self, shortfall: F64) -> Bool {
  claim if result {
    @shortfall <= shortfall + 1e-12
      and (@shortfall < shortfall
        or @extra_profit > 0
        or (@extra_profit == 0 and @extra_right > 0.0))
  }

  claim if @shortfall < shortfall - 1e-12 { result }
  claim if @shortfall <= shortfall
      and (@extra_profit > 0 or (@extra_profit == 0 and @extra_right > 1e-9)) {
    result
  }

  if @lowers(shortfall) { return true }
  @leaves_at_most(shortfall)
    and (if @extra_profit != 0 { @extra_profit > 0 } else { @extra_right > least_extra_right })
}

// Goes by the orders, then the profit, then the pieces, and then the letter. `shortfall` is the
// plant's as it stands. There's no advice if no tune-up would help.
pub fn best(tried: [Trial], shortfall: F64) -> Trial? {
  claim match result {
    some(chosen) => tried.any(trial => identical(trial, chosen)) and chosen.helps(shortfall)
    none => every trial in tried { not trial.helps(shortfall) }
  }

  // No other that helps comes before it, on any of the four counts.
  claim every other in tried {
    if result is some(chosen) and other.helps(shortfall) {
      chosen.shortfall <= other.shortfall + 1e-12
        and (if other.shortfall <= chosen.shortfall { chosen.extra_profit >= other.extra_profit })
        and (if other.shortfall <= chosen.shortfall and other.extra_profit >= chosen.extra_profit {
          not (chosen.extra_right < other.extra_right - 1e-12)
            and (if other.extra_right >= chosen.extra_right { chosen.slot <= other.slot })
        })
    }
  }

  helpful = tried.filter(trial => trial.helps(shortfall))
  nearest = helpful.filter(trial => helpful.all(other => trial.leaves_at_most(other.shortfall)))
  richest = nearest.filter(trial => nearest.all(other => trial.extra_profit >= other.extra_profit))
  tied = richest.filter(
    trial => not richest.any(other => trial.extra_right < other.extra_right - rounding)
  )

  prove every kept in tied {
    tried.any(trial => identical(trial, kept)) and kept.helps(shortfall)
  }

  prove every kept in tied {
    every other in tried {
      if other.helps(shortfall) { kept.leaves_at_most(other.shortfall) }
    }
  }

  prove every kept in tied {
    every other in tried {
      if other.helps(shortfall) and other.shortfall <= kept.shortfall {
        nearest.any(near => identical(near, other)) and kept.extra_profit >= other.extra_profit
      }
    }
  }

  prove every kept in tied {
    every other in nearest {
      if other.extra_profit >= kept.extra_profit {
        richest.any(rich => identical(rich, other))
          and not (kept.extra_right < other.extra_right - rounding)
      }
    }
  }

  // No step can drop every trial, since nothing beats the very best.
  prove if helpful.min_by(trial => trial.shortfall) is some(least) {
    every other in helpful { least.leaves_at_most(other.shortfall) }
  }

  prove nearest.is_empty() == helpful.is_empty()
  prove if nearest.max_by(trial => trial.extra_profit) is some(most) {
    every other in nearest { most.extra_profit >= other.extra_profit }
  }

  prove richest.is_empty() == nearest.is_empty()
  prove if richest.max_by(trial => trial.extra_right) is some(most) {
    every other in richest { not (most.extra_right < other.extra_right - rounding) }
  }

  prove tied.is_empty() == richest.is_empty()

  tied.min_by(trial => trial.slot)
}
