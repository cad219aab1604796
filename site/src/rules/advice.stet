// Finds the machine whose improvement would help most.
import ./estimate
import ./forecast { Forecast, rounding }
import ./jobs { Order }
import ./layout { Layout, Slot }
import ./materials { Material, Tally }

// `shortfall` is what one more tune-up would leave the orders short by, `extra_profit` is the
// pounds that it would add to the expected profit, and `gain` is the share of all the pieces that
// it would add to those sorted right.
pub data Advice { slot: Slot, shortfall: F64, extra_profit: Int, gain: F64 }

// A gain that's no more than this counts as none.
const least_gain = 1e-9

// The share of the pieces that end up where they belong: a product in its own press, and anything
// else on the heap.
pub fn sorted_right(expected: Forecast, products: [Material]) -> F64 {
  rates = Material.all.map(material => {
    home = if products.has(material) { expected.at_press(material) } else { expected.at_heap() }
    home.rate(material)
  })

  rates.sum() / expected.on(:feed).load()
}

pub spec fn can_be_tuned(built: Layout, slot: Slot) -> Bool {
  built.slots[slot] is some(machine) and machine.sorter.tuning < 2
}

// The layout after one more tune-up of this machine, unless it can't take one.
pub fn tuned(built: Layout, slot: Slot) -> Layout? {
  var trial = copy built
  trial.tune(slot, (try built.slots[slot]?.sorter.tuned()).tuning)
  trial
}

// Tries a tune-up on each machine that can take one, and forecasts the whole plant again. `profit`
// is what the plant expects as it stands, if anything.
pub fn gains(
  built: Layout,
  mix: Tally,
  products: [Material],
  orders: [Order],
  profit: Int?,
) -> List<Advice> {
  claim every slot: Slot {
    result.any(option => option.slot == slot) == can_be_tuned(built, slot)
  }

  claim every option in result {
    tuned(built, option.slot) is some(trial)
      and identical(option.shortfall, jobs.shortfall(orders, Forecast(trial, mix)))
      and option.extra_profit == rise(profit, trial, Forecast(trial, mix))
  }

  right = sorted_right(Forecast(built, mix), products)
  built.machines().filter_map(((slot, _)) => {
    trial = try tuned(built, slot)
    after = Forecast(trial, mix)
    Advice {
      slot,
      shortfall: jobs.shortfall(orders, after),
      extra_profit: rise(profit, trial, after),
      gain: sorted_right(after, products) - right,
    }
  })
}

// A plant that has no expected profit has none for a tune-up to change.
fn rise(profit: Int?, changed: Layout, after: Forecast) -> Int {
  if profit is some(was) and estimate.profit(changed, after) is some(will_be) {
    will_be - was
  } else {
    0
  }
}

pub fn Advice.lowers(self, shortfall: F64) -> Bool { @shortfall < shortfall - rounding }

fn Advice.leaves_at_most(self, shortfall: F64) -> Bool { @shortfall <= shortfall + rounding }

// A tune-up helps if it improves the first of the three figures that it changes.
pub fn Advice.helps(self, shortfall: F64) -> Bool {
  claim if result {
    @shortfall <= shortfall + 1e-12
      and (@shortfall < shortfall or @extra_profit > 0 or (@extra_profit == 0 and @gain > 0.0))
  }

  claim if @shortfall < shortfall - 1e-12 { result }
  claim if @shortfall <= shortfall
      and (@extra_profit > 0 or (@extra_profit == 0 and @gain > 1e-9)) {
    result
  }

  if @lowers(shortfall) { return true }
  @leaves_at_most(shortfall)
    and (if @extra_profit != 0 { @extra_profit > 0 } else { @gain > least_gain })
}

// Goes by the orders, then the profit, then the pieces, and then the letter. `shortfall` is the
// plant's as it stands. There's no advice if no tune-up would help.
pub fn best(options: [Advice], shortfall: F64) -> Advice? {
  claim match result {
    some(chosen) => options.any(option => identical(option, chosen)) and chosen.helps(shortfall)
    none => every option in options { not option.helps(shortfall) }
  }

  // No other that helps comes before it, on any of the four counts.
  claim every other in options {
    if result is some(chosen) and other.helps(shortfall) {
      chosen.shortfall <= other.shortfall + 1e-12
        and (if other.shortfall <= chosen.shortfall { chosen.extra_profit >= other.extra_profit })
        and (if other.shortfall <= chosen.shortfall and other.extra_profit >= chosen.extra_profit {
          not (chosen.gain < other.gain - 1e-12)
            and (if other.gain >= chosen.gain { chosen.slot <= other.slot })
        })
    }
  }

  helpful = options.filter(option => option.helps(shortfall))
  nearest = helpful.filter(option => helpful.all(other => option.leaves_at_most(other.shortfall)))
  richest =
    nearest.filter(option => nearest.all(other => option.extra_profit >= other.extra_profit))
  tied = richest.filter(option => not richest.any(other => option.gain < other.gain - rounding))

  prove every kept in tied {
    options.any(option => identical(option, kept)) and kept.helps(shortfall)
  }

  prove every kept in tied {
    every other in options {
      if other.helps(shortfall) { kept.leaves_at_most(other.shortfall) }
    }
  }

  prove every kept in tied {
    every other in options {
      if other.helps(shortfall) and other.shortfall <= kept.shortfall {
        nearest.any(near => identical(near, other)) and kept.extra_profit >= other.extra_profit
      }
    }
  }

  prove every kept in tied {
    every other in nearest {
      if other.extra_profit >= kept.extra_profit {
        richest.any(rich => identical(rich, other)) and not (kept.gain < other.gain - rounding)
      }
    }
  }

  // No step can drop every option, since nothing beats the very best.
  prove if helpful.min_by(option => option.shortfall) is some(least) {
    every other in helpful { least.leaves_at_most(other.shortfall) }
  }

  prove nearest.is_empty() == helpful.is_empty()
  prove if nearest.max_by(option => option.extra_profit) is some(most) {
    every other in nearest { most.extra_profit >= other.extra_profit }
  }

  prove richest.is_empty() == nearest.is_empty()
  prove if richest.max_by(option => option.gain) is some(most) {
    every other in richest { not (most.gain < other.gain - rounding) }
  }

  prove tied.is_empty() == richest.is_empty()

  tied.min_by(option => option.slot)
}
