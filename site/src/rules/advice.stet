// Finds the machine whose improvement would help most.
import ./forecast { Forecast, rounding }
import ./jobs { Order }
import ./layout { Layout, Slot }
import ./materials { Material, Tally }

// `shortfall` is what one more tune-up would leave the orders short by, and `gain` is the share of
// all the pieces that it would add to those sorted right.
pub data Advice { slot: Slot, shortfall: F64, gain: F64 }

// A gain that's no more than this counts as none.
const least_gain = 1e-9

// The share of the pieces that end up where they belong: a product in its own press, and anything
// else on the heap.
pub fn sorted_right(expected: Forecast, products: [Material]) -> F64 {
  rates = Material.all.map(material => {
    home = if products.has(material) { expected.at_press(material) } else { expected.at_heap() }
    home.rate(material)
  })

  rates.sum() / expected.on(:feed).load()
}

pub spec fn can_be_tuned(built: Layout, slot: Slot) -> Bool {
  built.slots[slot] is some(machine) and machine.sorter.tuning < 2
}

// The layout after one more tune-up of this machine, unless it can't take one.
pub fn tuned(built: Layout, slot: Slot) -> Layout? {
  var trial = copy built
  trial.tune(slot, (try built.slots[slot]?.sorter.tuned()).tuning)
  trial
}

// Tries a tune-up on each machine that can take one, and forecasts the whole plant again.
pub fn gains(built: Layout, mix: Tally, products: [Material], orders: [Order]) -> List<Advice> {
  claim every slot: Slot {
    result.any(option => option.slot == slot) == can_be_tuned(built, slot)
  }

  claim every option in result {
    tuned(built, option.slot) is some(trial)
      and identical(option.shortfall, jobs.shortfall(orders, Forecast(trial, mix)))
  }

  now = sorted_right(Forecast(built, mix), products)
  built.machines().filter_map(((slot, _)) => {
    after = Forecast(try tuned(built, slot), mix)
    Advice {
      slot,
      shortfall: jobs.shortfall(orders, after),
      gain: sorted_right(after, products) - now,
    }
  })
}

pub fn Advice.lowers(self, shortfall: F64) -> Bool { @shortfall < shortfall - rounding }

fn Advice.leaves_at_most(self, shortfall: F64) -> Bool { @shortfall <= shortfall + rounding }

pub fn Advice.helps(self, shortfall: F64) -> Bool {
  claim if result {
    @shortfall <= shortfall + 1e-12 and (@shortfall < shortfall or @gain > 0.0)
  }

  claim if @shortfall < shortfall - 1e-12 or (@shortfall <= shortfall and @gain > 1e-9) { result }

  @lowers(shortfall) or (@leaves_at_most(shortfall) and @gain > least_gain)
}

// Goes by the orders, then by the pieces, and then by the letter. `shortfall` is the plant's as it
// stands. There's no advice if no tune-up would help.
pub fn best(options: [Advice], shortfall: F64) -> Advice? {
  claim match result {
    some(chosen) => options.any(option => identical(option, chosen)) and chosen.helps(shortfall)
    none => every option in options { not option.helps(shortfall) }
  }

  // No other that helps comes before it, on any of the three counts.
  claim every other in options {
    if result is some(chosen) and other.helps(shortfall) {
      chosen.shortfall <= other.shortfall + 1e-12
        and (if other.shortfall <= chosen.shortfall {
          not (chosen.gain < other.gain - 1e-12)
            and (if other.gain >= chosen.gain { chosen.slot <= other.slot })
        })
    }
  }

  helpful = options.filter(option => option.helps(shortfall))
  nearest = helpful.filter(option => helpful.all(other => option.leaves_at_most(other.shortfall)))
  tied = nearest.filter(option => not nearest.any(other => option.gain < other.gain - rounding))

  prove every kept in tied {
    options.any(option => identical(option, kept)) and kept.helps(shortfall)
  }

  prove every kept in tied {
    every other in options {
      if other.helps(shortfall) { kept.leaves_at_most(other.shortfall) }
    }
  }

  // Neither step can drop every option, since nothing beats the very best.
  prove if helpful.min_by(option => option.shortfall) is some(least) {
    every other in helpful { least.leaves_at_most(other.shortfall) }
  }

  prove nearest.is_empty() == helpful.is_empty()
  prove if nearest.max_by(option => option.gain) is some(most) {
    every other in nearest { not (most.gain < other.gain - rounding) }
  }

  prove tied.is_empty() == nearest.is_empty()

  tied.min_by(option => option.slot)
}
