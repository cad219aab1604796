// Finds the machine whose improvement would help most.
import ./forecast { Forecast }
import ./layout { Layout, Slot }
import ./materials { Material, Tally }

// `gain` is the share of all the pieces that one more tune-up would add to those sorted right.
pub data Advice { slot: Slot, gain: F64 }

// A gain that's smaller than this is only rounding.
const least_gain = 1e-9

// The share of the pieces that end up where they belong: a product in its own press, and anything
// else on the heap.
pub fn sorted_right(expected: Forecast, products: [Material]) -> F64 {
  rates = Material.all.map(material => {
    home = if products.has(material) { expected.at_press(material) } else { expected.at_heap() }
    home.rate(material)
  })

  rates.sum() / expected.on(:feed).load()
}

pub spec fn can_be_tuned(built: Layout, slot: Slot) -> Bool {
  built.slots[slot] is some(machine) and machine.sorter.tuning < 2
}

// The layout after one more tune-up of this machine, unless it can't take one.
pub fn tuned(built: Layout, slot: Slot) -> Layout? {
  var trial = copy built
  trial.tune(slot, (try built.slots[slot]?.sorter.tuned()).tuning)
  trial
}

// Tries a tune-up on each machine that can take one, and forecasts the whole plant again.
pub fn gains(built: Layout, mix: Tally, products: [Material]) -> List<Advice> {
  claim every slot: Slot {
    result.any(option => option.slot == slot) == can_be_tuned(built, slot)
  }

  now = sorted_right(Forecast(built, mix), products)
  built.machines().filter_map(((slot, _)) => {
    after = Forecast(try tuned(built, slot), mix)
    Advice { slot, gain: sorted_right(after, products) - now }
  })
}

// There's no advice if no tune-up would help.
pub fn best(options: [Advice]) -> Advice? {
  claim match result {
    some(chosen) => options.has(chosen)
      and chosen.gain > 0.0
      and every other in options { not (other.gain > chosen.gain) }
    none => every option in options { not (option.gain > 1e-9) }
  }

  options.filter(option => option.gain > least_gain).max_by(option => option.gain)
}
