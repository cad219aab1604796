// What the player has to be warned of.
import ./design { Design }
import ./layout { Belt }
import ./plant
import ./shift { Shift }

pub type Outlook = idle | filling | full
pub type Warning = trap(Outlook) | overload(Belt)

spec fn explains_wait(warning: Warning) -> Bool { warning is :trap(:full) | :overload(_) }

pub fn all(plan: Design, work: Shift) -> List<Warning> {
  require plan.layout == work.plant.layout
  spec pieces = work.plant.pieces
  claim result.any(warning => warning is :trap(_)) == not plan.caught.is_empty()
  claim if overloaded_belt(plan) is some(belt) { result.has(:overload(belt)) }

  // The hopper never stands still for two seconds with nothing to say why.
  claim if work.ticks_waited >= 2 * 80 and plant.is_backed_up(pieces, plan.lengths) {
    any warning in result { explains_wait(warning) }
  }

  // A trap is called full just when one of its own belts is.
  claim result.has(:trap(:full))
    == (not plan.caught.is_empty() and any belt in plan.layout.belts() {
      not plan.forecast.on(belt).circling.is_empty() and plant.is_full(pieces, belt, plan.lengths)
    })

  var found = List<Warning>()
  if not plan.caught.is_empty() { found.push(:trap(outlook(plan, work))) }
  if overloaded_belt(plan) is some(belt) { found.push(:overload(belt)) }
  found
}

fn outlook(plan: Design, work: Shift) -> Outlook {
  if not plan.layout.belts().any(belt => plan.forecast.on(belt).is_filling) { return :idle }
  if work.is_hopper_waiting() { :full } else { :filling }
}

// The busiest of the overloaded belts.
fn overloaded_belt(plan: Design) -> Belt? {
  // No overload goes unmentioned, whatever else is wrong. A belt that fills has its trap's warning.
  claim match result {
    some(belt) => plan.forecast.on(belt).load() > 120.0
    none => every belt in plan.layout.belts() {
      plan.forecast.on(belt).is_filling or not (plan.forecast.on(belt).load() > 120.0)
    }
  }

  overloaded = plan.layout.belts().filter(belt => {
    stream = plan.forecast.on(belt)
    stream.is_overloaded() and not stream.is_filling
  })

  overloaded.max_by(belt => plan.forecast.on(belt).load())
}
