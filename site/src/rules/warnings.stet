// What the player has to be warned of, apart from the traps themselves.
import ./design { Design }
import ./layout { Belt }

// The busiest of the overloaded belts.
pub fn overloaded_belt(plan: Design) -> Belt? {
  // No overload goes unmentioned, whatever else is wrong. A belt that fills has its trap's warning.
  claim match result {
    some(belt) => plan.forecast.on(belt).load() > 120.0
    none => every belt in plan.layout.belts() {
      plan.forecast.on(belt).is_filling or not (plan.forecast.on(belt).load() > 120.0)
    }
  }

  overloaded = plan.layout.belts().filter(belt => {
    stream = plan.forecast.on(belt)
    stream.is_overloaded() and not stream.is_filling
  })

  overloaded.max_by(belt => plan.forecast.on(belt).load())
}
