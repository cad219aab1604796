// What the forecast has to tell the player: traps, overloads, and the machine to improve.
import icons { Icon }
import ../rules/advice
import ../rules/plant
import ../rules/warnings
import ./building
import ./game
import ./words

pub view Warning() {
  caught = game.plan.caught

  if not caught.is_empty() {
    <p role="alert" class="warning-note trap">
      <b>"There's a loop that {words.list(caught)} can never leave."</b>
      " {outlook()}"
    </p>
  }
  if warnings.overloaded_belt(game.plan) is some(busiest) {
    stream = game.plan.forecast.on(busiest)
    <p role="alert" class="warning-note overload">
      <b>"A belt is overloaded."</b>
      " {words.belt(game.built, busiest)} is due {words.rate(stream.load())}, and can carry {plant.belt_capacity}/s. The hopper will have to wait for it."
    </p>
  }
}

fn outlook() -> Str {
  if not game.built.belts().any(belt => game.plan.forecast.on(belt).is_filling) {
    "Nothing more is being caught in it, for now."
  } else if game.snapshot.is_hopper_waiting {
    "It's full, and the hopper has stopped. Give it a way out."
  } else {
    "It will fill up and stop the hopper, unless you give it a way out."
  }
}

pub view Advice() {
  right = advice.sorted_right(game.plan.forecast, game.job.products())

  <div class="advice">
    <p>
      <b>{words.percent(right)}</b>
      " of all pieces end up where they belong."
      if game.plan.advice() is some(best) {
        " Halving the errors of "
        <button class="link" on.click={game.select(:machine(best.slot))}>
          {words.machine(game.built, best.slot)}
        </button>
        " would help most, and make that {words.percent(right + best.gain)}."
      }
    </p>
    if game.plan.advice() is some(best) and building.can_tune(best.slot) {
      <button class="small" on.click={building.tune_up(best.slot)}>
        <Icon name={icons.wrench}/>"Tune it"
      </button>
    }
  </div>
}
