// What the forecast has to tell the player: traps, overloads, and the machine to improve.
import icons { Icon }
import ../rules/advice
import ../rules/plant
import ../rules/warnings { Outlook }
import ./building
import ./game
import ./words

pub view Warnings() {
  for k, warning in warnings.all(game.plan, game.snapshot) key k {
    match warning {
      :trap(outlook) => <p role="alert" class="warning-note trap">
        <b>"There's a loop that {words.list(game.plan.flagged)} can never leave."</b>
        " {describe(outlook)}"
      </p>
      :overload(belt) => <p role="alert" class="warning-note overload">
        <b>"A belt is overloaded."</b>
        " {words.belt(game.built, belt)} is due {words.rate(game.plan.forecast.on(belt).load())}, and is full at {plant.belt_capacity}/s. The hopper will have to wait for it."
      </p>
      :jam(belt) => <p role="alert" class="warning-note">
        <b>"The hopper has stopped."</b>
        " {words.belt(game.built, belt)} is full. Give it a quicker way out."
      </p>
      :crowding => <p role="alert" class="warning-note">
        <b>"The hopper has stopped."</b>
        " It waits while there are {plant.max_pieces.with_commas()} pieces on the belts."
      </p>
    }
  }
}

table describe(outlook: Outlook) -> Str {
  :idle      => "Nothing more is being caught in it, for now."
  :leftovers => "What's left of an earlier delivery can still be caught in it."
  :filling   => "It will fill up and stop the hopper, unless you give it a way out."
  :full      => "It's full, and the hopper has stopped. Give it a way out."
}

pub view Advice() {
  right = advice.sorted_right(game.plan.forecast, game.job.products())
  shortfall = game.plan.shortfall()

  <div class="advice">
    <p>
      <b>{words.percent(right)}</b>
      " of all pieces end up where they belong."
      if game.plan.advice() is some(best) {
        // The advice gives the first figure that the tune-up would change.
        profit = if best.extra_profit != 0 { game.plan.profit() } else { none }
        if best.lowers(shortfall) {
          " The orders' shortfall is {words.points(shortfall)} points."
        } else if profit is some(now) {
          " The expected profit is {words.pounds(now)} a minute."
        }
        " Halving the errors of "
        <button class="link" on.click={game.select(:machine(best.slot))}>
          {words.machine(game.built, best.slot)}
        </button>
        " would help most, and "
        if best.lowers(shortfall) and best.shortfall > 0.0 {
          "make that {words.points(best.shortfall)}."
        } else if best.lowers(shortfall) {
          "every order's figures would be met."
        } else if profit is some(now) {
          "make that {words.pounds(now + best.extra_profit)}."
        } else {
          "make that {words.percent(right + best.gain)}."
        }
      }
    </p>
    if game.plan.advice() is some(best) and building.can_tune(best.slot) {
      <button class="small" on.click={building.tune_up(best.slot)}>
        <Icon name={icons.wrench}/>"Tune it"
      </button>
    }
  </div>
}
