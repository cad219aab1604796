// What the forecast has to tell the player: traps, overloads, and the machine to improve.
import icons { Icon }
import ../rules/advice { Trial }
import ../rules/plant
import ../rules/warnings { Outlook }
import ./building
import ./game
import ./runner
import ./selection
import ./words

pub view Warnings() {
  for k, warning in warnings.all(game.plan, runner.snapshot) key k {
    match warning {
      :trap(outlook) => <p role="alert" class="warning-note trap">
        <b>"There's a loop that {words.list(game.plan.flagged)} can never leave."</b>
        " {describe(outlook)}"
      </p>
      :overload(belt) => <p role="alert" class="warning-note overload">
        <b>"A belt is overloaded."</b>
        " {words.belt(game.built, belt)} is due {words.rate(game.plan.forecast.on(belt).load())}, and is full at {plant.belt_capacity}/s. The hopper will have to wait for it."
      </p>
      :jam(belt) => <p role="alert" class="warning-note">
        <b>"The hopper has stopped."</b>
        " {words.belt(game.built, belt)} is full. Give it a quicker way out."
      </p>
      :crowding => <p role="alert" class="warning-note">
        <b>"The hopper has stopped."</b>
        " It waits while there are {plant.max_pieces.with_commas()} pieces on the belts."
      </p>
    }
  }
}

table describe(outlook: Outlook) -> Str {
  :idle      => "Nothing more is being caught in it, for now."
  :leftovers => "What's left of an earlier delivery can still be caught in it."
  :filling   => "It will fill up and stop the hopper, unless you give it a way out."
  :full      => "It's full, and the hopper has stopped. Give it a way out."
}

// The advice quotes the first figure that the tune-up would change: a sentence on how that stands,
// and a clause on what it would become. The share that's sorted right needs no such sentence, since
// the advice always begins with it.
fn quote(marked: Trial, right: F64) -> (Text?, Text) {
  shortfall = game.plan.shortfall()
  if marked.lowers(shortfall) {
    outcome: Text = if marked.shortfall > 0.0 {
      "make that {words.points(marked.shortfall)}"
    } else {
      "every order's figures would be met"
    }

    ("The orders' shortfall is {words.points(shortfall)} points.", outcome)
  } else if marked.extra_profit != 0 and game.plan.profit() is some(now) {
    (
      "The expected profit is {words.pounds(now)} a minute.",
      "make that {words.pounds(now + marked.extra_profit)}",
    )
  } else {
    (none, "make that {words.percent(right + marked.extra_right)}")
  }
}

pub view Advice() {
  right = advice.sorted_right(game.plan.forecast, game.job.products())
  best = game.plan.advice()

  <div class="advice">
    <p>
      <b>{words.percent(right)}</b>
      " of all pieces end up where they belong."
      if best is some(marked) {
        (standing, outcome) = quote(marked, right)
        if standing is some(sentence) { " {sentence}" }
        " Halving the errors of "
        <button class="link" on.click={selection.select(:machine(marked.slot))}>
          {words.machine(game.built, marked.slot)}
        </button>
        " would help most, and "
        "{outcome}."
      }
    </p>
    if best is some(marked) and building.can_tune(marked.slot) {
      <button class="small" on.click={building.tune_up(marked.slot)}>
        <Icon name={icons.wrench}/>"Tune it"
      </button>
    }
  </div>
}
