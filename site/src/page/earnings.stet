// The money on the job's card.
import ./game
import ./words

pub view ExpectedProfit() {
  <p class="expected">
    if game.plan.estimate is some(estimate) {
      "Expected profit: " <b>{words.pounds(estimate.profit())}</b> " a minute."
      if estimate.pace < 1.0 {
        " The busiest belt leaves a feed of about {words.rate(estimate.feed())}."
      }
    } else {
      "There's no expected profit while a trap is filling, since it will stop the hopper."
    }
  </p>
}
