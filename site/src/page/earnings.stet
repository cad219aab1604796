// The money on the job's card.
import icons { Icon }
import ../rules/medals
import ./edits
import ./game
import ./records
import ./words

pub view ExpectedProfit() {
  <p class="expected">
    if game.plan.estimate is some(estimate) {
      "Expected profit: " <b>{words.pounds(estimate.profit())}</b> " a minute."
      if estimate.pace < 1.0 {
        " The busiest belt leaves a feed of about {words.rate(estimate.feed())}."
      }
    } else if game.plan.is_trap_filling() {
      "There's no expected profit while a trap is filling, since it will stop the hopper."
    } else {
      "There's no expected profit while any piece is caught in a trap."
    }
    if game.plan.contents.has_caught_piece { " The caught pieces need a way out." }
  </p>
}

pub view BestProfit() {
  best = records.best(game.job)
  won = if best is some(standing) { medals.earned(game.job, standing.profit) } else { none }

  <p class="best">
    if best is some(standing) {
      "Best: " <b>{words.pounds(standing.profit)}</b>
      if won is some(medal) { ", " <b class="medal {medal.name}">{medal.name}</b> }
      "."
    } else {
      "No best yet."
    }
    if medals.next(won) is some(medal) {
      " Next target: {words.pounds(medal.target(game.job))} for {medal.name}."
    }
  </p>
  if not game.plan.counts_toward_best() {
    <p class="muted">"Only Town bins counts toward the best."</p>
  }
  if best is some(standing) {
    <button class="small" on.click={edits.rebuild(standing.layout)}>
      <Icon name={icons.trophy}/>"Bring back my best"
    </button>
  }
}
