// The best plant that has been run in each job.
import json { Json }
import ./career
import ./estimate
import ./forecast { Forecast }
import ./jobs { Job }
import ./layout { Layout }

// What this layout would count as in this job, or none if it can't be a best.
fn score(job: Job, built: Layout) -> Int? {
  expected = Forecast(built, job.mix())
  if not career.is_allowed(built, job) { return none }
  if not job.orders().all(order => order.is_met_by(expected)) { return none }
  estimate.profit(built, expected)
}

pub data Best { layout: Layout, profit: Int }

// Only the layouts are saved. Each profit is worked out from its layout, so the two can't disagree,
// even if what's saved was written by hand.
pub type Bests { layouts: Map<Job, Layout> = Map() }
  // A best never falls.
  claim every method {
    every job: Job { is_at_least(@profit(job), (old self).profit(job)) }
  }

pub Bests is Json

spec fn is_at_least(profit: Int?, other: Int?) -> Bool {
  if other is some(least) { profit is some(pounds) and pounds >= least }
}

pub fn Bests.new() -> Bests { Bests {} }

fn Bests.profit(self, job: Job) -> Int? { score(job, try @layouts.get(job)) }

pub fn Bests.of(self, job: Job) -> Best? {
  claim result?.profit == @profit(job)

  // It's the expected profit of its layout, which meets the job's figures and has no trap filling.
  claim if result is some(best) {
    spec expected = Forecast(best.layout, job.mix())
    estimate.profit(best.layout, expected) == best.profit
      and every order in job.orders() { order.is_met_by(expected) }
      and every belt in best.layout.belts() { not expected.on(belt).is_filling() }
  }

  Best { layout: try @layouts.get(job), profit: try @profit(job) }
}

// Keeps the layout if it can be a best, and it's higher or there's none yet.
pub fn Bests.offer(edit self, job: Job, built: Layout) {
  claim if is_at_least((old self).profit(job), score(job, built)) {
    identical(self, old self)
  } else {
    @layouts.get(job) == built
  }

  claim is_at_least(@profit(job), score(job, built))
  claim every other: Job {
    other == job or @layouts.get(other) == old @layouts.get(other)
  }

  offered = score(job, built) else return
  if @profit(job) is some(standing) and standing >= offered { return }
  @layouts[job] = built
}

// Takes each of another tab's bests that's higher.
pub fn Bests.merge(edit self, theirs: Bests) {
  claim every job: Job { is_at_least(@profit(job), theirs.profit(job)) }

  for job in Job.all {
    if theirs.layouts.get(job) is some(built) { @offer(job, built) }
  }
}
