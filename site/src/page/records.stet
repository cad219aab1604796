// Each job's best, which is kept between visits and shared with other tabs.
import storage
import ../rules/bests { Best, Bests }
import ../rules/design { Design }
import ../rules/jobs { Job }

// The bests have a slot to themselves, so that saving one can't write over a layout that another
// tab is saving, nor the other way round.
live saved = storage.slot("bests", Bests(), on.outside_change: pool())

// The browser loses one of two saves that are made at the same moment. So each tab holds on to
// every best that it has seen, and puts back any that goes missing.
var known = @saved.value
live by_job = Job.all.map(job => @known.of(job))

pub fn best(job: Job) -> Best? { @by_job[Int(job)] }

fn pool() {
  ours = @known
  var pooled = copy @saved.value
  pooled.merge(ours)
  if pooled != @saved.value { @saved.change(newest => newest.merge(ours)) }
  @known.merge(@saved.value)
}

// This is called in every frame, so it doesn't forecast again for a plant that's no better.
pub fn offer(plan: Design) {
  if not plan.counts_toward_best() { return }
  profit = plan.profit() else return
  if best(plan.job) is some(standing) and standing.profit >= profit { return }
  @known.offer(plan.job, plan.layout)
  pool()
}
