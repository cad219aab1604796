import ../rules/blueprints
import ../rules/jobs { Job }
import ../rules/samples { solution }

test "the brackets are around the advised machine, and there are none without advice" {
  job = each(Job.all)
  for built in [blueprints.first_layout(job), solution(job)] {
    plan = Design(job, built)
    bracketed = Marks(plan, Focus {}, 0.0).rings.map(ring => ring.around.at)
    expect bracketed == match plan.advice() {
      some(best) => [ink.center(built.machine(best.slot).at)]
      none => []
    }
  }
}
