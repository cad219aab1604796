import ../rules/blueprints
import ../rules/jobs { Job }
import ../rules/samples { Stage, plan_of, solution, wired }

test "the brackets are around the advised machine, and there are none without advice" {
  job = each(Job.all)
  for built in [blueprints.first_layout(job), solution(job)] {
    plan = plan_of(job, built)
    bracketed = Marks(plan, Focus {}, 0.0).rings.map(ring => ring.around.at)
    expect bracketed == match plan.advice() {
      some(best) => [ink.center(built.machine(best.slot).at)]
      none => []
    }
  }
}

// The belts that glow from one end to the other, and then whether any other belt glows at all.
fn glowing(plan: Design) -> (List<Belt>, Bool) {
  glows = Marks(plan, Focus {}, 0.0).glows
  lit = plan.routes.filter(route => {
    route.open_cells().all(cell => glows.any(glow => (glow.from - ink.center(cell)).length() < 0.3))
  })

  is_more = glows.any(glow => {
    not lit.any(route => route.cells.any(cell => (glow.from - ink.center(cell)).length() < 0.8))
  })

  (lit.map(route => route.belt).sorted_by(belt => belt.index()), is_more)
}

test "the belts of every trap glow, even of one that nothing reaches, and no others do" {
  built = wired([
    Stage { kind: :magnet, picked: :machine(1), passed: :machine(2) },
    Stage { kind: :magnet, picked: :press(:steel), passed: :machine(1) },
    Stage { kind: :eye, picked: :press(:glass) },
    Stage { kind: :eddy, passed: :machine(3) },
  ])

  // No glass gets past the first magnet to the second, and no belt leads to the eddy.
  expect glowing(plan_of(:roundabout, built)) == ([:from(1, :passed), :from(3, :passed)], false)
  expect glowing(plan_of(:roundabout, solution(:roundabout))) == ([], false)
}
