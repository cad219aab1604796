import ./blueprints
import ./jobs { Job }
import ./machines { Sorter }
import ./samples { plan_of }

test "every job has a site for each machine that it allows, even if none is ever moved" {
  job = each(Job.all)
  var built = blueprints.first_layout(job)
  while built.machines().size < job.machines {
    site =
      for_new_machine(plan_of(job, built)) else panic("no site for machine {built.machines().size}")
    expect built.add(Sorter { kind: :eye }, site) succeeds
  }
}

test "a new machine doesn't push any belt aside, while there's open floor" {
  plan = plan_of(:tins, blueprints.first_layout(:tins))
  site = for_new_machine(plan) else panic("no site")
  expect not plan.routes.any(route => route.cells.any(cell => cell.distance(site) <= 2))
}
