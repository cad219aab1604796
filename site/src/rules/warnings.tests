import ./blueprints
import ./deliveries { Delivery }
import ./layout { Target, max_machines }
import ./samples { Stage, plan_of, run, solution, wired }
import ./jobs
import ./traps { looped, outside, ways_for }

test "a ring of long belts stops the hopper before any is full, and the warning says why" {
  set_time_limit(2m)
  plan = plan_of(:open_floor, wired(List.filled_by(max_machines, k => {
    next = Target.machine((k + 9) % max_machines)
    Stage { kind: :eye, picked: next, passed: next }
  })))

  var work = Shift(1, plan.layout)
  while not work.is_hopper_waiting() { _ = work.tick(plan) }
  expect work.plant.pieces.size == 8000 and all(plan, work) == [:trap(:filling)]

  run(edit work, plan, 2s)
  expect all(plan, work) == [:trap(:filling), :crowding]
}

test "a plant that keeps up with its hopper has no warning" {
  plan = plan_of(:monday, solution(:monday))
  var work = Shift(1, plan.layout)
  for _ in 0..60 {
    run(edit work, plan, 1s)
    expect all(plan, work) == []
  }
}

// The open floor's design, for what's on the belts now.
fn plan_for(work: Shift, delivery: Delivery) -> Design {
  contents = work.plant.contents(jobs.Job.open_floor.mix(chosen: delivery))
  Design(:open_floor, work.plant.layout, delivery, contents)
}

test "a trap is flagged before glass from an earlier delivery fills it, and after" {
  var work = Shift(1, blueprints.first_layout(:roundabout))
  run(edit work, plan_for(work, :pubs), 4s)
  plan = plan_for(work, :offices)
  expect plan.flagged == [:glass] and plan.circling_on(:from(0, :passed)) == [:glass]
  expect all(plan, work).has(:trap(:leftovers)) and not work.is_hopper_waiting()

  run(edit work, plan_for(work, :pubs), 60s)
  run(edit work, plan_for(work, :offices), 60s)
  expect work.is_hopper_waiting() and all(plan_for(work, :offices), work).has(:trap(:full))
}

test "a trap isn't flagged for a material that's neither delivered nor on the belts" {
  var work = Shift(1, blueprints.first_layout(:roundabout))
  run(edit work, plan_for(work, :can_bank), 4s)
  plan = plan_for(work, :offices)
  expect plan.flagged == [] and plan.circling_on(:from(0, :passed)) == []
  expect plan_for(work, :pubs).flagged == [:glass]
}

test "leftovers are warned of just when some piece of them is in a trap or has a way to one" (
  stages: List<Stage>,
) {
  set_time_limit(2m)
  var work = Shift(1, looped(stages))
  run(edit work, plan_for(work, :town_bins), 2s)
  run(edit work, plan_for(work, :can_bank), 2s)
  plan = plan_for(work, :can_bank)
  is_at_risk = plan.contents.leftovers.any(material => {
    ways = ways_for(plan.layout, material)
    dead_ends =
      plan.layout.machines().map(((slot, _)) => slot).filter(slot => not ways[slot][outside])
    work.plant.pieces.any(piece => {
      piece.material == material
        and plan.layout.target(piece.belt) is some(:machine(next))
        and dead_ends.any(slot => ways[next][slot])
    })
  })

  warned = all(plan, work)
  is_worse = warned.has(:trap(:filling)) or warned.has(:trap(:full))
  expect warned.has(:trap(:leftovers)) == (is_at_risk and not is_worse)
}
