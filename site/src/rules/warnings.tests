import ./blueprints
import ./deliveries { Delivery }
import ./layout { Target, max_machines }
import ./samples { Stage, plan_of, solution, wired }
import ./jobs
import ./traps { looped, outside, ways_for }

test "a ring of long belts stops the hopper before any is full, and the warning says why" {
  set_time_limit(2m)
  plan = plan_of(:open_floor, wired(List.filled_by(max_machines, k => {
    next = Target.machine((k + 9) % max_machines)
    Stage { kind: :eye, picked: next, passed: next }
  })))

  var work = Shift(1, plan.layout)
  while not work.is_hopper_waiting() { _ = work.tick(plan) }
  expect work.plant.pieces.size == 8000 and all(plan, work) == [:trap(:filling)]

  for _ in 0..2 * plant.ticks_per_second { _ = work.tick(plan) }
  expect all(plan, work) == [:trap(:filling), :crowding]
}

test "a plant that keeps up with its hopper has no warning" {
  plan = plan_of(:monday, solution(:monday))
  var work = Shift(1, plan.layout)
  for _ in 0..60 {
    for _ in 0..plant.ticks_per_second { _ = work.tick(plan) }
    expect all(plan, work) == []
  }
}

fn plan_for(work: Shift, delivery: Delivery) -> Design {
  contents = work.plant.contents(jobs.Job.open_floor.mix(chosen: delivery))
  Design(:open_floor, work.plant.layout, delivery, contents)
}

fn run(edit work: Shift, delivery: Delivery, seconds: Int) {
  plan = plan_for(work, delivery)
  for _ in 0..seconds * plant.ticks_per_second { _ = work.tick(plan) }
}

test "a trap is flagged before glass from an earlier delivery fills it, and after" {
  var work = Shift(1, blueprints.first_layout(:roundabout))
  run(edit work, :pubs, 4)
  plan = plan_for(work, :offices)
  expect plan.flagged == [:glass] and plan.circling_on(:from(0, :passed)) == [:glass]
  expect all(plan, work).has(:trap(:leftovers)) and not work.is_hopper_waiting()

  run(edit work, :pubs, 60)
  run(edit work, :offices, 60)
  expect work.is_hopper_waiting() and all(plan_for(work, :offices), work).has(:trap(:full))
}

test "a trap isn't flagged for a material that's neither delivered nor on the belts" {
  var work = Shift(1, blueprints.first_layout(:roundabout))
  run(edit work, :can_bank, 4)
  plan = plan_for(work, :offices)
  expect plan.flagged == [] and plan.circling_on(:from(0, :passed)) == []
  expect plan_for(work, :pubs).flagged == [:glass]
}

test "leftovers are warned of just when some piece of them is in a trap or has a way to one" (
  stages: List<Stage>,
) {
  set_time_limit(2m)
  var work = Shift(1, looped(stages))
  run(edit work, :town_bins, 2)
  run(edit work, :can_bank, 2)
  plan = plan_for(work, :can_bank)
  is_at_risk = plan.contents.leftovers.any(material => {
    ways = ways_for(plan.layout, material)
    dead_ends =
      plan.layout.machines().map(((slot, _)) => slot).filter(slot => not ways[slot][outside])
    work.plant.pieces.any(piece => {
      piece.material == material
        and plan.layout.target(piece.belt) is some(:machine(next))
        and dead_ends.any(slot => ways[next][slot])
    })
  })

  warned = all(plan, work)
  is_worse = warned.has(:trap(:filling)) or warned.has(:trap(:full))
  expect warned.has(:trap(:leftovers)) == (is_at_risk and not is_worse)
}
