import ./forecast { Forecast }
import ./materials { Tally }
import ./samples { Stage, wired }

test "a magnet that's fed what it passes traps glass, which it never picks" {
  built = wired([Stage { kind: :magnet, picked: :press(:steel), passed: :machine(0) }])
  expect materials_with_a_trap(built) == [:glass]
  expect loop_of(built, :glass) == [0]
  expect loop_of(built, :paper) == []
}

test "a return loop is no trap if everything can get out of it" {
  built = wired([
    Stage { kind: :magnet, picked: :machine(1) },
    Stage { kind: :magnet, picked: :press(:steel), passed: :machine(0) },
  ])

  expect materials_with_a_trap(built) == []
}

test "a machine that only leads into a trap is trapped, but isn't part of the loop" {
  built = wired([
    Stage { kind: :blower, passed: :machine(1) },
    Stage { kind: :magnet, passed: :machine(2) },
    Stage { kind: :blower, passed: :machine(1) },
  ])

  expect trapped(built, :glass)[..4] == [true, true, true, false]
  expect loop_of(built, :glass) == [1, 2]
}

test "a ring of all fourteen machines traps everything, until one outlet is opened" {
  var built = wired(List.filled_by(max_machines, k => {
    next: Slot = (k + 1) % max_machines
    Stage { kind: :eye, picked: :machine(next), passed: :machine(next) }
  }))

  expect materials_with_a_trap(built) == Material.all
  built.connect(:from(13, :picked), :heap)
  expect materials_with_a_trap(built) == []
}

test "every trap has a loop to show" (stages: List<Stage>, material: Material) {
  built = wired(stages)
  expect materials_with_a_trap(built).has(material) == not loop_of(built, material).is_empty()
}

// A slow model. `ways[from][to]` is whether the material can get from one machine to another, or to
// `outside`, by one belt or more.
pub const outside = max_machines

pub fn ways_for(built: Layout, material: Material) -> List<List<Bool>> {
  var ways = List.filled(outside + 1, List.filled(outside + 1, false))
  for (slot, machine) in built.machines() {
    for (target, outlet) in [(machine.picked, Outlet.picked), (machine.passed, Outlet.passed)] {
      next = if target is :machine(other) { other } else { outside }
      if machine.sorter.chance(material, outlet) != 0 { ways[slot][next] = true }
    }
  }

  for via in 0..=outside {
    for from in 0..=outside {
      for to in 0..=outside {
        if ways[from][via] and ways[via][to] { ways[from][to] = true }
      }
    }
  }

  ways
}

// Turns most of the belts that leave the plant back into it, since traps are rare otherwise.
pub fn looped(stages: [Stage]) -> Layout {
  wired(List.filled_by(min(stages.size, 6), k => Stage {
    ..stages[k],
    passed: if stages[k].passed is :machine(_) { stages[k].passed } else { :machine(k / 2 * 2) },
  }))
}

test "a material circles on just the belts of its loop, which fill if the hopper leads there" (
  stages: List<Stage>,
  is_looped: Bool,
) {
  built = if is_looped { looped(stages) } else { wired(stages) }
  expected = Forecast(built, Tally { counts: [1, 1, 1, 1, 1, 1] })
  found = circling(built, materials_with_a_trap(built))
  ways = Material.all.map(material => ways_for(built, material))
  for (slot, machine) in built.machines() {
    for outlet in Outlet.all {
      // It circles here if, wherever it goes next, it can come back. From outside, it can't.
      going_round = Material.all.filter(material => {
        way = ways[Int(material)]
        machine.sorter.chance(material, outlet) != 0
          and List
            .filled_by(outside + 1, to => way[to][slot] or not way[slot][to])
            .all(holds => holds)
      })

      belt = Belt.from(slot, outlet)
      expect found[belt.index()] == going_round
      expect expected.on(belt).piling_up
        == going_round.filter(material => ways[Int(material)][0][slot])
    }
  }
}
