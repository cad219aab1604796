import ./samples { Stage, wired }

test "a magnet that's fed what it passes traps glass, which it never picks" {
  built = wired([Stage { kind: :magnet, picked: :press(:steel), passed: :machine(0) }])
  expect caught(built) == [:glass]
  expect loop_of(built, :glass) == [0]
  expect loop_of(built, :paper) == []
}

test "a return loop is no trap if everything can get out of it" {
  built = wired([
    Stage { kind: :magnet, picked: :machine(1) },
    Stage { kind: :magnet, picked: :press(:steel), passed: :machine(0) },
  ])

  expect caught(built) == []
}

test "a machine that only leads into a trap is trapped, but isn't part of the loop" {
  built = wired([
    Stage { kind: :blower, passed: :machine(1) },
    Stage { kind: :magnet, passed: :machine(2) },
    Stage { kind: :blower, passed: :machine(1) },
  ])

  expect trapped(built, :glass)[..4] == [true, true, true, false]
  expect loop_of(built, :glass) == [1, 2]
}

test "a ring of all fourteen machines traps everything, until one outlet is opened" {
  var built = wired(List.filled_by(max_machines, k => {
    next: Slot = (k + 1) % max_machines
    Stage { kind: :eye, picked: :machine(next), passed: :machine(next) }
  }))

  expect caught(built) == Material.all
  built.connect(:from(13, :picked), :heap)
  expect caught(built) == []
}

test "every trap has a loop to show" (stages: List<Stage>, material: Material) {
  built = wired(stages)
  expect caught(built).has(material) == not loop_of(built, material).is_empty()
}
