import ./samples { Stage, wired }

const magnet = Sorter { kind: :magnet }

test "a machine needs a site on the floor, with room for belts around it" {
  var built = Layout()
  expect built.add(magnet, Cell { x: 10, y: 10 }) == 0
  expect built.add(magnet, Cell { x: 14, y: 6 }) fails Refusal.no_room
  expect built.add(magnet, Cell { x: 28, y: 10 }) fails Refusal.no_room
  expect built.add(magnet, Cell { x: 15, y: 10 }) == 1
  expect built.machines().size == 2
}

test "a machine can move by one cell, but not up against another" {
  var built = wired([Stage { kind: :magnet }, Stage { kind: :eye }])
  built.move(0, Cell { x: 9, y: 3 })
  built.move(0, Cell { x: 10, y: 3 })
  expect built.slots[0]?.at == Cell { x: 9, y: 3 }
}

test "the floor holds fourteen machines" {
  var built = wired(List.filled(14, Stage { kind: :screen }))
  expect built.add(magnet, Cell { x: 27, y: 21 }) fails Refusal.too_many
  expect Set.of(built.belts().map(belt => belt.index())).size == belt_count
}

test "removing a machine turns the belts that fed it into chutes, and frees its slot" {
  var built = wired([
    Stage { kind: :magnet, picked: :machine(1) },
    Stage { kind: :magnet, picked: :press(:steel), passed: :machine(0) },
  ])

  built.remove(0)
  expect built.belts().map(belt => built.target(belt)) == [:heap, :heap, :press(:steel)]
  expect built.target(:from(0, :picked)) is none
  expect built.add(magnet, Cell { x: 20, y: 20 }) == 0
}
