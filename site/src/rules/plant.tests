import ./floor
import ./samples { Stage, wired }

// Every belt is five cells long, so a piece takes a hundred ticks to ride one.
const lengths = List.filled(layout.belt_count, 5)

// Feeds the materials in turn, and returns the number of ticks for which the hopper waited.
fn run(edit plant: Plant, built: Layout, fed: [Material], ticks: Int) -> Int {
  _ = plant.rebuild(built)
  var rng = random.new(1), waits = 0
  for k in 0..ticks {
    if not plant.feed(fed[k % fed.size], lengths) { waits += 1 }
    _ = plant.tick(lengths, edit rng)
  }

  waits
}

test "a belt takes a second for each four cells, and a press makes a bale of what it brings" {
  var plant = Plant(Layout()), built = Layout()
  built.connect(:feed, :press(:steel))
  expect run(edit plant, built, [:steel, :steel, :steel, :paper], 298) == 0
  expect plant.press(:steel).loose.size == 199
  expect (plant.on_belts(:steel), plant.on_belts(:paper)) == (74, 25)

  _ = run(edit plant, built, [:steel], 1)
  expect plant.press(:steel).dock.map(bale => bale.label()) == ["75.0%"]
}

test "a magnet misses about a fifth of the steel, and those pieces are astray" {
  var plant = Plant(Layout())
  _ = run(edit plant, wired([Stage { kind: :magnet, picked: :press(:steel) }]), [:steel], 2200)
  expect 350 < plant.heap.of(:steel) < 450
  expect plant.pieces.any(piece => piece.is_astray)
  expect plant.pieces.all(piece => piece.is_astray == (piece.belt == :from(0, :passed)))
}

test "every machine errs as often as its table says, with each number of tune-ups" {
  sorter = Sorter { kind: each(machines.Kind.all), tuning: each(0, 1, 2) }
  built = wired([Stage { kind: sorter.kind, tuning: sorter.tuning, picked: :press(:steel) }])
  short = List.filled(layout.belt_count, 1)
  var plant = Plant(built), rng = random.new(3)
  for k in 0..6 * 3000 + 40 {
    if k < 6 * 3000 { expect plant.feed(Material.all[k % 6], short) }
    _ = plant.tick(short, edit rng)
  }

  expect plant.pieces.is_empty()
  for material in Material.all {
    should_be_picked = machines.right_outlet(sorter.kind, material) == :picked
    wrong = if should_be_picked { plant.heap.of(material) } else { plant.in_bales(material) }
    expected = 3000.0 * F64(sorter.error_rate(material)) / 10_000.0
    expect (F64(wrong) - expected).abs() <= 4.0 * expected.sqrt()
  }
}

test "a belt is full at 30 pieces to a cell, and all the belts at 8,000 however long they are" {
  (cells, most) = each((1, 30), (5, 150), (300, 8000))
  var plant = Plant(Layout())
  while plant.feed(:paper, List.filled(layout.belt_count, cells)) {}
  expect plant.pieces.size == most
}

test "the hopper waits once a loop is full, and goes on when the loop is opened" {
  var plant = Plant(Layout())
  var built = wired([Stage { kind: :magnet, passed: :machine(0) }])
  expect run(edit plant, built, [:glass], 600) > 0
  expect run(edit plant, built, [:glass], 100) == 100
  expect plant.on_belts(:glass) == plant.fed.of(:glass) >= 150

  built.connect(:from(0, :passed), :heap)
  _ = run(edit plant, built, [:glass], 300)
  expect run(edit plant, built, [:glass], 100) == 0
}

test "the pieces on a removed machine's belts are swept onto the heap" {
  var plant = Plant(Layout())
  var built = wired([Stage { kind: :screen }])
  _ = run(edit plant, built, [:paper], 150)
  expect plant.heap.total() == 0

  // 51 pieces have gone through the screen, and one more reaches the end of the hopper's belt.
  built.remove(0)
  expect plant.rebuild(built).rejects.size == plant.heap.of(:paper) == 51
  _ = run(edit plant, built, [:paper], 1)
  expect plant.heap.of(:paper) == 51 + 1
}

test "a machine keeps its pieces when it's moved, tuned or rewired, but not when it changes kind" {
  var plant = Plant(Layout())
  var built = wired([Stage { kind: :screen }])
  _ = run(edit plant, built, [:paper], 150)
  before = copy plant.pieces

  built.move(0, floor.Cell { x: 20, y: 20 })
  built.tune(0, 2)
  built.connect(:from(0, :passed), :press(:paper))
  expect plant.rebuild(built).rejects.is_empty() and plant.pieces == before

  // Starting over can put another kind of machine in the slot, all in one change.
  expect plant.rebuild(wired([Stage { kind: :eye }])).rejects.size == 51
  expect plant.pieces == before.filter(piece => piece.belt == :feed)
}
