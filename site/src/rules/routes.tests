import ./blueprints
import ./jobs { Job }
import ./machines { Sorter }
import ./samples { Stage, wired }

fn expect_sound(built: Layout) {
  laid = lay(built)
  expect laid.size == built.belts().size
  for route in laid {
    span = span_of(built, route.belt)
    expect route.cells[0] == span.from and route.cells[1].is_under(span.from)
    if span.to is some(to) { expect route.cells.last() == to }
    for k in first_open..=route.last_open() {
      (before, cell) = (route.cells[k - 1], route.cells[k])
      expect (cell.x - before.x).abs() + (cell.y - before.y).abs() == 1
      expect cell.is_for_belts()
      expect not built.machines().any(((_, machine)) => cell.is_under(machine.at))
    }
  }
}

// The way that a route runs through a cell, such as (2, 0) for straight across.
fn passage(route: Route, k: Int) -> (Int, Int) {
  after = route.cells.get(k + 1) else return (0, 0)
  ((after.x - route.cells[k - 1].x).abs(), (after.y - route.cells[k - 1].y).abs())
}

test "every belt runs unbroken from its machine to its target, and around the rest" (
  stages: List<Stage>,
) {
  expect_sound(wired(stages[..min(stages.size, 5)]))
}

test "belts find a way on a floor that's packed tight, with all of them going to one machine" {
  var built = Layout()
  for k in 0..layout.max_machines {
    slot = built.add(Sorter { kind: :eye }, Cell { x: 8 + k % 4 * 5, y: 21 - k / 4 * 5 })
    built.connect(:from(slot, :picked), :machine(0))
    built.connect(:from(slot, :passed), :machine(0))
  }

  expect_sound(built)
}

test "the belts that a job begins with only meet where they cross squarely" {
  var passages = Map<Cell, List<(Int, Int)>>()
  for route in lay(blueprints.first_layout(each(Job.all))) {
    for k in first_open..=route.last_open() {
      passages.get_or_insert(route.cells[k], []).push(passage(route, k))
    }
  }

  for _, ways in passages { expect ways.size == 1 or ways.sorted() == [(0, 2), (2, 0)] }
}

test "machines that face each other are joined by a straight belt" {
  laid = lay(wired([Stage { kind: :magnet, picked: :machine(1) }, Stage { kind: :eye }]))
  expect lengths(laid)[Belt.from(0, :picked).index()] == 6
  expect lengths(laid)[Belt.from(0, :passed).index()] == 3
}

test "a chute keeps away from the mouths of the presses" {
  var built = Layout()
  _ = built.add(Sorter { kind: :eye }, Cell { x: 27, y: 3 })
  expect lay(built).all(route => route.cells.all(cell => cell.x < 30))
}

test "belts find a way wherever the machines are put" (places: List<(u8, u8, u8)>) {
  var built = Layout()
  for (x, y, next) in places {
    at = Cell { x: 8 + Int(x) % 20, y: 3 + Int(y) % 19 }
    slot = built.add(Sorter { kind: :eye }, at) catch _ { continue }
    built.connect(:from(slot, :picked), :machine(Int(next) % (slot + 1)))
    built.connect(:feed, :machine(slot))
  }

  expect_sound(built)
}
