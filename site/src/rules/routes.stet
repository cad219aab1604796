// Lays out all the belts on the floor.
import ./floor { Cell }
import ./layout { Belt, Layout, Target }
import ./paving { Ground }

// `cells` runs from the center of one machine to the center of the next, or to a chute.
pub data Route { belt: Belt, target: Target, cells: List<Cell> }

// In cells, from end to end.
pub fn Route.length(self) -> Int { @cells.size - 1 }

// The part that's out in the open, as a range of places in `cells`.
pub const first_open = 2

pub fn Route.last_open(self) -> Int {
  if @target == :heap { @cells.size - 1 } else { @cells.size - 3 }
}

pub fn Route.open_cells(self) -> [Cell] { @cells[first_open..=@last_open()] }

// Where a target stands. The heap is reached by chutes, which can be anywhere.
pub fn center_of(built: Layout, target: Target) -> Cell? {
  match target {
    :machine(slot) => built.machine(slot).at
    :press(material) => floor.press(material)
    :heap => none
  }
}

// `to` is none for a belt that ends in a chute.
data Span { belt: Belt, target: Target, from: Cell, to: Cell? }

fn span_of(built: Layout, belt: Belt) -> Span {
  target = built.target(belt) else panic("the belt has no machine")
  from = if belt is :from(slot, _) { built.machine(slot).at } else { floor.hopper }
  Span { belt, target, from, to: center_of(built, target) }
}

// Short belts go first, since they have the fewest good ways. Each is then laid a second time, when
// it can see all the others.
pub fn lay(built: Layout) -> List<Route> {
  var spans = built.belts().map(belt => span_of(built, belt))
  spans.sort_by(span => span.to?.distance(span.from) else floor.width)
  var ground = Ground(built.machines().map(((_, machine)) => machine.at))
  var ways = List.filled(spans.size, List<Cell>())
  for _ in 0..2 {
    for k, span in spans {
      ground.mark(ways[k], -1)
      ways[k] = if span.to is some(to) {
        ground.find_way(span.from, to)
      } else {
        ground.find_chute(span.from)
      }

      ground.mark(ways[k], 1)
    }
  }

  List.filled_by(spans.size, k => {
    var cells: List<Cell> = [spans[k].from]
    cells.extend(ways[k])
    if spans[k].to is some(to) { cells.push(to) }
    Route { belt: spans[k].belt, target: spans[k].target, cells }
  })
}

// Each belt's length, by its index. A belt that isn't there has a length of one, and no pieces.
pub fn lengths(all: [Route]) -> List<Int> {
  var found = List.filled(layout.belt_count, 1)
  for route in all { found[route.belt.index()] = route.length() }
  found
}
