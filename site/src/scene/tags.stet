// Finds a clear spot beside each belt for its figures.
import shading { Vec2, vec2 }
import ../rules/design { Design }
import ../rules/floor { Cell }
import ../rules/layout { Belt }
import ../rules/routes { Route }
import ./ink { center }

pub data Tag { key belt: Belt, at: Vec2 }

// `on` is a cell of the belt, and `side` is the step from there to the tag's cell.
data Spot { on: Cell, side: Cell, from_middle: Int }

pub fn place(plan: Design) -> List<Tag> {
  belts = Set.of(plan.routes.flat_map(route => route.open_cells()))
  var taken = List<Cell>(), tags = List<Tag>()
  for route in plan.routes {
    spot = spots(route).min_by(spot => spot.clutter(plan, belts, taken)) else continue
    taken.push(spot.on.plus(spot.side))

    // A tag is wider than it's tall, and just touches its own belt.
    tags.push(Tag {
      belt: route.belt,
      at: center(spot.on) + center(spot.side).times(vec2(1.08, 0.82)),
    })
  }

  tags
}

fn spots(route: Route) -> List<Spot> {
  var found = List<Spot>()
  cells = route.open_cells()
  for k, on in cells {
    for (x, y) in [(0, -1), (1, 0), (0, 1), (-1, 0)] {
      found.push(Spot { on, side: Cell { x, y }, from_middle: (2 * k + 1 - cells.size).abs() })
    }
  }

  found
}

// How bad a spot is. Worst is to cover something, and next is to seem to belong to another belt.
fn Spot.clutter(self, plan: Design, belts: Set<Cell>, taken: [Cell]) -> Int {
  cell = @on.plus(@side)
  gap = plan.layout.machines().map(((_, machine)) => cell.distance(machine.at)).min()
    else floor.width
  covers = belts.has(cell) or gap <= 1 or not cell.is_for_belts()
  crowds = taken.count(other => other.y == cell.y and other.distance(cell) <= 1)
  (if covers { 200 } else { 0 })
    + crowds * 100
    + (if belts.has(cell.plus(@side)) { 20 } else { 0 })
    + (if gap == 2 { 4 } else { 0 })
    + @from_middle
}
