// Finds the way for one belt, around the machines and across the belts that are there already.
import ./floor { Cell }

// Clockwise, from the east.
const headings = [
  Cell { x: 1, y: 0 },
  Cell { x: 0, y: 1 },
  Cell { x: -1, y: 0 },
  Cell { x: 0, y: -1 },
]

// What the search tries to avoid. Two belts only share a cell if there's no other way.
const step_cost = 10
const turn_cost = 14
const hugging_cost = 8
const side_door_cost = 7
const crowding_cost = 24
const crossing_cost = 22
const tight_turn_cost = 40
const by_dock_cost = 100
const overlap_cost = 600

// `across` and `down` count the belts that run through the cell each way. A bend counts as both.
data Patch { is_open: Bool, is_by_machine: Bool, across: Int = 0, down: Int = 0 }

pub type Ground { patches: List<Patch> }

// `centers` are those of the machines.
pub fn Ground.new(centers: [Cell]) -> Ground {
  patches = List.filled_by(floor.width * floor.height, k => {
    cell = Cell { x: k % floor.width, y: k / floor.width }
    gap = centers.map(center => cell.distance(center)).min() else floor.width
    Patch { is_open: cell.is_for_belts() and gap > 1, is_by_machine: gap == 2 }
  })

  Ground { patches }
}

fn place_of(cell: Cell) -> Int { cell.y * floor.width + cell.x }

fn Ground.is_open(self, cell: Cell) -> Bool {
  cell.is_for_belts() and @patches[place_of(cell)].is_open
}

// Notes that a belt runs through these cells, or with a count of -1, that it no longer does. The
// first and last are under its machines, unless it ends in a chute, which fills its cell.
pub fn Ground.mark(edit self, way: [Cell], count: Int) {
  for k in 1..way.size {
    if not @is_open(way[k]) { continue }
    edit patch = @patches[place_of(way[k])]
    is_chute = k == way.size - 1
    if is_chute or way[k - 1].x != way[k + 1].x { patch.across += count }
    if is_chute or way[k - 1].y != way[k + 1].y { patch.down += count }
  }
}

// The cost of coming into a cell on one heading and leaving it on another.
fn Ground.cost(self, cell: Cell, heading: Int, onward: Int) -> Int {
  patch = @patches[place_of(cell)]
  hugging = if patch.is_by_machine { hugging_cost } else { 0 }
  if heading != onward {
    return step_cost + turn_cost + 3 * hugging + overlap_cost * (patch.across + patch.down)
  }

  crowding = if @has_belt_beside(cell, heading) { crowding_cost } else { 0 }
  (along, athwart) = if heading % 2 == 0 {
    (patch.across, patch.down)
  } else {
    (patch.down, patch.across)
  }

  step_cost + hugging + crowding + overlap_cost * along + (crossing_cost + 4 * hugging) * athwart
}

// Belts that run side by side are hard to tell apart. Kept apart, a return belt reads as a loop.
fn Ground.has_belt_beside(self, cell: Cell, heading: Int) -> Bool {
  [1, 3].any(turn => {
    side = cell.plus(headings[(heading + turn) % 4])
    if not side.is_for_belts() { return false }
    patch = @patches[place_of(side)]
    (if heading % 2 == 0 { patch.across } else { patch.down }) > 0
  })
}

// A belt that has got as far as `cell`. `before` is its last step's place in the search's list.
data Step { cell: Cell, heading: Int, cost: Int, before: Int? = none }

fn Step.behind(self) -> Cell { @cell.plus(headings[(@heading + 2) % 4]) }

fn Step.turns(self) -> [Int; 3] { [@heading, (@heading + 1) % 4, (@heading + 3) % 4] }

// A belt can leave a machine by any of three doors in each side.
fn Ground.doors(self, center: Cell) -> List<Step> {
  var doors = List<Step>()
  for heading, out in headings {
    for side in [0, -1, 1] {
      cell = Cell { x: center.x + 2 * out.x - side * out.y, y: center.y + 2 * out.y + side * out.x }
      if @is_open(cell) {
        doors.push(Step { cell, heading, cost: side.abs() * side_door_cost })
      }
    }
  }

  doors
}

// The cheapest way from a cell at the edge of one machine to a cell at the edge of another. This is
// an A* search. Machines never touch, so there's always a way.
pub fn Ground.find_way(self, from: Cell, to: Cell) -> List<Cell> {
  var frontier = Heap<Step>(), steps = List<Step>()
  var is_seen = List.filled(floor.width * floor.height * 4, false)
  for door in @doors(from) { frontier.push(door, (a, b) => a.promise(to) < b.promise(to)) }

  while frontier.pop((a, b) => a.promise(to) < b.promise(to)) is some(step) {
    if step.cell.is_under(to) { return retrace(steps, step) }
    if replace(edit is_seen[place_of(step.cell) * 4 + step.heading], true) { continue }
    steps.push(step)
    for heading in step.turns() {
      cell = step.cell.plus(headings[heading])
      if not (@is_open(cell) or cell.is_under(to)) { continue }
      cost = step.cost + @cost(step.cell, step.heading, heading) + end_cost(step, cell, from, to)
      next = Step { cell, heading, cost, before: steps.size - 1 }
      frontier.push(next, (a, b) => a.promise(to) < b.promise(to))
    }
  }

  panic("a machine is walled in")
}

// A belt would rather arrive by a middle door. One that leads back to its own machine swings wide,
// so that there's a loop to see.
fn end_cost(step: Step, next: Cell, from: Cell, to: Cell) -> Int {
  is_side_door = next.is_under(to) and next.x != to.x and next.y != to.y
  is_tight_turn =
    from == to and step.cell.distance(to) <= 3 and next != step.cell.plus(headings[step.heading])
  (if is_side_door { side_door_cost } else { 0 })
    + (if is_tight_turn { tight_turn_cost } else { 0 })
}

// The least that a whole way through this step could cost.
fn Step.promise(self, to: Cell) -> Int {
  @cost + step_cost * (max((@cell.x - to.x).abs() - 1, 0) + max((@cell.y - to.y).abs() - 1, 0))
}

fn retrace(steps: [Step], last: Step) -> List<Cell> {
  var way: List<Cell> = [last.cell], step = last
  while step.before is some(before) {
    step = steps[before]
    way.push(step.cell)
  }

  way.push(step.behind())
  way.reversed()
}

// The cheapest stub of belt out of a machine, with a chute at its end.
pub fn Ground.find_chute(self, from: Cell) -> List<Cell> {
  var stubs = List<(Int, List<Cell>)>()
  for door in @doors(from) {
    for heading in door.turns() {
      hole = door.cell.plus(headings[heading])
      if not @is_open(hole) { continue }

      // A chute fills its cell as a bend does. One beside the dock would seem to feed a press.
      misleading = if hole.x == floor.last_belt_column { by_dock_cost } else { 0 }
      cost = door.cost + @cost(door.cell, door.heading, heading) + @cost(hole, 0, 1)
      stubs.push((cost + misleading, [door.behind(), door.cell, hole]))
    }
  }

  (stubs.min_by(stub => stub.0) else panic("a machine is walled in")).1
}
