// Chooses where a new machine is put down.
import ./design { Design }
import ./floor { Cell }

// The free site that's nearest the middle of the floor, but clear of the belts if it can be.
pub fn for_new_machine(plan: Design) -> Cell? {
  var free = List<Cell>()
  for y in floor.first_site.y..=floor.last_site.y {
    for x in floor.first_site.x..=floor.last_site.x {
      if plan.layout.has_room_at(Cell { x, y }) { free.push(Cell { x, y }) }
    }
  }

  belts = plan.routes.flat_map(route => route.open_cells())
  free.min_by(
    site => (
      not is_in_rows(site),
      belts.count(cell => cell.distance(site) <= 3),
      distance_from_middle(site),
    )
  )
}

// Machines that are put down in even rows leave room for the most others.
fn is_in_rows(site: Cell) -> Bool {
  site.x % floor.bay_size == floor.bay_middle and site.y % floor.bay_size == floor.bay_middle
}

fn distance_from_middle(site: Cell) -> Int { (site.x - 20).abs() + (site.y - 10).abs() }
