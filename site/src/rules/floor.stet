// The floor's grid of cells, and where its fixed equipment stands. y runs down.
import json { Json }
import ./materials { Material }

pub const width = 40
pub const height = 25

pub data Cell { x: Int, y: Int }
pub Cell is Json

pub fn Cell.plus(self, step: Cell) -> Cell { Cell { x: @x + step.x, y: @y + step.y } }

// The number of moves that a chess king would need.
pub fn Cell.distance(self, other: Cell) -> Int { max((@x - other.x).abs(), (@y - other.y).abs()) }

// The hopper, the machines and the presses each cover three cells by three around their centers.
pub fn Cell.is_under(self, center: Cell) -> Bool { @distance(center) <= 1 }

pub const hopper = Cell { x: 2, y: 3 }
pub const heap = Cell { x: 3, y: 21 }

// There's a bay for a press for each material but grit, which nobody buys.
pub const products: List<Material> = [:steel, :paper, :aluminium, :plastic, :glass]

pub fn press(material: Material) -> Cell {
  Cell { x: 32, y: 2 + 5 * (products.find(material) else panic("grit has no press")) }
}

// Machines stand between these two corners.
pub const first_site = Cell { x: 8, y: 3 }
pub const last_site = Cell { x: 27, y: 21 }

// Centers that are this far apart leave two cells between their machines, for belts.
pub const spacing = 5

pub fn Cell.is_site(self) -> Bool {
  first_site.x <= @x <= last_site.x and first_site.y <= @y <= last_site.y
}

// The floor is marked out in square bays, which new machines are put down in the middle of.
pub const bay_size = 6
pub const bay_middle = bay_size / 2

pub const last_belt_column = 30

// Belts keep to the middle of the floor, clear of the hopper, the heap and the presses.
pub fn Cell.is_for_belts(self) -> Bool {
  4 <= @x <= last_belt_column and 0 <= @y < height and @distance(heap) > 3
}
