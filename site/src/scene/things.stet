// The things in the hall that can be pointed at.
import shading { Vec2, vec2 }
import ../rules/design { Design }
import ../rules/floor { Cell }
import ../rules/layout { Belt, Slot, Target }
import ../rules/materials { Material }
import ./belts
import ./dock
import ./hall
import ./heap
import ./ink { box, center }
import ./sorters

// The hopper counts as part of its belt.
pub type Thing = machine(Slot) | belt(Belt) | press(Material) | heap

pub fn Thing.of(target: Target) -> Thing {
  match target {
    :machine(slot) => :machine(slot)
    :press(material) => :press(material)
    :heap => :heap
  }
}

// What a belt would lead to if it were dropped on this.
pub fn Thing.target(self) -> Target? {
  match self {
    :machine(slot) => :machine(slot)
    :press(material) => :press(material)
    :heap => :heap
    :belt(_) => none
  }
}

pub fn Thing.is_in(self, plan: Design) -> Bool {
  match self {
    :machine(slot) => plan.layout.slots[slot] is not none
    :belt(belt) => plan.layout.target(belt) is not none
    :press(material) => plan.job.products().has(material)
    :heap => true
  }
}

// The rounded box that something covers.
pub data Footprint { at: Vec2, half_size: Vec2, rounding: F32 }

pub fn footprint(plan: Design, target: Target) -> Footprint {
  match target {
    :machine(slot) => Footprint {
      at: center(plan.layout.machine(slot).at),
      half_size: sorters.half_size,
      rounding: sorters.case_rounding,
    }
    :press(material) => Footprint {
      at: center(floor.press(material)) + dock.case_center,
      half_size: dock.half_case,
      rounding: sorters.case_rounding,
    }
    :heap => Footprint {
      at: heap.middle,
      half_size: vec2(heap.outer_radius, heap.outer_radius),
      rounding: heap.outer_radius,
    }
  }
}

pub fn Footprint.distance(self, point: Vec2) -> F32 { box(point - @at, @half_size, @rounding) }

pub fn cell_at(point: Vec2) -> Cell {
  Cell {
    x: point.x.round().to_int_clamped(-999, 999),
    y: point.y.round().to_int_clamped(-999, 999),
  }
}

pub fn thing_at(plan: Design, point: Vec2) -> Thing? {
  if not hall.contains(point) { return none }

  // A press's bales count as part of it.
  short_of_bales = vec2(min(point.x, F32(floor.press(:steel).x)), point.y)
  if plan.targets().first_where(target => footprint(plan, target).distance(short_of_bales) <= 0.0)
      is some(target) {
    return Thing.of(target)
  }

  cell = cell_at(point)
  if cell.is_under(floor.hopper) { return :belt(:feed) }
  :belt(try belts.on_top_at(plan, cell))
}
