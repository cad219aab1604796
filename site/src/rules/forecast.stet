// What each belt is expected to carry once the plant has settled, with the hopper running flat out.
import ./flows { Node }
import ./layout { Belt, Layout, Slot, Target, max_machines }
import ./machines { Outlet }
import ./materials { Material, Tally, material_count }
import ./plant
import ./traps

// `rates` are in pieces a second. A material that's trapped on this belt has no steady rate, and
// is in `piling_up` if the delivery keeps bringing more of it.
pub data Stream {
  rates: [F64; material_count] = [0.0; material_count],
  piling_up: List<Material> = [],
}

pub fn Stream.is_filling(self) -> Bool { not @piling_up.is_empty() }

pub fn Stream.rate(self, material: Material) -> F64 { @rates[Int(material)] }

pub fn Stream.load(self) -> F64 { @rates.sum() }

// A belt that's filling isn't called overloaded too, since it has no steady load.
pub fn Stream.is_overloaded(self) -> Bool {
  not @is_filling() and @load() > F64(plant.belt_capacity)
}

// Either way, the hopper will have to wait for it.
pub fn Stream.will_back_up(self) -> Bool { @is_filling() or @is_overloaded() }

// The share of the stream that's this material, from 0.0 to 1.0.
pub fn Stream.purity(self, material: Material) -> F64 {
  if @load() > 0.0 { @rate(material) / @load() } else { 0.0 }
}

// The material that there's most of, unless the stream is empty.
pub fn Stream.main_material(self) -> Material? {
  Material.all.filter(material => @rate(material) > 0.0).max_by(material => @rate(material))
}

// The belts are in the order of their indexes, and the presses in that of their materials.
pub type Forecast { belts: List<Stream>, presses: List<Stream>, heap: Stream = Stream {} }

pub fn Forecast.new(built: Layout, mix: Tally) -> Forecast {
  var forecast = Forecast {
    belts: List.filled(layout.belt_count, Stream {}),
    presses: List.filled(material_count, Stream {}),
  }

  for material in Material.all {
    share = F64(mix.of(material)) / F64(mix.total())
    if share > 0.0 {
      forecast.follow(built, material, share * F64(plant.ticks_per_second))
    }
  }

  forecast
}

pub fn Forecast.on(self, belt: Belt) -> read Stream { @belts[belt.index()] }

pub fn Forecast.at_press(self, material: Material) -> read Stream { @presses[Int(material)] }

pub fn Forecast.at_heap(self) -> read Stream { @heap }

// Whether any of the delivery is due to reach a loop that it can never leave, full or not.
pub fn Forecast.is_trap_filling(self, built: Layout) -> Bool {
  built.belts().any(belt => @on(belt).is_filling())
}

// The share of a material that ends up in its own press.
pub fn Forecast.recovery(self, material: Material) -> F64 {
  fed = @on(:feed).rate(material)
  if fed > 0.0 { @at_press(material).rate(material) / fed } else { 0.0 }
}

// Works out where one material goes. No machine's choice depends on the others.
fn Forecast.follow(edit self, built: Layout, material: Material, fed: F64) {
  trap = traps.loop_of(built, material)
  through = flows.solve(network(built, material, fed, trap))

  @carry(:feed, built.feed, material, fed)
  for (slot, machine) in built.machines() {
    for outlet in Outlet.all {
      chance = chance_of(machine.sorter, material, outlet)
      belt = Belt.from(slot, outlet)
      if not trap.has(slot) {
        @carry(belt, machine.target(outlet), material, through[slot] * chance)
      } else if chance > 0.0 {
        if traps.reachable(built, material, slot).any(next => through[next] > 0.0) {
          @belts[belt.index()].piling_up.push(material)
        }
      }
    }
  }
}

fn Forecast.carry(edit self, belt: Belt, target: Target, material: Material, rate: F64) {
  @belts[belt.index()].rates[Int(material)] = rate
  match target {
    :press(product) => @presses[Int(product)].rates[Int(material)] += rate
    :heap => @heap.rates[Int(material)] += rate
    :machine(_) => {}
  }
}

// A trap counts as an exit here, since nothing comes back from it to the rest of the plant.
fn network(built: Layout, material: Material, fed: F64, trap: [Slot]) -> List<Node> {
  var nodes = List.filled(max_machines, Node { onward: List.filled(max_machines, 0.0), exit: 1.0 })
  if built.feed is :machine(first) { nodes[first].inflow = fed }
  for (slot, machine) in built.machines() {
    if trap.has(slot) { continue }
    edit node = nodes[slot]
    node.exit = 0.0
    for outlet in Outlet.all {
      chance = chance_of(machine.sorter, material, outlet)
      match machine.target(outlet) {
        :machine(next) => node.onward[next] += chance
        else => node.exit += chance
      }
    }
  }

  nodes
}

fn chance_of(sorter: machines.Sorter, material: Material, outlet: Outlet) -> F64 {
  F64(sorter.chance(material, outlet)) / F64(machines.certain)
}

// A share from 0.0 to 1.0, rounded down so that it never flatters. The small margin keeps a share
// such as 0.8, which a float can't hold exactly, from being read as 79.9%.
pub fn tenths_of_percent(share: F64) -> Int {
  (share * 1000.0 + 1e-6).floor().to_int_clamped(0, 1000)
}

// Two shares that differ by no more than this are the same, but for the arithmetic's rounding.
pub const rounding = 1e-12
