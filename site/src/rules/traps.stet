// Finds the loops that some material can never leave. It only needs the layout, so a trap is known
// as soon as it's built, before any piece has reached it. "Caught" is kept for real pieces, which
// are in plant.stet.
import ./layout { Belt, Layout, Slot, max_machines }
import ./machines { Outlet }
import ./materials { Material }

// Whether a piece that enters this machine has any chance of reaching a press or the heap, by way
// of no more than `steps` machines.
spec fn can_leave(built: Layout, material: Material, slot: Slot, steps: Int) -> Bool {
  decreases max(steps, 0)

  machine = built.slots[slot] else return false
  steps > 0 and any outlet: Outlet {
    machine.sorter.can_send(material, outlet)
      and (if machine.target(outlet) is :machine(next) {
        can_leave(built, material, next, steps - 1)
      })
  }
}

pub spec fn is_trapped(built: Layout, material: Material, slot: Slot) -> Bool {
  built.slots[slot] is not none and every steps: Int { not can_leave(built, material, slot, steps) }
}

pub spec fn leads_into_trap(built: Layout, material: Material, belt: Belt) -> Bool {
  built.target(belt) is some(:machine(slot)) and is_trapped(built, material, slot)
}

// Whether this machine can send the material out of the plant, or to one that's known to be free.
fn has_way_out(built: Layout, material: Material, slot: Slot, is_free: [Bool]) -> Bool {
  require is_free.size == max_machines
  claim never panics

  machine = built.slots[slot] else return false
  Outlet.all.any(outlet => {
    is_open = if machine.target(outlet) is :machine(next) { is_free[next] } else { true }
    is_open and machine.sorter.can_send(material, outlet)
  })
}

// For each slot, whether a piece that enters its machine will stay on the belts for ever.
pub fn trapped(built: Layout, material: Material) -> List<Bool> {
  claim terminates
  claim result.size == max_machines
  claim every slot: Slot { result[slot] == is_trapped(built, material, slot) }

  // Freedom spreads back from the exits, by one machine in each round.
  var is_free = List.filled(max_machines, false), rounds = 0
  loop {
    invariant every slot: Slot { is_free[slot] == can_leave(built, material, slot, rounds) }
    invariant every slot: Slot {
      if is_free[slot] { has_way_out(built, material, slot, is_free) }
    }

    decreases max_machines - is_free.count(free => free)

    wider = List.filled_by(max_machines, slot => has_way_out(built, material, slot, is_free))
    if wider == is_free { break }
    is_free = wider
    rounds += 1
  }

  prove every steps: Int {
    every slot: Slot {
      if can_leave(built, material, slot, steps) { is_free[slot] }
    }
  } by {
    longer_ways_add_nothing(built, material, is_free, steps)
  }

  List.filled_by(max_machines, slot => built.slots[slot] is not none and not is_free[slot])
}

// Once a round frees no more machines, no way out of any length starts from the others.
proof fn longer_ways_add_nothing(built: Layout, material: Material, is_free: [Bool], steps: Int) {
  require is_free.size == max_machines
  require every slot: Slot {
    if has_way_out(built, material, slot, is_free) { is_free[slot] }
  }

  claim every slot: Slot {
    if can_leave(built, material, slot, steps) { is_free[slot] }
  }

  decreases max(steps, 0)

  if steps > 0 { longer_ways_add_nothing(built, material, is_free, steps - 1) }
}

// The materials that have a trap somewhere in the layout, even an empty one.
pub fn materials_with_a_trap(built: Layout) -> List<Material> {
  claim every material: Material {
    result.has(material) == any slot: Slot { is_trapped(built, material, slot) }
  }

  Material.all.filter(material => trapped(built, material).has(true))
}

// For each slot, whether a piece that enters its machine has any chance of being trapped.
pub fn upstream(built: Layout, material: Material) -> List<Bool> {
  is_stuck = trapped(built, material)
  List.filled_by(max_machines, slot => reachable(built, material, slot).any(next => is_stuck[next]))
}

// The machines that a trapped material goes round and round. That leaves out those that only lead
// into the loop.
pub fn loop_of(built: Layout, material: Material) -> List<Slot> {
  claim every slot in result { is_trapped(built, material, slot) }

  is_stuck = trapped(built, material)
  onward = List.filled_by(max_machines, slot => reachable(built, material, slot))
  var found = List<Slot>()
  for slot in 0..max_machines {
    if is_stuck[slot] and onward[slot].all(next => onward[next].has(slot)) { found.push(slot) }
  }

  found
}

// For each belt, by its index, those of these materials that would go round and round on it.
pub fn circling(built: Layout, among: [Material]) -> List<List<Material>> {
  claim result.size == layout.belt_count
  claim every belt: Belt {
    every material in result[belt.index()] { leads_into_trap(built, material, belt) }
  }

  var found = List.filled(layout.belt_count, List<Material>())
  for material in among {
    for slot in loop_of(built, material) {
      for outlet in Outlet.all {
        if built.machine(slot).sorter.can_send(material, outlet) {
          found[Belt.from(slot, outlet).index()].push(material)
        }
      }
    }
  }

  found
}

// The machines that a piece can get to from this one, including itself.
pub fn reachable(built: Layout, material: Material, start: Slot) -> List<Slot> {
  var found: List<Slot> = [start], waiting: List<Slot> = [start]
  while waiting.pop() is some(slot) {
    machine = built.slots[slot] else continue
    for outlet in Outlet.all {
      :machine(next) = machine.target(outlet) else continue
      if machine.sorter.can_send(material, outlet) and not found.has(next) {
        found.push(next)
        waiting.push(next)
      }
    }
  }

  found
}
