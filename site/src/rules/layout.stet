// What the player has built: the machines, and where each of their belts leads.
import json { Json }
import ./floor { Cell }
import ./machines { Outlet, Sorter, Tuning }
import ./materials { Material }

pub const max_machines = 14

// A machine keeps its slot for as long as it stands, and is known by that slot's letter.
pub type Slot = Int where 0 <= it < max_machines

pub type Target = machine(Slot) | press(Material) | heap
pub Target is Json

// A belt is known by where it starts.
pub type Belt = feed | from(slot: Slot, outlet: Outlet)

pub const belt_count = 2 * max_machines + 1

// A number for keeping things about each belt in a list.
pub fn Belt.index(self) -> Int {
  claim 0 <= result < belt_count

  match self {
    :feed => 0
    :from(slot, outlet) => 1 + 2 * slot + Int(outlet)
  }
}

// No two belts share a number, so none is given another's length, pieces or forecast.
pub proof fn indexes_differ(one: Belt, other: Belt) {
  claim (one.index() == other.index()) == (one == other)
}

// An outlet that isn't belted to anything drops down a chute to the heap.
pub data Machine { sorter: Sorter, at: Cell, picked: Target = :heap, passed: Target = :heap }
pub Machine is Json

pub fn Machine.target(self, outlet: Outlet) -> Target {
  if outlet == :picked { @picked } else { @passed }
}

pub type Refusal = no_room | too_many

pub type Layout {
  pub readonly feed: Target = :heap,
  pub readonly slots: [Machine?; max_machines] = [none; max_machines],
}
  // No belt ends where a machine used to be.
  claim @feed.is_in(@slots)
  claim every place in @slots {
    if place is some(machine) {
      machine.picked.is_in(@slots) and machine.passed.is_in(@slots)
    }
  }

pub Layout is Json

fn Target.is_in(self, slots: [Machine?; max_machines]) -> Bool {
  if self is :machine(slot) { slots[slot] is not none } else { true }
}

pub fn Layout.new() -> Layout { Layout {} }

// Puts the machines in the first slots, and has the hopper feed the first of them.
pub fn Layout.of(plan: [Machine]) -> Layout {
  var built = Layout()
  for machine in plan { _ = built.add(machine.sorter, machine.at) }
  built.connect(:feed, :machine(0))
  for slot, machine in plan {
    for outlet in Outlet.all { built.connect(:from(slot, outlet), machine.target(outlet)) }
  }

  built
}

pub fn Layout.machines(self) -> List<(Slot, Machine)> {
  claim every entry in result { @slots[entry.0] == entry.1 }
  claim every slot: Slot {
    if @slots[slot] is not none {
      any entry in result { entry.0 == slot }
    }
  }

  var found = List<(Slot, Machine)>()
  for slot in 0..max_machines {
    if @slots[slot] is some(machine) { found.push((slot, machine)) }
  }

  found
}

pub fn Layout.machine(self, slot: Slot) -> Machine { @slots[slot] else panic("the slot is empty") }

pub fn Layout.belts(self) -> List<Belt> {
  claim every belt: Belt { result.has(belt) == (@target(belt) is not none) }

  var belts: List<Belt> = [:feed]
  for slot in 0..max_machines {
    if @slots[slot] is not none { belts.extend([:from(slot, :passed), :from(slot, :picked)]) }
  }

  belts
}

// Where a belt leads, or none if its machine has gone.
pub fn Layout.target(self, belt: Belt) -> Target? {
  match belt {
    :feed => @feed
    :from(slot, outlet) => @slots[slot]?.target(outlet)
  }
}

pub fn Layout.tune_ups(self) -> Int { @machines().sum(((_, machine)) => machine.sorter.tuning) }

// ## Building

// Whether a machine could stand here. The one that's `moving` isn't in its own way.
pub fn Layout.has_room_at(self, at: Cell, moving: Slot? = none) -> Bool {
  at.is_site()
    and @machines()
      .all(((slot, machine)) => moving == slot or machine.at.distance(at) >= floor.spacing)
}

pub fn Layout.add(edit self, sorter: Sorter, at: Cell) -> Slot {
  slot = @slots.find_where(place => place is none) else fail Refusal.too_many
  if not @has_room_at(at) { fail Refusal.no_room }
  @slots[slot] = Machine { sorter, at }
  slot
}

// The machine stays where it is if there's no room for it.
pub fn Layout.move(edit self, slot: Slot, to: Cell) {
  if @has_room_at(to, moving: slot) and edit @slots[slot] is some(machine) { machine.at = to }
}

pub fn Layout.tune(edit self, slot: Slot, tuning: Tuning) {
  claim @feed == old @feed
  claim every other: Slot {
    if other == slot and old @slots[slot] is some(was) {
      @slots[slot] == Machine { ..was, sorter: Sorter { ..was.sorter, tuning } }
    } else {
      @slots[other] == old @slots[other]
    }
  }

  if edit @slots[slot] is some(machine) { machine.sorter.tuning = tuning }
}

// Does nothing if the machine at either end has gone.
pub fn Layout.connect(edit self, belt: Belt, target: Target) {
  claim every other: Belt {
    spec is_moved = other == belt and old @target(belt) is not none and target.is_in(old @slots)
    @target(other) == if is_moved { some(target) } else { old @target(other) }
  }

  if not target.is_in(@slots) { return }
  match belt {
    :feed => @feed = target
    :from(slot, outlet) => if edit @slots[slot] is some(machine) {
      if outlet == :picked { machine.picked = target } else { machine.passed = target }
    }
  }
}

// The belts that led to the machine become chutes.
pub fn Layout.remove(edit self, slot: Slot) {
  claim every belt: Belt {
    @target(belt) == match belt {
      :from(start, _) if start == slot => none
      _ if old @target(belt) == :machine(slot) => some(Target.heap)
      else => old @target(belt)
    }
  }

  @slots[slot] = none
  if @feed == :machine(slot) { @feed = :heap }
  for edit place in @slots {
    if edit place is some(machine) {
      if machine.picked == :machine(slot) { machine.picked = :heap }
      if machine.passed == :machine(slot) { machine.passed = :heap }
    }
  }
}
