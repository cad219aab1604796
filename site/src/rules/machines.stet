// The sorting machines, and the mistakes that each one makes.
import json { Json }
import ./materials { Material }

// Chances are counted in hundredths of a percent, so that halving one twice is exact.
pub const certain = 10_000

pub type Roll = Int where 0 <= it < certain

// How many tune-ups a machine has had.
pub const max_tuning = 2
pub type Tuning = Int where 0 <= it <= max_tuning

// A machine splits its stream in two: what it picks out, and what it lets pass.
pub type Outlet = picked | passed

pub table Kind | title: Str | habit: Str {
  screen       | "Screen"   | "Shakes out glass and grit. Crushed cans slip through too."
  magnet       | "Magnet"   | "Lifts out steel, with whatever is tangled up in it."
  blower       | "Blower"   | "Blows off paper, and takes a flat can for paper too."
  eddy         | "Eddy"     | "Flings out aluminium, and a good deal of steel with it."
  eye          | "Eye"      | "Spots what's clear, but can't tell plastic from glass."
}

pub Kind is Json

// The percentage of each material that a new machine picks out.
table percent_picked(kind: Kind) -> [Int; 6] {
  // The columns are paper, plastic, steel, aluminium, glass and grit.
  :screen => [6, 8, 5, 12, 85, 90]
  :magnet => [8, 6, 80, 4, 0, 7]
  :blower => [84, 18, 3, 14, 0, 10]
  :eddy   => [4, 5, 22, 82, 2, 0]
  :eye    => [8, 88, 2, 5, 82, 4]
}

// The outlet by which a perfect machine would send this material.
pub table right_outlet(kind: Kind, material: Material) -> Outlet {
  :screen | :glass or :grit    => :picked
  :magnet | :steel             => :picked
  :blower | :paper             => :picked
  :eddy   | :aluminium         => :picked
  :eye    | :plastic or :glass => :picked
  _       | _                  => :passed
}

pub data Sorter { kind: Kind, tuning: Tuning = 0 }
pub Sorter is Json

// The same machine after one more tune-up, unless it has had them all.
pub fn Sorter.tuned(self) -> Sorter? { Sorter { ..self, tuning: try Tuning.of(@tuning + 1) } }

// The chance that a piece is sent the wrong way.
pub fn Sorter.error_rate(self, material: Material) -> Int {
  claim 0 <= result < certain / 2

  picked = percent_picked(@kind)[Int(material)] * 100
  when_new = if right_outlet(@kind, material) == :picked { certain - picked } else { picked }
  when_new >> @tuning
}

// The chance that a piece leaves by this outlet.
pub fn Sorter.chance(self, material: Material, outlet: Outlet) -> Int {
  wrong = @error_rate(material)
  if outlet == right_outlet(@kind, material) { certain - wrong } else { wrong }
}

pub fn Sorter.can_send(self, material: Material, outlet: Outlet) -> Bool {
  @chance(material, outlet) > 0
}

pub fn Sorter.sort(self, material: Material, roll: Roll) -> Outlet {
  // A piece never takes a way that the machine's table rules out.
  claim @can_send(material, result)

  // The rolls that send it the wrong way are a run at one end, just as long as its error rate.
  spec from_end = if right_outlet(@kind, material) == :picked { certain - 1 - roll } else { roll }
  claim (result != right_outlet(@kind, material)) == (from_end < @error_rate(material))

  if roll < @chance(material, :picked) { :picked } else { :passed }
}

// A tune-up halves every error rate exactly, and so never makes a machine perfect.
pub proof fn tuning_halves_errors(sorter: Sorter, material: Material) {
  claim if sorter.tuned() is some(tuned) {
    tuned.error_rate(material) * 2 == sorter.error_rate(material)
  }

  claim any mistaken: Material { sorter.error_rate(mistaken) > 0 }
}
