// The six kinds of rubbish, and counts of them.
import json { Json }

pub table Material | title: Str  | color: u32 {
  paper            | "Paper"     | 0xf7f0dc
  plastic          | "Plastic"   | 0x35b6ff
  steel            | "Steel"     | 0xff5148
  aluminium        | "Aluminium" | 0xffc928
  glass            | "Glass"     | 0x35d98a
  grit             | "Grit"      | 0xa97ff0
}

pub Material is Json

pub const material_count = 6

pub fn count(pieces: [Material], material: Material) -> Int {
  claim result == pieces.count_of(material)

  pieces.count(piece => piece == material)
}

// A number of pieces for each material.
pub data Tally { counts: [Int; material_count] = [0; material_count] }

pub fn Tally.of(self, material: Material) -> Int { @counts[Int(material)] }

pub fn Tally.total(self) -> Int { @counts.sum() }

pub fn Tally.add(edit self, material: Material) {
  claim every other: Material {
    @of(other) == old @of(other) + (if other == material { 1 } else { 0 })
  }

  @counts[Int(material)] += 1
}

pub fn Tally.add_all(edit self, pieces: [Material]) {
  claim every material: Material {
    @of(material) == old @of(material) + pieces.count_of(material)
  }

  for piece in pieces { @add(piece) }
}

// Takes a piece from a mix in these proportions, given a fair roll from 0 to below its total.
pub fn Tally.pick(self, roll: Int) -> Material {
  claim if roll >= 0 { @of(result) > 0 }

  var left = roll
  for material in Material.all {
    if left < @of(material) { return material }
    left -= @of(material)
  }

  panic("the roll is beyond the mix's total")
}

test "each material is picked by as many rolls as its share of the mix" {
  mix = Tally { counts: [3, 0, 1, 0, 0, 2] }
  var picked = Tally {}
  for roll in 0..mix.total() { picked.add(mix.pick(roll)) }
  expect picked == mix
}
