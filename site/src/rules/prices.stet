// What things fetch and cost, in pence.
import ./layout { Layout }
import ./materials { Material }

// Nobody buys grit.
pub table full_price(material: Material) -> Int {
  :aluminium => 120_00
  :plastic   => 60_00
  :steel     => 40_00
  :paper     => 24_00
  :glass     => 20_00
  :grit      => 0
}

// The least purity, in percent, at which a bale fetches each share of its full price.
pub const purity_for_full = 98
pub const purity_for_three_quarters = 95
pub const purity_for_half = 90

// What a bale fetches, by its purity in tenths of a percent. It's none if nobody will buy it.
pub fn of_bale(material: Material, purity: Int) -> Int? {
  full = full_price(material)
  if purity >= purity_for_full * 10 { return full }
  if purity >= purity_for_three_quarters * 10 { return full * 3 / 4 }
  if purity >= purity_for_half * 10 { full / 2 } else { none }
}

pub const tipping_a_bale = 4_00
pub const tipping_a_piece = 2

pub const running_a_machine = 20
pub const running_a_tune_up = 10

pub fn of_a_second(built: Layout) -> Int {
  running_a_machine * built.machines().size + running_a_tune_up * built.tune_ups()
}
