// Presses, and the bales that they make.
import ./materials { Material, Tally }
import ./prices

pub const bale_size = 200

// How many finished bales wait beside a press. The oldest is shipped to make room.
pub const dock_size = 4

// `purity` is what the bale's label states, in tenths of a percent.
pub type Bale {
  pub readonly material: Material,
  pub readonly pieces: List<Material>,
  pub readonly purity: Int,
}
  claim @pieces.size == bale_size
  // The stated purity is the exact count, with nothing rounded.
  claim @purity * @pieces.size == @pieces.count_of(@material) * 1000

fn Bale.new(material: Material, take pieces: List<Material>) -> Bale {
  require pieces.size == bale_size

  Bale { material, purity: materials.count(pieces, material) * 1000 / bale_size, pieces }
}

// Such as "98.5%".
pub fn Bale.label(self) -> Text { "{@purity / 10}.{@purity % 10}%" }

// What it fetches, in pence, or none if it has to be tipped.
pub fn Bale.price(self) -> Int? {
  // The buyer goes by the exact count of its 200 pieces.
  spec right = @pieces.count_of(@material)
  spec quarters = if right >= 196 { 4 } else if right >= 190 { 3 } else { 2 }
  claim match result {
    some(pence) => right >= 180 and pence * 4 == prices.full_price(@material) * quarters
    none => right < 180
  }

  prices.of_bale(@material, @purity)
}

// `loose` is the bale that's being made, and `dock` has the finished ones, with the newest last.
// `sales` is what all its bales have fetched, in pence.
pub type Press {
  pub readonly material: Material,
  pub readonly loose: List<Material> = [],
  pub readonly dock: List<Bale> = [],
  pub readonly bales_made: Int = 0,
  pub readonly bales_tipped: Int = 0,
  pub readonly sales: Int = 0,
  shipped: Tally = Tally {},
}
  claim @loose.size < bale_size and @dock.size <= dock_size
  claim every bale in @dock { bale.material == @material }

pub fn Press.new(material: Material) -> Press { Press { material } }

// How many pieces of a material are in this press's bales: unfinished, on the dock or shipped.
pub spec fn held(press: Press, material: Material) -> Int {
  materials.count(press.loose, material)
    + held_in(press.dock, material)
    + press.shipped.of(material)
}

spec fn held_in(bales: [Bale], material: Material) -> Int {
  bales.sum(bale => materials.count(bale.pieces, material))
}

// Whether a press's money has changed by just what its own bales among these fetched or cost.
pub spec fn is_paid_for(pressed: [Bale], before: Press, after: Press) -> Bool {
  fetched =
    pressed.sum(bale => if bale.material == before.material { bale.price() else 0 } else { 0 })
  tipped = pressed.count(bale => bale.material == before.material and bale.price() is none)
  after.sales == before.sales + fetched and after.bales_tipped == before.bales_tipped + tipped
}

pub fn Press.baled(self, material: Material) -> Int {
  claim result == held(self, material)

  on_dock = @dock.sum(bale => materials.count(bale.pieces, material))
  materials.count(@loose, material) + on_dock + @shipped.of(material)
}

// Returns the bale that this piece finishes, if it's the last.
pub fn Press.add(edit self, piece: Material) -> Bale? {
  claim every material: Material {
    held(self, material) == held(old self, material) + (if material == piece { 1 } else { 0 })
  }

  claim (result is none) == (old @loose.size + 1 < bale_size)
  claim if result is some(bale) {
    bale.pieces == old @loose + [piece] and bale.material == @material and @dock.last() == bale
  }

  claim @bales_made == old @bales_made + Int(result is not none) and @material == old @material

  // A bale is sold or tipped as it's pressed, and no money changes hands at any other time.
  claim @sales == old @sales + (result?.price() else 0)
  claim @bales_tipped == old @bales_tipped + Int(result is some(bale) and bale.price() is none)

  @loose.push(piece)
  if @loose.size < bale_size { return none }

  bale = Bale(@material, replace(edit @loose, []))
  if @dock.size == dock_size { @ship_oldest() }
  @dock.push(bale)
  @bales_made += 1
  if bale.price() is some(pence) { @sales += pence } else { @bales_tipped += 1 }
  bale
}

fn Press.ship_oldest(edit self) {
  require not @dock.is_empty()
  claim every material: Material { held(self, material) == held(old self, material) }
  claim @dock == old @dock[1..] and @loose == old @loose and @material == old @material
  claim @bales_made == old @bales_made and @bales_tipped == old @bales_tipped
  claim @sales == old @sales

  @shipped.add_all(@dock[0].pieces)
  _ = @dock.remove(0)
}
