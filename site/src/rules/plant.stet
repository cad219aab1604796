// The running plant: every piece that has been fed in, and where it is now.
import random { Rng }
import ./bales { Bale, Press }
import ./layout { Belt, Layout, Target }
import ./machines { Roll }
import ./materials { Material, Tally }

// The hopper feeds one piece at each tick.
pub const ticks_per_second = 80
pub const ticks_per_cell = 20

// A belt is full when it carries this many pieces a second. The hopper waits while any belt is, but
// no belt ever stops, so those that lead to a full one can take it well past this.
pub const belt_capacity = 120

// However the belts are laid out, the hopper also waits while this many pieces are on them.
pub const max_pieces = 8000

// A piece's progress runs from 0 to this on any belt, so a belt can be stretched while it runs.
pub const belt_end = 1_000_000

// `number` counts the pieces in the order that they were fed. One is astray if the last machine
// sent it the wrong way.
pub data Piece {
  number: Int,
  material: Material,
  belt: Belt = :feed,
  progress: Int = 0,
  is_astray: Bool = false,
}

// What left the belts during a tick.
pub data Output { bales: List<Bale> = [], rejects: List<Material> = [] }

// There's a press for each material, in their order.
pub type Plant {
  pub readonly fed: Tally = Tally {},
  pub readonly pieces: List<Piece> = [],
  pub readonly presses: List<Press>,
  pub readonly heap: Tally = Tally {},
}
  // For each material, the pieces fed in equal those on belts, in bales and in the reject heap.
  claim every material: Material {
    @fed.of(material)
      == count_of(@pieces, material) + count_baled(@presses, material) + @heap.of(material)
  }
  claim @pieces.size <= 8000
  claim @presses.size == materials.material_count

spec fn count_of(pieces: [Piece], material: Material) -> Int {
  pieces.count(piece => piece.material == material)
}

spec fn count_baled(presses: [Press], material: Material) -> Int {
  presses.sum(press => bales.held(press, material))
}

pub fn Plant.new() -> Plant {
  Plant { presses: Material.all.map(material => Press(material)) }
}

pub fn Plant.on_belts(self, material: Material) -> Int {
  claim result == count_of(@pieces, material)

  @pieces.count(piece => piece.material == material)
}

pub fn Plant.in_bales(self, material: Material) -> Int {
  claim result == count_baled(@presses, material)

  @presses.sum(press => press.baled(material))
}

pub fn Plant.press(self, material: Material) -> read Press { @presses[Int(material)] }

// Each belt's length in cells, by its index.
pub type Lengths = List<Int> where it.size == layout.belt_count

// A belt runs at four cells a second, so 120 pieces a second is 30 to a cell.
pub spec fn is_backed_up(pieces: [Piece], lengths: Lengths) -> Bool {
  pieces.size >= 8000 or any piece in pieces {
    count_on(pieces, piece.belt.index()) >= 30 * lengths[piece.belt.index()]
  }
}

spec fn count_on(pieces: [Piece], belt_index: Int) -> Int {
  pieces.count(piece => piece.belt.index() == belt_index)
}

pub fn Plant.has_room(self, lengths: Lengths) -> Bool {
  claim result == not is_backed_up(@pieces, lengths)

  var room = lengths.map(cells => cells * ticks_per_cell * belt_capacity / ticks_per_second)
  for at, piece in @pieces {
    invariant room.size == lengths.size
    invariant every k in 0..room.size { room[k] == 30 * lengths[k] - count_on(@pieces[..at], k) }
    invariant every seen in @pieces[..at] { room[seen.belt.index()] > 0 }

    room[piece.belt.index()] -= 1
    if room[piece.belt.index()] <= 0 { return false }
  }

  @pieces.size < max_pieces
}

// Puts a piece on the hopper's belt, and returns false if there's no room for it.
pub fn Plant.feed(edit self, material: Material, lengths: Lengths) -> Bool {
  claim result == not is_backed_up(old @pieces, lengths)
  claim @fed.of(material) == old @fed.of(material) + (if result { 1 } else { 0 })
  claim @pieces.size == old @pieces.size + (if result { 1 } else { 0 })

  if not @has_room(lengths) { return false }
  @pieces.push(Piece { number: @fed.total(), material })
  @fed.add(material)
  true
}

// Moves every piece on by one tick.
pub fn Plant.tick(edit self, layout: Layout, lengths: Lengths, edit rng: Rng) -> Output {
  claim @fed == old @fed and @pieces.size <= old @pieces.size

  var output = Output {}, riding = List<Piece>()
  for at, piece in @pieces {
    invariant riding.size <= at and @presses.size == materials.material_count
    invariant every material: Material {
      @fed.of(material)
        == count_of(riding, material)
          + count_of(@pieces[at..], material)
          + count_baled(@presses, material)
          + @heap.of(material)
    }

    match piece.ride(layout, lengths, edit rng) {
      :riding(moved) => riding.push(moved)
      :pressed(product) => if @presses[Int(product)].add(piece.material) is some(bale) {
        output.bales.push(bale)
      }
      :rejected => {
        @heap.add(piece.material)
        output.rejects.push(piece.material)
      }
    }
  }

  @pieces = riding
  output
}

type Fate = riding(Piece) | pressed(Material) | rejected

// A piece whose belt has been taken away is swept onto the heap.
fn Piece.ride(self, layout: Layout, lengths: Lengths, edit rng: Rng) -> Fate {
  claim if result is :riding(moved) { moved.material == @material }

  // A piece only goes where its belt leads, and only by an outlet that the trap search knows of.
  claim match result {
    :riding(moved) => moved.belt == @belt or is_way_on(layout, self, moved.belt)
    :pressed(product) => layout.target(@belt) == :press(product)
    :rejected => (layout.target(@belt) else :heap) == :heap
  }

  target = layout.target(@belt) else return :rejected
  progress = @progress + pace(lengths[@belt.index()])
  if progress < belt_end { return :riding(Piece { ..self, progress }) }

  match target {
    :heap => :rejected
    :press(product) => :pressed(product)
    :machine(slot) => {
      sorter = layout.machine(slot).sorter
      outlet = sorter.sort(@material, rng.below(machines.certain))
      is_astray = outlet != machines.right_outlet(sorter.kind, @material)
      :riding(Piece { ..self, belt: :from(slot, outlet), progress: 0, is_astray })
    }
  }
}

spec fn is_way_on(layout: Layout, piece: Piece, next: Belt) -> Bool {
  :from(slot, outlet) = next else return false
  machine = layout.slots[slot] else return false
  layout.target(piece.belt) == :machine(slot) and machine.sorter.can_send(piece.material, outlet)
}

// The progress that a piece makes in one tick, on a belt that's this many cells long.
pub fn pace(cells: Int) -> Int { belt_end.ceil_div(cells * ticks_per_cell) }
