// The running plant: every piece that has been fed in, and where it is now.
import random { Rng }
import ./bales { Bale, Press }
import ./layout { Belt, Layout, Slot, Target }
import ./machines { Outlet, Sorter }
import ./materials { Material, Tally }
import ./traps

// The hopper feeds one piece at each tick.
pub const ticks_per_second = 80
pub const ticks_per_cell = 20

// A belt is full when it carries this many pieces a second. The hopper waits while any belt is, but
// no belt ever stops, so those that lead to a full one can take it well past this.
pub const belt_capacity = 120

// However the belts are laid out, the hopper also waits while this many pieces are on them.
pub const max_pieces = 8000

// A piece's progress runs from 0 to this on any belt, so a belt can be stretched while it runs.
pub const belt_end = 1_000_000

// `number` counts the pieces in the order that they were fed. One is astray if the last machine
// sent it the wrong way.
pub data Piece {
  number: Int,
  material: Material,
  belt: Belt = :feed,
  progress: Int = 0,
  is_astray: Bool = false,
}

// What left the belts during a tick.
pub data Output { bales: List<Bale> = [], rejects: List<Material> = [] }

// There's a press for each material, in their order.
pub type Plant {
  pub readonly layout: Layout,
  pub readonly fed: Tally = Tally {},
  pub readonly pieces: List<Piece> = [],
  pub readonly presses: List<Press>,
  pub readonly heap: Tally = Tally {},
}
  // For each material, the pieces fed in equal those on belts, in bales and in the reject heap.
  claim every material: Material {
    @fed.of(material)
      == count_of(@pieces, material) + count_baled(@presses, material) + @heap.of(material)
  }
  // Every piece is on a belt that's there, and that its machine could have sent it along.
  claim every piece in @pieces { can_be_on_belt(piece, @layout) }
  claim @pieces.size <= 8000
  claim @presses.size == materials.material_count
  claim every material: Material { @presses[Int(material)].material == material }

spec fn can_be_on_belt(piece: Piece, layout: Layout) -> Bool {
  :from(slot, outlet) = piece.belt else return true
  layout.slots[slot] is some(machine) and machine.sorter.can_send(piece.material, outlet)
}

spec fn count_of(pieces: [Piece], material: Material) -> Int {
  pieces.count(piece => piece.material == material)
}

spec fn count_baled(presses: [Press], material: Material) -> Int {
  presses.sum(press => bales.held(press, material))
}

pub fn Plant.new(built: Layout) -> Plant {
  Plant { layout: built, presses: Material.all.map(material => Press(material)) }
}

pub fn Plant.on_belts(self, material: Material) -> Int {
  claim result == count_of(@pieces, material)

  @pieces.count(piece => piece.material == material)
}

// What the pieces on the belts tell that a layout can't. `leftovers` are the materials that the
// delivery lacks, but that are still there.
pub data Contents { leftovers: List<Material>, has_caught_piece: Bool }

pub fn Plant.contents(self, mix: Tally) -> Contents {
  claim result.has_caught_piece == @has_caught_piece()
  claim every material: Material {
    result.leftovers.has(material)
      == (mix.of(material) == 0 and any piece in @pieces { piece.material == material })
  }

  leftovers = Material.all.filter(material => {
    mix.of(material) == 0 and @pieces.any(piece => piece.material == material)
  })

  Contents { leftovers, has_caught_piece: @has_caught_piece() }
}

// A piece is caught once its belt leads to a machine from which it has no way out.
pub spec fn is_caught(piece: Piece, layout: Layout) -> Bool {
  traps.leads_into_trap(layout, piece.material, piece.belt)
}

pub fn Plant.has_caught_piece(self) -> Bool {
  claim result == any piece in @pieces { is_caught(piece, @layout) }

  traps.materials_with_a_trap(@layout)
    .any(material => @is_bringing(material, traps.trapped(@layout, material)))
}

// Whether some piece of this material is caught, or still could be.
pub fn Plant.could_catch(self, material: Material) -> Bool {
  @is_bringing(material, traps.upstream(@layout, material))
}

// Whether a piece of this material is on a belt to one of the machines that are marked, by slot.
fn Plant.is_bringing(self, material: Material, is_marked: [Bool]) -> Bool {
  @pieces.any(piece => {
    piece.material == material
      and @layout.target(piece.belt) is some(:machine(slot))
      and is_marked[slot]
  })
}

pub fn Plant.in_bales(self, material: Material) -> Int {
  claim result == count_baled(@presses, material)

  @presses.sum(press => press.baled(material))
}

pub fn Plant.press(self, material: Material) -> read Press { @presses[Int(material)] }

// Each belt's length in cells, by its index.
pub type Lengths = List<Int> where it.size == layout.belt_count

// A belt runs at four cells a second, so 120 pieces a second is 30 to a cell.
pub spec fn is_full(pieces: [Piece], belt: Belt, lengths: Lengths) -> Bool {
  count_on(pieces, belt.index()) >= 30 * lengths[belt.index()]
}

pub spec fn is_backed_up(pieces: [Piece], lengths: Lengths) -> Bool {
  pieces.size >= 8000 or any piece in pieces { is_full(pieces, piece.belt, lengths) }
}

spec fn count_on(pieces: [Piece], belt_index: Int) -> Int {
  pieces.count(piece => piece.belt.index() == belt_index)
}

pub fn Plant.full_belts(self, lengths: Lengths) -> List<Belt> {
  claim every belt: Belt {
    result.has(belt) == (@layout.target(belt) is not none and is_full(@pieces, belt, lengths))
  }

  @layout.belts().filter(belt => {
    @pieces.count(piece => piece.belt.index() == belt.index()) >= room_on(lengths[belt.index()])
  })
}

fn room_on(cells: Int) -> Int { cells * ticks_per_cell * belt_capacity / ticks_per_second }

pub fn Plant.has_room(self, lengths: Lengths) -> Bool {
  claim result == not is_backed_up(@pieces, lengths)

  var room = lengths.map(cells => room_on(cells))
  for at, piece in @pieces {
    invariant every k in 0..room.size { room[k] == 30 * lengths[k] - count_on(@pieces[..at], k) }

    room[piece.belt.index()] -= 1
    if room[piece.belt.index()] <= 0 { return false }
  }

  @pieces.size < max_pieces
}

// Puts a piece on the hopper's belt, and returns false if there's no room for it.
pub fn Plant.feed(edit self, material: Material, lengths: Lengths) -> Bool {
  claim result == not is_backed_up(old @pieces, lengths)
  claim @fed.of(material) == old @fed.of(material) + (if result { 1 } else { 0 })
  claim @pieces.size == old @pieces.size + (if result { 1 } else { 0 })

  if not @has_room(lengths) { return false }
  @pieces.push(Piece { number: @fed.total(), material })
  @fed.add(material)
  true
}

// Changes the layout, and sweeps onto the heap what was on the belts of any machine that has gone.
pub fn Plant.rebuild(edit self, changed: Layout) -> Output {
  claim @layout == changed and @fed == old @fed and @presses == old @presses
  claim @pieces == old @pieces.filter(piece => is_kept(piece.belt, old @layout, changed))
  claim result.bales.is_empty()
  claim every material: Material {
    result.rejects.count_of(material) == @heap.of(material) - old @heap.of(material)
  }

  var output = Output {}, riding = List<Piece>()
  for at, piece in @pieces {
    invariant every material: Material {
      count_of(riding, material) + count_of(@pieces[at..], material) + @heap.of(material)
        == count_of(@pieces, material) + old @heap.of(material)
    }

    if is_kept(piece.belt, @layout, changed) {
      riding.push(piece)
    } else {
      @heap.add(piece.material)
      output.rejects.push(piece.material)
    }
  }

  (@layout, @pieces) = (changed, riding)
  output
}

// A machine that has been moved, tuned or rewired is still the same one, and keeps its belts.
fn is_kept(belt: Belt, before: Layout, after: Layout) -> Bool {
  :from(slot, _) = belt else return true
  before.slots[slot]?.sorter.kind == after.slots[slot]?.sorter.kind
}

// Moves every piece on by one tick.
pub fn Plant.tick(edit self, lengths: Lengths, edit rng: Rng) -> Output {
  claim @layout == old @layout and @fed == old @fed and @pieces.size <= old @pieces.size

  // Each press, and the heap, gains just the pieces that reach the end of a belt that leads to it.
  claim every product: Material {
    every material: Material {
      bales.held(@presses[Int(product)], material)
        == bales.held(old @presses[Int(product)], material)
          + count_arriving(old @pieces, material, :press(product), @layout, lengths)
    }
  }

  claim every material: Material {
    @heap.of(material)
      == old @heap.of(material) + count_arriving(old @pieces, material, :heap, @layout, lengths)
  }

  // The output has as many bales and rejects as were made.
  claim every product: Material {
    result.bales.count(bale => bale.material == product)
      == @presses[Int(product)].bales_made - old @presses[Int(product)].bales_made
  }

  claim every material: Material {
    result.rejects.count_of(material) == @heap.of(material) - old @heap.of(material)
  }

  // Each of those bales is sold or tipped once, and nothing else is.
  claim every product: Material {
    bales.is_paid_for(result.bales, old @presses[Int(product)], @presses[Int(product)])
  }

  var output = Output {}, riding = List<Piece>()
  for at, piece in @pieces {
    invariant every product: Material {
      bales.is_paid_for(output.bales, old @presses[Int(product)], @presses[Int(product)])
    }

    invariant riding.size <= at and @presses.size == materials.material_count
    invariant every material: Material {
      @fed.of(material)
        == count_of(riding, material)
          + count_of(@pieces[at..], material)
          + count_baled(@presses, material)
          + @heap.of(material)
    }

    invariant every product: Material {
      every material: Material {
        bales.held(@presses[Int(product)], material)
          == bales.held(old @presses[Int(product)], material)
            + count_arriving(@pieces[..at], material, :press(product), @layout, lengths)
      }
    }

    match piece.ride(@layout, lengths, edit rng) {
      :riding(moved) => riding.push(moved)
      :pressed(product) => if @presses[Int(product)].add(piece.material) is some(bale) {
        output.bales.push(bale)
      }
      :rejected => {
        @heap.add(piece.material)
        output.rejects.push(piece.material)
      }
    }
  }

  @pieces = riding
  output
}

type Fate = riding(Piece) | pressed(Material) | rejected

fn Piece.ride(self, layout: Layout, lengths: Lengths, edit rng: Rng) -> Fate {
  proved require can_be_on_belt(self, layout)
  claim if result is :riding(moved) {
    moved.material == @material and can_be_on_belt(moved, layout)
  }

  // A piece moves on until it reaches the end of its belt, and then goes where that leads.
  claim match arrival(self, layout, lengths) {
    none => result == :riding(Piece { ..self, progress: @progress + pace(lengths[@belt.index()]) })
    some(:machine(slot)) => result is :riding(moved) and is_way_on(layout, slot, moved)
    some(:press(product)) => result == :pressed(product)
    some(:heap) => result == :rejected
  }

  // What sorts it is that machine as it stands, with its tune-ups, and the roll is a fresh one.
  claim before Sorter.sort(sorter, material, roll) {
    layout.target(@belt) is some(:machine(slot))
      and layout.slots[slot]?.sorter == sorter
      and material == @material
      and last Rng.below(_, 10_000) returned roll
  }

  claim if result is :riding(moved) and arrival(self, layout, lengths) is some(:machine(_)) {
    moved.belt is :from(_, outlet) and Sorter.sort returned outlet
  }

  target = layout.target(@belt) else panic("the belt has no machine")
  progress = @progress + pace(lengths[@belt.index()])
  if progress < belt_end { return :riding(Piece { ..self, progress }) }

  match target {
    :heap => :rejected
    :press(product) => :pressed(product)
    :machine(slot) => {
      sorter = layout.machine(slot).sorter
      outlet = sorter.sort(@material, rng.below(machines.certain))
      is_astray = outlet != machines.right_outlet(sorter.kind, @material)
      :riding(Piece { ..self, belt: :from(slot, outlet), progress: 0, is_astray })
    }
  }
}

// What a piece reaches during this tick, or none if it's still on its way.
spec fn arrival(piece: Piece, layout: Layout, lengths: Lengths) -> Target? {
  is_at_end = piece.progress + pace(lengths[piece.belt.index()]) >= belt_end
  if is_at_end { layout.target(piece.belt) } else { none }
}

spec fn count_arriving(
  pieces: [Piece],
  material: Material,
  target: Target,
  layout: Layout,
  lengths: Lengths,
) -> Int {
  pieces.count(piece => piece.material == material and arrival(piece, layout, lengths) == target)
}

// Whether a piece is at the start of one of this machine's belts, and one that the trap search
// knows its material can take.
spec fn is_way_on(layout: Layout, slot: Slot, piece: Piece) -> Bool {
  machine = layout.slots[slot] else return false
  piece.progress == 0 and any outlet: Outlet {
    piece.belt == :from(slot, outlet) and machine.sorter.can_send(piece.material, outlet)
  }
}

// The progress that a piece makes in one tick, on a belt that's this many cells long.
pub fn pace(cells: Int) -> Int { belt_end.ceil_div(cells * ticks_per_cell) }
