// What the player has to be warned of.
import ./design { Design }
import ./layout { Belt, Slot }
import ./plant { Plant }
import ./shift { Shift }
import ./traps

// A trap's outlook is `leftovers` if only what's left of an earlier delivery could add to it.
pub type Outlook = idle | leftovers | filling | full

// A trap and an overload are foreseen from the layout. A jam is a belt that's full all the same,
// and crowding is too many pieces on the belts as a whole.
pub type Warning = trap(Outlook) | overload(Belt) | jam(Belt) | crowding

fn explains_wait(warning: Warning) -> Bool { warning is not :trap(:idle | :leftovers | :filling) }

// A busy belt is full now and then by chance, which isn't worth a warning.
const long_wait = 2 * plant.ticks_per_second

pub fn all(plan: Design, work: Shift) -> List<Warning> {
  require plan.layout == work.plant.layout
  spec pieces = work.plant.pieces
  claim result.any(warning => warning is :trap(_)) == not plan.flagged.is_empty()
  claim if overloaded_belt(plan) is some(belt) { result.has(:overload(belt)) }

  // No piece on the belts has a trap that goes unflagged, whichever delivery it came with.
  claim if plan.contents.leftovers == work.plant.contents(plan.mix()).leftovers {
    every piece in pieces {
      if any slot: Slot { traps.is_trapped(plan.layout, piece.material, slot) } {
        plan.flagged.has(piece.material) and result.any(warning => warning is :trap(_))
      }
    }
  }

  // The hopper never stands still for two seconds with nothing to say why.
  claim if work.ticks_waited >= 2 * 80 and plant.is_backed_up(pieces, plan.lengths) {
    any warning in result { warning is :trap(:full) | :overload(_) | :jam(_) | :crowding }
  }

  // A trap is called full just when a full belt of its loop carries a piece that it traps.
  claim result.has(:trap(:full))
    == (not plan.flagged.is_empty() and any piece in pieces {
      plan.circling_on(piece.belt).has(piece.material)
        and plant.is_full(pieces, piece.belt, plan.lengths)
    })

  // No trap is called full unless a piece that has no way out is on a full belt.
  claim if result.has(:trap(:full)) {
    any piece in pieces {
      plant.is_caught(piece, plan.layout) and plant.is_full(pieces, piece.belt, plan.lengths)
    }
  }

  // No belt is blamed unless it's full.
  claim every warning in result {
    if warning is :jam(belt) { plant.is_full(pieces, belt, plan.lengths) }
  }

  full = work.plant.full_belts(plan.lengths)
  var found = List<Warning>()
  if not plan.flagged.is_empty() { found.push(:trap(outlook(plan, work.plant, full))) }
  if overloaded_belt(plan) is some(belt) { found.push(:overload(belt)) }
  if work.ticks_waited < long_wait or found.any(explains_wait) { return found }

  if full.first() is some(belt) {
    found.push(:jam(belt))
  } else if work.plant.pieces.size >= plant.max_pieces {
    found.push(:crowding)
  }

  found
}

fn outlook(plan: Design, running: Plant, full: [Belt]) -> Outlook {
  is_full = running.pieces.any(
    piece => full.has(piece.belt) and plan.circling_on(piece.belt).has(piece.material)
  )
  if is_full { return :full }
  if plan.is_trap_filling() { return :filling }
  if plan.contents.leftovers.any(material => running.could_catch(material)) {
    :leftovers
  } else {
    :idle
  }
}

// The busiest of the overloaded belts.
fn overloaded_belt(plan: Design) -> Belt? {
  // No overload goes unmentioned, whatever else is wrong. A belt that fills has its trap's warning.
  claim match result {
    some(belt) => plan.forecast.on(belt).load() > 120.0
    none => every belt in plan.layout.belts() {
      plan.forecast.on(belt).is_filling() or not (plan.forecast.on(belt).load() > 120.0)
    }
  }

  overloaded = plan.layout.belts().filter(belt => plan.forecast.on(belt).is_overloaded())
  overloaded.max_by(belt => plan.forecast.on(belt).load())
}
