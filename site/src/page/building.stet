// The changes that the player can make to the plant, within what the job allows.
import widgets/toasts
import ../rules/floor { Cell }
import ../rules/layout { Belt, Layout, Slot, Target }
import ../rules/machines { Kind, Sorter, Tuning }
import ../rules/sites
import ./edits
import ./game
import ./selection

pub live machines_left = game.job.machines - game.built.machines().size
pub live tune_ups_left = game.job.tune_ups - game.built.tune_ups()

fn change(make_change: fn(edit Layout)) {
  var changed = copy game.built
  make_change(edit changed)
  edits.rebuild(changed)
}

pub fn add(kind: Kind) {
  if @machines_left <= 0 { return }
  site = sites.for_new_machine(game.plan) else return toasts.show(
    "There's no room for another. Move some machines closer together.",
    kind: :warning,
  )

  var changed = copy game.built
  slot = changed.add(Sorter { kind }, site) catch e { panic("a free site was refused: {e.name}") }
  edits.rebuild(changed)
  selection.select(:machine(slot))
}

pub fn remove(slot: Slot) { change((edit built) => built.remove(slot)) }

pub fn nudge(slot: Slot, step: Cell) {
  change((edit built) => built.move(slot, built.machine(slot).at.plus(step)))
}

pub fn connect(belt: Belt, target: Target) { change((edit built) => built.connect(belt, target)) }

pub fn can_tune(slot: Slot) -> Bool {
  @tune_ups_left > 0 and game.built.slots[slot]?.sorter.tuned() is not none
}

pub fn tune_up(slot: Slot) {
  if can_tune(slot) { retune(slot, 1) }
}

pub fn tune_down(slot: Slot) { retune(slot, -1) }

fn retune(slot: Slot, by: Int) {
  tuning = Tuning.of(game.built.machine(slot).sorter.tuning + by) else return
  change((edit built) => built.tune(slot, tuning))
}
