// Every change of layout comes through here, to be saved and kept as a step that can be undone.
import extra/undo { History }
import ../rules/floor { Cell }
import ../rules/layout { Layout, Slot }
import ./game
import ./saves

pub var history = History<Layout>.new(max_steps: 200)

// A machine's whole drag is one step, however many cells it passes through.
var before_sliding: Layout? = none

// Makes a change to the layout, as one step that can be undone.
pub fn rebuild(changed: Layout) {
  finish_sliding()
  if changed == game.built { return }
  @history.record(game.built)
  install_and_save(changed)
}

pub fn slide(slot: Slot, to: Cell) {
  if game.built.slots[slot]?.at == to or not game.built.has_room_at(to, moving: slot) { return }
  if @before_sliding is none { @before_sliding = game.built }
  var changed = copy game.built
  changed.move(slot, to)
  install_and_save(changed)
}

pub fn finish_sliding() {
  if @before_sliding.take() is some(before) and before != game.built { @history.record(before) }
}

pub fn undo() {
  finish_sliding()
  var changed = copy game.built
  if @history.undo(edit changed) { install_and_save(changed) }
}

pub fn redo() {
  finish_sliding()
  var changed = copy game.built
  if @history.redo(edit changed) { install_and_save(changed) }
}

pub fn forget_steps() {
  @before_sliding = none
  @history.clear()
}

// Only the player's own changes are saved, so a tab never writes back a layout that's out of date.
fn install_and_save(changed: Layout) {
  game.install(changed)
  saves.keep(game.job, changed)
}

// The steps are forgotten, or Undo would erase the other tab's work.
pub fn follow_other_tab() {
  theirs = saves.layout_for(game.job)
  if theirs == game.built { return }
  game.install(theirs)
  forget_steps()
}
