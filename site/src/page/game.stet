// The game's state: the job, what's been built for it, and the plant that's running.
import storage
import extra/undo { History }
import widgets/toasts
import ../rules/career { Career }
import ../rules/deliveries { Delivery }
import ../rules/design { Design }
import ../rules/floor { Cell }
import ../rules/jobs { Job }
import ../rules/layout { Layout, Slot }
import ../rules/plant
import ../rules/shift { Shift }
import ../scene/recent { Recent }
import ../scene/things { Thing }
import ./records

live saved = storage.slot("career", Career(), on.outside_change: follow_other_tab())
pub live jobs_done = @saved.value.done
pub live is_every_job_done = @saved.value.has_done_every_job()

pub var job = @saved.value.job
pub var built = @saved.value.layout_for(@job)

// The delivery is no part of the layout, so it isn't saved, shared with other tabs or undone.
pub var delivery = Delivery.town_bins

pub fn choose_delivery(next: Delivery) { @delivery = next }

live contents = @snapshot.plant.contents(@job.mix(chosen: @delivery))
pub live plan = Design(@job, @built, @delivery, @contents)

// The profit has to answer to the pieces as they are now, and not as they were at the last
// snapshot.
tested claim (@plan.profit() is none) == (@plan.is_trap_filling() or @work.plant.has_caught_piece())

pub var history = History<Layout>.new(max_steps: 200)

// The plant takes each change as it's made, even while it's paused.
fn install(changed: Layout) {
  @built = changed
  @lately.note(@work.rebuild(changed))
  @snapshot = @work
}

// Only the player's own changes are saved, so a tab never writes back a layout that's out of date.
fn install_and_save(changed: Layout) {
  install(changed)
  now = @job
  @saved.change(career => career.keep(now, changed))
}

// The history is cleared, or Undo would erase the other tab's work.
fn follow_other_tab() {
  theirs = @saved.value.layout_for(@job)
  if theirs == @built { return }
  install(theirs)
  @before_sliding = none
  @history.clear()
}

// Makes a change to the layout, as one step that can be undone.
pub fn rebuild(changed: Layout) {
  finish_sliding()
  if changed == @built { return }
  @history.record(@built)
  install_and_save(changed)
}

// A machine's whole drag is one step, however many cells it passes through.
var before_sliding: Layout? = none

pub fn slide(slot: Slot, to: Cell) {
  if @built.slots[slot]?.at == to or not @built.has_room_at(to, moving: slot) { return }
  if @before_sliding is none { @before_sliding = @built }
  var changed = copy @built
  changed.move(slot, to)
  install_and_save(changed)
}

pub fn finish_sliding() {
  if @before_sliding.take() is some(before) and before != @built { @history.record(before) }
}

pub fn undo() {
  finish_sliding()
  var changed = copy @built
  if @history.undo(edit changed) { install_and_save(changed) }
}

pub fn redo() {
  finish_sliding()
  var changed = copy @built
  if @history.redo(edit changed) { install_and_save(changed) }
}

// What was chosen may since have been removed.
var chosen: Thing? = none
pub live selected = if @chosen is some(thing) and thing.is_in(@plan) { thing } else { none }

// Selecting something brings its details to the front of the panel.
pub fn select(thing: Thing?) {
  @chosen = thing
  if thing is not none { @section = :inspect }
}

pub table Section | title: Str {
  inspect         | "Inspect"
  belts           | "Belts"
  ledger          | "Ledger"
  books           | "Books"
}

pub var section = Section.inspect

pub fn show_section(shown: Section) { @section = shown }

pub var work = Shift(1, @built)
pub var lately = Recent()

// Views read this copy of the shift, which changes a few times a second, and with each new bale.
pub var snapshot = Shift(1, @built)
const ticks_per_snapshot = 20.0

fn tick() {
  @lately.ticks = @lately.ticks.floor() + 1.0
  output = @work.tick(@plan)
  @lately.note(output)
  if @lately.ticks % ticks_per_snapshot == 0.0 or not output.bales.is_empty() { @snapshot = @work }
}

fn run_for(seconds: F64) {
  until = @lately.ticks + seconds * F64(plant.ticks_per_second)
  while @lately.ticks.floor() + 1.0 <= until { tick() }
  @lately.ticks = until

  // A newly caught piece can't wait for the next snapshot, or a best could be set meanwhile.
  if @work.plant.has_caught_piece() != @contents.has_caught_piece { @snapshot = @work }
}

// A plant has usually been at work for a while when it's first seen. One with a trap hasn't, so
// that its warning comes before its loop fills.
table head_start_seconds(starting: Job, has_trap: Bool) -> F64 {
  _           | true  => 0.0
  :open_floor | false => 80.0
  _           | false => 30.0
}

pub fn start(next: Job) {
  @saved.change(career => career.turn_to(next))
  (@job, @built, @delivery) = (next, @saved.value.layout_for(next), :town_bins)
  (@chosen, @before_sliding) = (none, none)
  @history.clear()
  (@work, @lately) = (Shift(Random.below(1_000_000), @built), Recent())

  // The last plant's pieces mustn't be taken for this one's leftovers.
  @snapshot = @work
  run_for(head_start_seconds(next, not @plan.flagged.is_empty()))
  @snapshot = @work
}

pub table Speed | title: Str | factor: F64 {
  paused        | "Pause"    | 0.0
  normal        | "1×"       | 1.0
  fast          | "4×"       | 4.0
}

pub var speed = Speed.normal

pub fn set_speed(new_speed: Speed) { (@speed, @snapshot) = (new_speed, @work) }

task run {
  start(@job)
  var last_frame = await Window.next_frame()
  loop {
    now = await Window.next_frame()

    // A hidden tab gets no frames, so the gap is limited.
    run_for(min((now - last_frame) / 1000.0, 0.25) * @speed.factor)
    if @speed != :paused and @work.has_filled_orders(@job) { records.offer(@plan) }
    last_frame = now
  }
}

task celebrate {
  run while @snapshot.has_finished(@job) and not @jobs_done.has(@job)

  finished = @job
  toasts.show("Every order is filled. “{finished.title}” is done.", kind: :success)
  @saved.change(career => career.finish(finished))
}
