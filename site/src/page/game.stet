// The game in hand: the job, its layout and delivery, and the design that follows from them.
import widgets/toasts
import ../rules/deliveries { Delivery }
import ../rules/design { Design }
import ../rules/jobs { Job }
import ../rules/layout { Layout }
import ./edits
import ./records
import ./runner
import ./saves
import ./selection

pub var job = saves.opening_job
pub var built = saves.layout_for(@job)

// The delivery is no part of the layout, so it isn't saved, shared with other tabs or undone.
pub var delivery = Delivery.town_bins

pub fn choose_delivery(next: Delivery) { @delivery = next }

// The contents seldom change, so the design isn't worked out again for each snapshot.
live contents = runner.snapshot.plant.contents(@job.mix(chosen: @delivery))
pub live plan = Design(@job, @built, @delivery, @contents)

// The profit has to answer to the pieces as they are now, and not as they were at the last
// snapshot.
tested claim (@plan.profit() is none)
  == (@plan.is_trap_filling() or runner.work.plant.has_caught_piece())

// This neither saves the change nor keeps it to undo, so make changes through edits.stet.
pub fn install(changed: Layout) {
  @built = changed
  runner.rebuild(changed)
}

// A plant has usually been at work for a while when it's first seen. One with a trap hasn't, so
// that its warning comes before its loop fills.
table head_start_seconds(starting: Job, has_trap: Bool) -> F64 {
  _           | true  => 0.0
  :open_floor | false => 80.0
  _           | false => 30.0
}

pub fn start(next: Job) {
  saves.turn_to(next)
  (@job, @built, @delivery) = (next, saves.layout_for(next), :town_bins)
  selection.select(none)
  edits.forget_steps()

  // This comes before the design is read, or the last plant's pieces would count as leftovers.
  runner.restart(@built)
  runner.run_for(head_start_seconds(next, not @plan.flagged.is_empty()))
}

task run {
  start(@job)
  var last_frame = await Window.next_frame()
  loop {
    now = await Window.next_frame()

    // A hidden tab gets no frames, so the gap is limited.
    runner.run_for(min((now - last_frame) / 1000.0, 0.25) * runner.speed.factor)
    if runner.speed != :paused and runner.work.has_filled_orders(@job) { records.offer(@plan) }
    last_frame = now
  }
}

task celebrate {
  run while runner.snapshot.has_finished(@job) and not saves.jobs_done.has(@job)

  toasts.show("Every order is filled. “{@job.title}” is done.", kind: :success)
  saves.finish(@job)
}
