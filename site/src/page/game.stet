// The game's state: the job, what's been built for it, and the plant that's running.
import widgets/toasts
import ../rules/deliveries { Delivery }
import ../rules/design { Design }
import ../rules/jobs { Job }
import ../rules/layout { Layout }
import ../rules/plant
import ../rules/shift { Shift }
import ../scene/recent { Recent }
import ./edits
import ./records
import ./saves
import ./selection

pub var job = saves.opening_job
pub var built = saves.layout_for(@job)

// The delivery is no part of the layout, so it isn't saved, shared with other tabs or undone.
pub var delivery = Delivery.town_bins

pub fn choose_delivery(next: Delivery) { @delivery = next }

live contents = @snapshot.plant.contents(@job.mix(chosen: @delivery))
pub live plan = Design(@job, @built, @delivery, @contents)

// The profit has to answer to the pieces as they are now, and not as they were at the last
// snapshot.
tested claim (@plan.profit() is none) == (@plan.is_trap_filling() or @work.plant.has_caught_piece())

// The plant takes each change as it's made, even while it's paused. Only edits.stet calls this.
pub fn install(changed: Layout) {
  @built = changed
  @lately.note(@work.rebuild(changed))
  @snapshot = @work
}

pub var work = Shift(1, @built)
pub var lately = Recent()

// Views read this copy of the shift, which changes a few times a second, and with each new bale.
pub var snapshot = Shift(1, @built)
const ticks_per_snapshot = 20.0

fn tick() {
  @lately.ticks = @lately.ticks.floor() + 1.0
  output = @work.tick(@plan)
  @lately.note(output)
  if @lately.ticks % ticks_per_snapshot == 0.0 or not output.bales.is_empty() { @snapshot = @work }
}

fn run_for(seconds: F64) {
  until = @lately.ticks + seconds * F64(plant.ticks_per_second)
  while @lately.ticks.floor() + 1.0 <= until { tick() }
  @lately.ticks = until

  // A newly caught piece can't wait for the next snapshot, or a best could be set meanwhile.
  if @work.plant.has_caught_piece() != @contents.has_caught_piece { @snapshot = @work }
}

// A plant has usually been at work for a while when it's first seen. One with a trap hasn't, so
// that its warning comes before its loop fills.
table head_start_seconds(starting: Job, has_trap: Bool) -> F64 {
  _           | true  => 0.0
  :open_floor | false => 80.0
  _           | false => 30.0
}

pub fn start(next: Job) {
  saves.turn_to(next)
  (@job, @built, @delivery) = (next, saves.layout_for(next), :town_bins)
  selection.select(none)
  edits.forget_steps()
  (@work, @lately) = (Shift(Random.below(1_000_000), @built), Recent())

  // The last plant's pieces mustn't be taken for this one's leftovers.
  @snapshot = @work
  run_for(head_start_seconds(next, not @plan.flagged.is_empty()))
  @snapshot = @work
}

pub table Speed | title: Str | factor: F64 {
  paused        | "Pause"    | 0.0
  normal        | "1×"       | 1.0
  fast          | "4×"       | 4.0
}

pub var speed = Speed.normal

pub fn set_speed(new_speed: Speed) { (@speed, @snapshot) = (new_speed, @work) }

task run {
  start(@job)
  var last_frame = await Window.next_frame()
  loop {
    now = await Window.next_frame()

    // A hidden tab gets no frames, so the gap is limited.
    run_for(min((now - last_frame) / 1000.0, 0.25) * @speed.factor)
    if @speed != :paused and @work.has_filled_orders(@job) { records.offer(@plan) }
    last_frame = now
  }
}

task celebrate {
  run while @snapshot.has_finished(@job) and not saves.jobs_done.has(@job)

  toasts.show("Every order is filled. “{@job.title}” is done.", kind: :success)
  saves.finish(@job)
}
