// The plant that's running: its shift, its clock and its speed, and the copy that the views read.
import ../rules/clock { PlantClock }
import ../rules/layout { Layout }
import ../rules/plant { Output }
import ../rules/shift { Shift }
import ../scene/recent { Recent }
import ./game
import ./saves

// This shift only stands in for the first drawing of the page, until the game restarts it.
pub var work = Shift(1, saves.layout_for(saves.opening_job))
pub var clock = PlantClock()
pub var lately = Recent()

// Only the picture reads the shift itself. The views and the design read this copy, so that they
// aren't worked out again in every frame.
pub var snapshot = @work

const ticks_per_snapshot = 20

type Occasion = command | tick(has_new_bale: Bool) | end_of_frame

// This is the whole rule for when the copy must be fresh. Whatever changes the shift or the speed
// ends by calling it.
fn refresh_snapshot(occasion: Occasion) {
  is_due = match occasion {
    // A new plant or layout has to show at once, and a pause has to show where the plant stopped.
    :command => true

    // The counts can lag by a moment, but a bale's label has to come out with the bale.
    :tick(has_new_bale) => has_new_bale or @work.ticks_run % ticks_per_snapshot == 0

    // A newly caught piece withholds the profit. If that waited, a best could be set meanwhile.
    :end_of_frame => @work.plant.has_caught_piece() != game.plan.contents.has_caught_piece
  }

  if is_due { @snapshot = @work }
}

// Begins a new shift, with nothing on the belts.
pub fn restart(built: Layout) {
  (@work, @clock, @lately) = (Shift(Random.below(1_000_000), built), PlantClock(), Recent())
  refresh_snapshot(:command)
}

// The plant takes each change as it's made, even while it's paused.
pub fn rebuild(changed: Layout) {
  @lately.note(@work.rebuild(changed), @clock.ticks)
  refresh_snapshot(:command)
}

// These are the plant's own seconds, whatever the speed.
pub fn run_for(seconds: F64) {
  @clock.advance(seconds)
  while @clock.has_reached(@work.ticks_run + 1) {
    output = @work.tick(game.plan)
    @lately.note(output, F64(@work.ticks_run))
    refresh_snapshot(:tick(not output.bales.is_empty()))
  }

  refresh_snapshot(:end_of_frame)
}

pub table Speed | title: Str | factor: F64 {
  paused        | "Pause"    | 0.0
  normal        | "1×"       | 1.0
  fast          | "4×"       | 4.0
}

pub var speed = Speed.normal

pub fn set_speed(new_speed: Speed) {
  @speed = new_speed
  refresh_snapshot(:command)
}
