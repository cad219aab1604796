// Draws the whole plant, from the floor up.
import browser
import graphics { Frame, RenderPass }
import shading { Camera2d }
import ../rules/clock { PlantClock }
import ../rules/design { Design }
import ../rules/plant
import ../rules/shift { Shift }
import ./belts
import ./dock { Dock }
import ./hall
import ./heap
import ./ink
import ./intake
import ./marks { Marks }
import ./pallets
import ./recent { Recent }
import ./riders
import ./scraps
import ./sorters { Housing }

pub fn draw(
  canvas: HTMLCanvasElement,
  camera: Camera2d,
  plan: Design,
  work: Shift,
  lately: Recent,
  now: PlantClock,
  marked: Marks,
) {
  frame = Frame.new(canvas)
  pixel = camera.size.y / F32(frame.height)

  // This is for things that spin and shake. It starts again each hour, before an F32 gets too
  // coarse.
  seconds = F32(now.seconds_since(0.0) % 3600.0)
  travel = F32(now.ticks / F64(plant.ticks_per_cell) % 1.0)

  tiles = belts.tiles(plan)
  housings = plan.layout.machines().map(((_, machine)) => Housing.of(machine))
  riding = riders.place(work.plant.pieces, plan, F32(now.ticks % 1.0))
  var bays = Dock {}
  for material in plan.job.products() {
    bays.add(work.plant.press(material), lately.seconds_since_bale(material, now))
  }

  frame.render_to_screen(ink.dark, (edit pass) => {
    pass.camera = camera
    hall.draw_floor(edit pass, pixel)
    marked.draw_under(edit pass, pixel)
    draw_yard(edit pass, plan, work, lately, now, pixel)
    belts.draw(edit pass, tiles.ground, travel, pixel)
    sorters.draw_decks(edit pass, housings, seconds, pixel)
    pallets.draw(edit pass, plan.job.products(), pixel)
    bays.draw_beds(edit pass, pixel)
    scraps.draw(edit pass, riding.low, pixel)
    belts.draw(edit pass, tiles.bridges, travel, pixel)
    scraps.draw(edit pass, riding.high, pixel)
    scraps.draw(edit pass, bays.pieces, pixel)
    sorters.draw_housings(edit pass, housings, seconds, pixel)
    bays.draw_covers(edit pass, seconds, pixel)
    intake.draw_covers(edit pass, work.is_hopper_waiting(), pixel)
    hall.draw_walls(edit pass, pixel)
    marked.draw_over(edit pass, pixel)
  })
}

// Where the rubbish comes in, and where the rejects end up.
fn draw_yard(
  edit pass: RenderPass,
  plan: Design,
  work: Shift,
  lately: Recent,
  now: PlantClock,
  pixel: F32,
) {
  (fed, rejected) = (work.plant.fed.total(), work.plant.heap.total())
  intake.draw_bed(edit pass, fed, pixel)
  heap.draw_pen(edit pass, rejected, pixel)
  scraps.draw(edit pass, intake.load(plan.mix(), fed) + heap.pile(lately, now), pixel)
  heap.draw_spout_and_shade(edit pass, rejected, pixel)
}
