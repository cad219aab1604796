// Draws the whole plant, from the floor up.
import browser
import graphics { Frame }
import shading { Camera2d }
import ../rules/design { Design }
import ../rules/plant { Plant }
import ./belts
import ./dock { Dock }
import ./hall
import ./ink
import ./recent { Recent }
import ./riders
import ./scraps
import ./sorters { Housing }

pub fn draw(
  canvas: HTMLCanvasElement,
  camera: Camera2d,
  plan: Design,
  running: Plant,
  lately: Recent,
) {
  frame = Frame.new(canvas)
  pixel = camera.size.y / F32(frame.height)
  seconds = lately.seconds()
  travel = F32(lately.ticks / F64(plant.ticks_per_cell) % 1.0)

  tiles = belts.tiles(plan)
  housings = plan.layout.machines().map(((_, machine)) => Housing.of(machine))
  riding = riders.place(running.pieces, plan, F32(lately.ticks % 1.0))
  var bays = Dock {}
  for material in plan.job.products() {
    bays.add(running.press(material), lately.seconds_since_bale(material))
  }

  frame.render_to_screen(ink.dark, (edit pass) => {
    pass.camera = camera
    hall.draw_floor(edit pass, pixel)
    belts.draw(edit pass, tiles.ground, travel, pixel)
    sorters.draw_decks(edit pass, housings, seconds, pixel)
    bays.draw_beds(edit pass, pixel)
    scraps.draw(edit pass, riding.low, pixel)
    belts.draw(edit pass, tiles.bridges, travel, pixel)
    scraps.draw(edit pass, riding.high, pixel)
    scraps.draw(edit pass, bays.pieces, pixel)
    sorters.draw_housings(edit pass, housings, seconds, pixel)
    bays.draw_covers(edit pass, seconds, pixel)
    hall.draw_walls(edit pass, pixel)
  })
}
