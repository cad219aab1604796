// Draws the whole plant, from the floor up.
import browser
import graphics { Frame }
import shading { Camera2d }
import ../rules/design { Design }
import ../rules/plant { Plant }
import ./belts
import ./hall
import ./ink
import ./riders
import ./scraps
import ./sorters

// `ticks` is how long the plant has run, including the part of a tick since the last one.
pub fn draw(canvas: HTMLCanvasElement, camera: Camera2d, plan: Design, running: Plant, ticks: F64) {
  frame = Frame.new(canvas)
  pixel = camera.size.y / F32(frame.height)
  travel = F32(ticks / F64(plant.ticks_per_cell) % 1.0)
  tiles = belts.tiles(plan)
  standing = plan.layout.machines().map(((_, machine)) => sorters.Housing.of(machine))
  seconds = F32(ticks / F64(plant.ticks_per_second) % 3600.0)
  riding = riders.place(running.pieces, plan, F32(ticks % 1.0))

  frame.render_to_screen(ink.dark, (edit pass) => {
    pass.camera = camera
    hall.draw_floor(edit pass, pixel)
    belts.draw(edit pass, tiles.ground, travel, pixel)
    sorters.draw_decks(edit pass, standing, seconds, pixel)
    scraps.draw(edit pass, riding.low, pixel)
    belts.draw(edit pass, tiles.bridges, travel, pixel)
    scraps.draw(edit pass, riding.high, pixel)
    sorters.draw_housings(edit pass, standing, seconds, pixel)
    hall.draw_walls(edit pass, pixel)
  })
}
