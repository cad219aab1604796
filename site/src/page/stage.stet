// The stage: the canvas that the plant is drawn on.
import browser
import gpu
import graphics
import icons { Icon }
import ../scene/marks { Marks }
import ../scene/scene
import ./camera
import ./game
import ./labels { Labels }
import ./pointer
import ./runner

var screen: HTMLCanvasElement? = none
var has_gpu: Bool? = none

// A browser may take its GPU away, as after a long sleep, and then have none for a while.
task find_gpu {
  loop {
    @has_gpu = await gpu.start()
    if @has_gpu == true {
      await gpu.lost()
      @has_gpu = none
    }

    await sleep(2s)
  }
}

task paint {
  run while @has_gpu == true and @screen is some(canvas)

  loop {
    now = await Window.next_frame()
    pulse = F32((now / 250.0).sin()) * 0.5 + 0.5
    graphics.resize_to_display(canvas)
    camera.resize(canvas.client_width, canvas.client_height)
    scene.draw(
      canvas,
      camera.in_view(),
      game.plan,
      runner.work,
      runner.lately,
      runner.clock,
      Marks(game.plan, pointer.focus, pulse),
    )
  }
}

pub view Stage() {
  <div class="stage">
    <canvas
      role="img"
      tabindex="0"
      aria-label="A recycling plant from above. Belts carry colored scraps through sorting machines to presses."
      style.cursor={pointer.cursor}
      on.mount={@screen = element}
      on.pointerdown={pointer.press(event)}
      on.pointermove={pointer.move(event)}
      on.pointerup={pointer.lift(event)}
      on.pointercancel={pointer.cancel(event)}
      on.pointerleave={pointer.leave()}
      on.keydown={camera.press_key(event)}
      on.wheel={pointer.turn_wheel(event)}
    ></canvas>
    if @has_gpu == true { <Labels/> }
    if camera.is_zoomed {
      <button class="show-all" on.click={camera.show_all()}>
        <Icon name={icons.minimize}/>"Show all"
      </button>
    }
    if @has_gpu == false {
      <p class="no-gpu">"This page needs WebGPU to draw the plant."</p>
    }
  </div>
}
