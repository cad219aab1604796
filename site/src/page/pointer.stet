// What the pointer does on the stage.
import extra/gestures { Pointers }
import ../scene/marks { Focus }
import ../scene/things { Thing }
import ./camera
import ./game

var pointers = Pointers.new()
var hovered: Thing? = none

pub live focus = Focus { selected: game.selected, hovered: @hovered }
pub live cursor: Literal = if @hovered is none { "default" } else { "pointer" }

fn thing_under(event: PointerEvent) -> Thing? {
  things.thing_at(game.plan, camera.point_under(event.x, event.y))
}

pub fn press(event: PointerEvent) {
  if event.button == 0 { @pointers.press(event) }
}

pub fn move(event: PointerEvent) {
  @hovered = thing_under(event)
  if @pointers.move(event) is some(motion) { camera.follow(motion) }
}

pub fn lift(event: PointerEvent) {
  if @pointers.lift(event) { game.select(thing_under(event)) }
}

pub fn cancel(event: PointerEvent) { @pointers.cancel(event) }

pub fn leave() { @hovered = none }

pub fn turn_wheel(event: PointerEvent) {
  event.prevent_default()
  camera.follow(gestures.wheel(event, always_zooms: true))
}
