// What the pointer does on the stage.
import shading { Vec2 }
import extra/gestures { Pointers }
import ../rules/layout { Belt, Slot }
import ../scene/ink
import ../scene/marks { Aim, Focus }
import ../scene/things { Thing }
import ./building
import ./camera
import ./edits
import ./game
import ./selection

// What a press would drag. A machine's `offset` is from the pointer to its center.
type Grip = floor | machine(slot: Slot, offset: Vec2) | belt(Belt)

var pointers = Pointers.new()
var grip = Grip.floor
var hovered: Thing? = none
var aim: Aim? = none

pub live focus = Focus { selected: selection.selected, hovered: @hovered, aim: @aim }

pub live cursor: Literal = match @hovered {
  _ if @aim is not none => "grabbing"
  some(:machine(_) | :belt(_)) => "grab"
  some(_) => "pointer"
  none => "default"
}

fn place_of(event: PointerEvent) -> Vec2 { camera.point_under(event.x, event.y) }

// A drag is followed beyond the stage's edges, where nothing of the hall can be seen.
fn thing_under(event: PointerEvent) -> Thing? {
  is_on_stage = 0.0 <= event.x <= event.width and 0.0 <= event.y <= event.height
  if is_on_stage { things.thing_at(game.plan, place_of(event)) } else { none }
}

pub fn press(event: PointerEvent) {
  if event.button != 0 { return }
  let_go()
  @pointers.press(event)

  // A second finger makes it a pinch.
  if @pointers.count() > 1 { return }
  @grip = match thing_under(event) {
    some(:machine(slot)) =>
      :machine(slot, ink.center(game.built.machine(slot).at) - place_of(event))
    some(:belt(belt)) => :belt(belt)
    else => :floor
  }
}

pub fn move(event: PointerEvent) {
  @hovered = thing_under(event)
  motion = @pointers.move(event) else return
  match @grip {
    :floor => camera.follow(motion)
    :machine(slot, offset) => {
      @hovered = none
      selection.select(:machine(slot))
      edits.slide(slot, things.cell_at(place_of(event) + offset))
    }
    :belt(belt) => {
      selection.select(:belt(belt))
      @aim = Aim { belt, to: place_of(event) }
      if @hovered is some(:belt(_)) { @hovered = none }
    }
  }
}

// A belt that's dropped on the bare floor stays as it was.
pub fn lift(event: PointerEvent) {
  if @pointers.lift(event) { selection.select(thing_under(event)) }
  if @aim is some(held) and thing_under(event)?.target() is some(target) {
    building.connect(held.belt, target)
  }

  let_go()
}

pub fn cancel(event: PointerEvent) {
  @pointers.cancel(event)
  let_go()
}

fn let_go() {
  (@grip, @aim) = (:floor, none)
  edits.finish_sliding()
}

pub fn leave() { @hovered = none }

pub fn turn_wheel(event: PointerEvent) {
  event.prevent_default()
  camera.follow(gestures.wheel(event, always_zooms: true))
}
