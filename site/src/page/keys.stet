// The keyboard's shortcuts, and the help that lists them.
import widgets/dialog
import widgets/shortcuts { Command }
import ../rules/bales
import ../rules/floor { Cell }
import ../rules/layout { Slot }
import ../rules/machines { Kind }
import ../scene/things { Thing }
import ./building
import ./edits
import ./game
import ./runner
import ./selection

type Action =
  | add(Kind)
  | select_next
  | select_belt
  | deselect
  | nudge(Cell)
  | tune
  | remove
  | undo
  | redo
  | pause
  | help

fn command(id: Action, label: Str, keys: shortcuts.Keys) -> Command<Action> {
  Command { id, label, keys }
}

live commands = Kind.all.map(kind => command(:add(kind), "Add {kind.name}", "{Int(kind) + 1}")) + [
  command(:select_next, "Select the next thing", "n"),
  command(:select_belt, "Select the next belt", "b"),
  command(:deselect, "Select nothing", "escape"),
  command(:nudge(Cell { x: -1, y: 0 }), "Move it left", "a"),
  command(:nudge(Cell { x: 1, y: 0 }), "Move it right", "d"),
  command(:nudge(Cell { x: 0, y: -1 }), "Move it up", "w"),
  command(:nudge(Cell { x: 0, y: 1 }), "Move it down", "s"),
  command(:tune, "Tune it", "t"),
  command(:remove, "Remove it", "x"),
  command(:undo, "Undo", "mod+z"),
  command(:redo, "Redo", "mod+shift+z"),
  command(:pause, "Pause or go on", "p"),
  command(:help, "Help", "?"),
]

var listener = shortcuts.Listener()
var shows_help = false

pub fn show_help() { @shows_help = true }

pub fn press(event: KeyEvent) {
  match @listener.press(event, @commands) else return {
    :add(kind) => building.add(kind)
    :select_next => selection.select(next_thing())
    :select_belt => selection.select(next_belt())
    :deselect => selection.select(none)
    :nudge(step) => if selected_machine() is some(slot) { building.nudge(slot, step) }
    :tune => if selected_machine() is some(slot) { building.tune_up(slot) }
    :remove => if selected_machine() is some(slot) { building.remove(slot) }
    :undo => edits.undo()
    :redo => edits.redo()
    :pause => runner.set_speed(if runner.speed == :paused { :normal } else { :paused })
    :help => show_help()
  }
}

fn selected_machine() -> Slot? {
  if selection.selected is some(:machine(slot)) { slot } else { none }
}

// The hopper's belt comes first, and then the machines, the presses and the heap.
fn next_thing() -> Thing {
  next_of([Thing.belt(:feed)] + game.plan.targets().map(target => Thing.of(target)))
}

// From a machine, that's the first of its own.
fn next_belt() -> Thing {
  if selected_machine() is some(slot) { return :belt(:from(slot, :passed)) }
  next_of(game.built.belts().map(belt => Thing.belt(belt)))
}

fn next_of(all: [Thing]) -> Thing {
  now = all.find_where(thing => thing == selection.selected) else -1
  all[(now + 1) % all.size]
}

pub view Help() {
  if @shows_help {
    <dialog.Dialog aria-label="Help" class="help stack" on.close={@shows_help = false}>
      <div class="row">
        <h2>"How to sort with bad sorters"</h2>
        <button class="end" autofocus on.click={@shows_help = false}>"Close"</button>
      </div>
      <p>
        "A machine splits its stream in two. What it picks leaves on the belt with colored rails, and the rest on the gray one. The six bars on its front show how much of each material it picks."
      </p>
      <p>
        <b>"A cascade buys purity."</b>
        " Send what one machine picks through another, and a stray has to fool them both."
      </p>
      <p>
        <b>"A return loop buys recovery."</b>
        " Send the doubtful stream back, and a missed piece gets another chance. The price is a heavier load on the belts."
      </p>
      <p>
        "A belt's tag gives the expected share of its main material, and its pieces a second. A bale's label is the exact count of its {bales.bale_size} pieces, so it varies."
      </p>
      <p>
        "Tab to the picture to zoom with + and -, look around with the arrows, and show all with 0."
      </p>
      <shortcuts.Sheet commands={@commands}/>
    </dialog.Dialog>
  }
}
