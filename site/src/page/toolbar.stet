// The bar under the stage, which has the machines to add.
import icons { Icon }
import ../rules/machines { Kind }
import ./building
import ./edits

table icon_of(kind: Kind) -> icons.Drawing {
  :screen => icons.grid_3x3
  :magnet => icons.magnet
  :blower => icons.fan
  :eddy   => icons.radiation
  :eye    => icons.eye
}

pub view Toolbar() {
  <footer>
    <div class="kinds" role="group" aria-label="Machines to add">
      for kind in Kind.all {
        <button
          class="kind kind-{kind.name}"
          aria-label="Add {kind.name}"
          data-tip={kind.habit}
          disabled={building.machines_left <= 0}
          on.click={building.add(kind)}
        >
          <Icon name={icon_of(kind)}/>
          {kind.title}
        </button>
      }
    </div>
    <p class="allowance">
      <span>"{building.machines_left.with_noun("machine", "machines")} left to add"</span>
      <span>"{building.tune_ups_left.with_noun("tune-up", "tune-ups")} left"</span>
    </p>
    <div class="row end">
      <button
        class="ghost icon"
        aria-label="Undo"
        data-tip="Undo"
        disabled={not edits.history.can_undo()}
        on.click={edits.undo()}
      >
        <Icon name={icons.undo_2}/>
      </button>
      <button
        class="ghost icon"
        aria-label="Redo"
        data-tip="Redo"
        disabled={not edits.history.can_redo()}
        on.click={edits.redo()}
      >
        <Icon name={icons.redo_2}/>
      </button>
    </div>
  </footer>
}
