// The details of whatever is selected.
import icons { Icon }
import ../rules/bales { Bale }
import ../rules/layout { Belt, Slot }
import ../rules/machines { Tuning }
import ../rules/materials { Material }
import ../rules/plant
import ./building
import ./error_table { ErrorTable }
import ./game
import ./makeup { Makeup }
import ./runner
import ./selection
import ./words

pub view Inspector() {
  match selection.selected {
    some(:machine(slot)) => <MachineDetails slot={slot}/>
    some(:belt(belt)) => <BeltDetails belt={belt}/>
    some(:press(material)) => <PressDetails material={material}/>
    some(:heap) => {
      stream = game.plan.forecast.at_heap()
      <h3>"Reject heap" <small>{words.load(stream)}</small></h3>
      <p class="muted">"Every chute in the floor leads here."</p>
      <Makeup stream={stream}/>
    }
    none => <Hints/>
  }
}

view Hints() {
  <ul class="hints">
    <li>
      <b>"Drag a belt"</b>
      " onto a machine, a press or the heap, to send it there. A chute is a belt too."
    </li>
    <li><b>"Drag a machine"</b> " to move it."</li>
    <li><b>"Click"</b> " a machine for its error rates, or a belt for what it carries."</li>
    <li><b>"Scroll"</b> " to zoom in. A ringed scrap has just been sent the wrong way."</li>
  </ul>
}

view MachineDetails(slot: Slot) {
  machine = game.built.slots[slot] else return

  <div class="row">
    <h3>{words.machine(game.built, slot)}</h3>
    <button class="ghost small end" on.click={building.remove(slot)}>
      <Icon name={icons.trash_2}/>"Remove"
    </button>
  </div>
  <p class="muted">{machine.sorter.kind.habit}</p>
  <ErrorTable sorter={machine.sorter} shown={game.job.materials()}/>
  if game.job.tune_ups > 0 { <Tuner slot={slot} tuning={machine.sorter.tuning}/> }
  <div class="outlets">
    <Destination belt={:from(slot, :picked)} label="Send what it picks to"/>
    <Destination belt={:from(slot, :passed)} label="Send the rest to"/>
  </div>
}

view Tuner(slot: Slot, tuning: Tuning) {
  <div class="row">
    <button disabled={not building.can_tune(slot)} on.click={building.tune_up(slot)}>
      <Icon name={icons.wrench}/>
      if tuning == machines.max_tuning { "Fully tuned" } else { "Halve its errors" }
    </button>
    if tuning > 0 {
      <button class="ghost" on.click={building.tune_down(slot)}>"Take one back"</button>
    }
  </div>
}

view Destination(belt: Belt, label: Str) {
  targets = game.plan.targets()
  now = targets.find(game.built.target(belt) else :heap) else 0

  <label>
    {label}
    <select value={now} on.change={building.connect(belt, targets[value])}>
      for k, target in targets key k {
        <option value="{k}">{words.target(game.built, target)}</option>
      }
    </select>
  </label>
}

view BeltDetails(belt: Belt) {
  if game.built.target(belt) is none { return }

  stream = game.plan.forecast.on(belt)

  <h3>{words.belt(game.built, belt)} <small>{words.load(stream)}</small></h3>
  if stream.is_filling() {
    <p class="danger">"More and more {words.list(stream.piling_up)} will pile up here."</p>
  } else {
    <p class="muted">"It's expected to run {load_percent(stream.load())} full."</p>
    <Makeup stream={stream}/>
  }
  <Destination belt={belt} label="Send it to"/>
}

fn load_percent(load: F64) -> Text {
  share = load / F64(plant.belt_capacity)
  if share > 9.99 { "over 999%" } else { "{(share * 100.0).to_fixed(0)}%" }
}

view PressDetails(material: Material) {
  stream = game.plan.forecast.at_press(material)
  press = runner.snapshot.plant.press(material)

  <h3>"{material.title} press" <small>{words.load(stream)}</small></h3>
  <Makeup stream={stream}/>
  if press.dock.last() is some(bale) {
    <p class="last-bale">"Bale {press.bales_made} is {bale.label()} pure: {contents(bale)}."</p>
  }
}

// Such as "197 steel, 2 paper, 1 grit".
fn contents(bale: Bale) -> Text {
  counts = Material.all.map(material => (material, materials.count(bale.pieces, material)))
  present = counts.filter(((_, count)) => count > 0).sorted_by(((_, count)) => -count)
  present.map(((material, count)) => "{count} {material.name}").join(", ")
}
