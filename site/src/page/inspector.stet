// The details of whatever is selected.
import ../rules/bales { Bale }
import ../rules/layout { Belt, Slot }
import ../rules/materials { Material }
import ../rules/plant
import ./error_table { ErrorTable }
import ./game
import ./makeup { Makeup }
import ./words

pub view Inspector() {
  match game.selected {
    some(:machine(slot)) => <MachineDetails slot={slot}/>
    some(:belt(belt)) => <BeltDetails belt={belt}/>
    some(:press(material)) => <PressDetails material={material}/>
    some(:heap) => {
      stream = game.plan.forecast.at_heap()
      <h3>"Reject heap" <small>{words.load(stream)}</small></h3>
      <p class="muted">"Every chute in the floor leads here."</p>
      <Makeup stream={stream}/>
    }
    none => <Hints/>
  }
}

view Hints() {
  <ul class="hints">
    <li><b>"Click"</b> " a machine for its error rates, or a belt for what it carries."</li>
    <li><b>"Scroll"</b> " to zoom in. A ringed scrap has just been sent the wrong way."</li>
  </ul>
}

view MachineDetails(slot: Slot) {
  machine = game.built.slots[slot] else return

  <h3>{words.machine(game.built, slot)}</h3>
  <p class="muted">{machine.sorter.kind.habit}</p>
  <ErrorTable sorter={machine.sorter} shown={game.job.materials()}/>
}

view BeltDetails(belt: Belt) {
  if game.built.target(belt) is none { return }
  stream = game.plan.forecast.on(belt)

  <h3>{words.belt(game.built, belt)} <small>{words.load(stream)}</small></h3>
  if stream.is_filling {
    <p class="danger">"More and more {words.list(stream.circling)} will pile up here."</p>
  } else {
    <p class="muted">"It's loaded to {load_percent(stream.load())} of what it can carry."</p>
    <Makeup stream={stream}/>
  }
}

fn load_percent(load: F64) -> Text {
  share = load / F64(plant.belt_capacity)
  if share > 9.99 { "over 999%" } else { "{(share * 100.0).to_fixed(0)}%" }
}

view PressDetails(material: Material) {
  stream = game.plan.forecast.at_press(material)
  press = game.snapshot.plant.press(material)

  <h3>"{material.title} press" <small>{words.load(stream)}</small></h3>
  <Makeup stream={stream}/>
  if press.dock.last() is some(bale) {
    <p class="last-bale">"Bale {press.bales_made} is {bale.label()} pure: {contents(bale)}."</p>
  }
}

// Such as "197 steel, 2 paper, 1 grit".
fn contents(bale: Bale) -> Text {
  counts = Material.all.map(material => (material, materials.count(bale.pieces, material)))
  present = counts.filter(((_, count)) => count > 0).sorted_by(((_, count)) => -count)
  present.map(((material, count)) => "{count} {material.name}").join(", ")
}
