// The words and figures that lie over the picture, and move with it.
import shading { Vec2, vec2 }
import ../rules/bales { Press }
import ../rules/floor
import ../rules/layout { Belt, Slot }
import ../rules/machines { Outlet }
import ../rules/materials { Material }
import ../rules/prices
import ../scene/dock
import ../scene/hall
import ../scene/ink { center }
import ../scene/tags
import ./building
import ./camera
import ./game
import ./runner
import ./selection
import ./swatch { Swatch }
import ./words

// The labels are laid out at this many pixels to a cell, and then scaled as a whole.
const unit: F32 = 32.0

pub var shows_tags = true

pub fn show_tags(is_shown: Bool) { @shows_tags = is_shown }

pub view Labels() {
  live belt_tags = if @shows_tags { tags.place(game.plan) } else { [] }
  seen = camera.placement

  <div
    class="labels"
    style.transform="translate({seen.x}px, {seen.y}px) scale({seen.scale / F64(unit)})"
  >
    <Label at={center(floor.hopper) + vec2(0, -2)} class="place">"Hopper"</Label>
    <Label at={center(floor.heap) + vec2(0, 3.45)} class="place">"Reject heap"</Label>
    for (slot, machine) in game.built.machines() key slot {
      <Label
        at={center(machine.at) + vec2(-0.08, -1.16)}
        class="name on-{machine.sorter.kind.name}"
      >
        {words.machine(game.built, slot)}
      </Label>
    }
    for tag in @belt_tags {
      <BeltTag at={tag.at} belt={tag.belt}/>
    }
    if game.plan.advice() is some(best) {
      <Label at={center(game.built.machine(best.slot).at) + vec2(0, -1.95)} class="flag advised">
        if building.tune_ups_left > 0 { "Best to tune" } else { "Weakest link" }
      </Label>
    }
    for (slot, _) in game.built.machines() key slot { <MachineFlag slot={slot}/> }
    for material in game.job.products() {
      <PressLabels press={runner.snapshot.plant.press(material)}/>
    }
  </div>
}

view Label(at: Vec2, children: view(), ...span) {
  <span style.left="{at.x * unit}px" style.top="{at.y * unit}px" ...>children()</span>
}

// Says what's wrong with a machine, if anything.
view MachineFlag(slot: Slot) {
  machine = game.built.slots[slot] else return
  trapped = Material.all.filter(material => {
    Outlet.all.any(outlet => game.plan.circling_on(:from(slot, outlet)).has(material))
  })

  if not trapped.is_empty() {
    <Label at={center(machine.at) + vec2(0, 1.95)} class="flag trapping">
      "No way out for {if trapped.size > 2 { "{trapped.size} materials" } else { words.list(trapped) }}"
    </Label>
  } else if not game.built.belts().any(belt => game.built.target(belt) == :machine(slot)) {
    <Label at={center(machine.at) + vec2(0, -1.95)} class="flag unfed">"Drag a belt here"</Label>
  }
}

// A belt's expected purity, as the share of its main material, and its expected load.
view BeltTag(at: Vec2, belt: Belt) {
  stream = game.plan.forecast.on(belt)

  <Label at={at} class="tag" class.overloaded={stream.will_back_up()}>
    if belt is :from(slot, outlet) and selection.selected == :machine(slot) {
      <em>{outlet.name}</em>
    }
    if stream.main_material() is some(material) and not stream.is_filling() {
      <b><Swatch material={material}/>{words.whole_percent(stream.purity(material))}</b>
    }
    <span>{words.load(stream)}</span>
  </Label>
}

view PressLabels(press: Press) {
  // The labels go by the plant's clock, as the bales do, so they keep together at any speed.
  live slid = dock.slide(runner.lately.seconds_since_bale(press.material, runner.clock))
  material = press.material
  order = game.job.orders().first_where(wanted => wanted.material == material)

  <Label at={center(floor.press(material)) + vec2(0.95, -2.35)} class="place on-dock">
    {material.title}
  </Label>
  for newer in 0..press.dock.size key press.bales_made - newer {
    at = dock.bale_center(material, F32(newer) + @slid) + vec2(0, 2.25)
    if not hall.contains(at) { continue }
    bale = press.dock[press.dock.size - 1 - newer]
    verdict = order.map(wanted => wanted.accepts(bale))
    <Label
      at={at}
      class="bale of-{material.name}"
      class.good={verdict == true}
      class.bad={verdict == false}
    >
      "{bale.label()} "
      <b>{words.pounds((bale.price() else -prices.tipping_a_bale) / 100)}</b>
    </Label>
  }
}
