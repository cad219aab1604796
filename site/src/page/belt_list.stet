// The forecast for every belt, in a table that can be sorted.
import fields
import extra/data_table { column }
import ../rules/layout { Belt }
import ../rules/materials { Material }
import ../rules/plant
import ./game
import ./swatch { Swatch }
import ./words

// `load` is only for sorting, in which a belt that fills counts as the busiest.
data Line {
  from: Text,
  to: Text,
  material: Material?,
  purity: F64,
  load: F64,
  load_text: Text,
  will_back_up: Bool,
}

Line is fields.Fields

fn line_for(belt: Belt) -> Line {
  stream = game.plan.forecast.on(belt)
  material = if stream.is_filling() { none } else { stream.main_material() }
  Line {
    from: words.belt(game.built, belt),
    to: words.target(game.built, game.built.target(belt) else :heap),
    material,
    purity: material.map(most => stream.purity(most)) else 0.0,
    load: if stream.is_filling() { F64.infinity() } else { stream.load() },
    load_text: words.load(stream),
    will_back_up: stream.will_back_up(),
  }
}

pub view BeltList() {
  live lines = game.built.belts().map(belt => line_for(belt))
  live columns = [
    column("from", "Belt", width: 136),
    column("purity", "Purity", width: 96),
    column("load", "Load", width: 72),
  ]
  live table = data_table.table(@lines, line => line.from, @columns, is_paged: false)

  <p class="muted">
    "These are expected, with the hopper running flat out. A belt is full at {plant.belt_capacity} pieces a second, and then the hopper waits."
  </p>
  <data_table.Table table={@table} label="Belts" cards={false} class="belt-list">
    view cell(line, field) {
      match field {
        "from" => {
          {line.from}
          <small>"to {line.to}"</small>
        }
        "purity" => if line.material is some(material) {
          {words.percent(line.purity)}
          <small><Swatch material={material}/>{material.name}</small>
        }
        else => <span class.danger={line.will_back_up}>{line.load_text}</span>
      }
    }
  </data_table.Table>
}
