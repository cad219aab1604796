// The ledger: where every piece that has been fed in is now.
import fields
import extra/data_table { column }
import ../rules/materials { Material }
import ./game
import ./runner
import ./swatch { Swatch }

data Line { material: Material, fed: Int, on_belts: Int, in_bales: Int, on_heap: Int }
Line is fields.Fields

pub view Ledger() {
  live lines = game.job.materials().map(material => Line {
    material,
    fed: runner.snapshot.plant.fed.of(material),
    on_belts: runner.snapshot.plant.on_belts(material),
    in_bales: runner.snapshot.plant.in_bales(material),
    on_heap: runner.snapshot.plant.heap.of(material),
  })

  live columns = [
    column("material", "Pieces", sortable: false),
    column("fed", "Fed in", sortable: false),
    column("on_belts", "Belts", sortable: false),
    column("in_bales", "Bales", sortable: false),
    column("on_heap", "Heap", sortable: false),
  ]
  live table = data_table.table(@lines, line => "{line.material.name}", @columns)

  <data_table.Table table={@table} label="Ledger" cards={false} class="ledger">
    view cell(line, field) {
      if field == "material" {
        <Swatch material={line.material}/>
        {line.material.title}
      } else {
        {@table.cell_text(line, field)}
      }
    }
  </data_table.Table>
  <p class="muted">
    "In every row, what's fed in equals the other three. Bales include the one that's being pressed, and those that have been shipped."
  </p>
}
