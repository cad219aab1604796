// A machine's table of error rates.
import fields
import extra/data_table { column }
import ../rules/machines { Outlet, Sorter }
import ../rules/materials { Material }
import ./swatch { Swatch }

// `errors` is in hundredths of a percent.
data Line { material: Material, should_be: Outlet, errors: Int }
Line is fields.Fields

// Such as "14%" or "1.25%". No rate has more places than this, so it's exact.
fn percent(hundredths: Int) -> Text {
  places = if hundredths % 100 == 0 { 0 } else if hundredths % 10 == 0 { 1 } else { 2 }
  "{(F64(hundredths) / 100.0).to_fixed(places)}%"
}

pub view ErrorTable(sorter: Sorter, shown: List<Material>) {
  live lines = shown.map(material => Line {
    material,
    should_be: machines.right_outlet(sorter.kind, material),
    errors: sorter.error_rate(material),
  })

  live columns = [
    column("material", "Material", sortable: false),
    column("should_be", "Should be", sortable: false),
    column("errors", "Gets wrong", sortable: false),
  ]
  live table = data_table.table(@lines, line => "{line.material.name}", @columns)

  <data_table.Table table={@table} label="Error rates" cards={false} class="errors">
    view cell(line, field) {
      match field {
        "material" => {
          <Swatch material={line.material}/>
          {line.material.title}
        }
        "should_be" => <span class={line.should_be.name}>{line.should_be.name}</span>
        else => {
          <i class="error-bar" style.width="{line.errors / 40}px"></i>
          if line.errors == 0 { "never" } else { {percent(line.errors)} }
        }
      }
    }
  </data_table.Table>
}

expect [1400, 750, 125].map(percent) == ["14%", "7.5%", "1.25%"]
