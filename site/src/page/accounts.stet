// The Books tab: the prices, what the plant has earned and spent, and what it's expected to.
import fields
import extra/data_table { column }
import ../rules/materials { Material }
import ../rules/prices
import ./game
import ./runner
import ./swatch { Swatch }
import ./words

// Only a product's line has a price. Nothing is expected while a trap is filling or holds a piece.
data Line {
  title: Text,
  product: Material? = none,
  price: Text = "",
  so_far: Text,
  expected: Text?,
}

Line is fields.Fields

fn line_for(title: Str, so_far: Int, expected: F64?) -> Line {
  to_the_penny = expected.map(pence => pence.round().to_int() else panic("not a number"))
  Line { title, so_far: words.money(so_far), expected: to_the_penny.map(words.money) }
}

fn all_lines() -> List<Line> {
  (books, estimate) = (runner.snapshot.books(), game.plan.estimate)
  products = game.job.products().map(product => Line {
    ..line_for(product.title, books.sales_of(product), estimate?.sales_of(product)),
    product,
    price: words.pounds(prices.full_price(product) / 100),
  })

  products + [
    line_for("Sales", books.all_sales(), estimate?.all_sales()),
    line_for("Tipping", books.tipping, estimate?.tipping),
    line_for("Running costs", books.running_costs, estimate.map(it => F64(it.running_costs))),
    Line {
      title: "Profit",
      so_far: words.money(books.profit()),
      expected: estimate.map(it => words.pounds(it.profit())),
    },
  ]
}

pub view Accounts() {
  live lines = all_lines()
  live columns = [
    column("title", "Books", sortable: false),
    column("price", "A bale", sortable: false, numeric: true),
    column("so_far", "So far", sortable: false, numeric: true),
    column("expected", "Expected", sortable: false, numeric: true),
  ]
  live table = data_table.table(@lines, line => line.title, @columns)

  <data_table.Table table={@table} label="Books" cards={false} class="books">
    view cell(line, field) {
      if field == "title" and line.product is some(product) { <Swatch material={product}/> }
      {@table.cell_text(line, field)}
    }
  </data_table.Table>
  <p class="muted">"What's expected is an estimate, for one minute of running."</p>
  <p class="muted prices">
    "A bale fetches its full price from {prices.purity_for_full}% pure, three quarters from {prices.purity_for_three_quarters}%, and half from {prices.purity_for_half}%. Below that it costs {words.pounds(prices.tipping_a_bale / 100)} to tip. Each piece on the heap costs {prices.tipping_a_piece}p. Each second costs {prices.running_a_machine}p a machine and {prices.running_a_tune_up}p a tune-up."
  </p>
}
