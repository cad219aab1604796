// The Books tab: the prices, and what the plant has earned and spent.
import fields
import extra/data_table { column }
import ../rules/materials { Material }
import ../rules/prices
import ./game
import ./swatch { Swatch }
import ./words

// Only a product's line has a price.
data Line { title: Text, product: Material? = none, price: Text = "", so_far: Text }
Line is fields.Fields

fn all_lines() -> List<Line> {
  books = game.snapshot.books()
  products = game.job.products().map(product => Line {
    title: product.title,
    product,
    price: words.pounds(prices.full_price(product) / 100),
    so_far: words.money(books.sales_of(product)),
  })

  products + [
    Line { title: "Sales", so_far: words.money(books.all_sales()) },
    Line { title: "Tipping", so_far: words.money(books.tipping) },
    Line { title: "Running costs", so_far: words.money(books.running_costs) },
    Line { title: "Profit", so_far: words.money(books.profit()) },
  ]
}

pub view Accounts() {
  live lines = all_lines()
  live columns = [
    column("title", "Books", sortable: false),
    column("price", "A bale", sortable: false, numeric: true),
    column("so_far", "So far", sortable: false, numeric: true),
  ]
  live table = data_table.table(@lines, line => line.title, @columns)

  <data_table.Table table={@table} label="Books" cards={false} class="books">
    view cell(line, field) {
      if field == "title" and line.product is some(product) { <Swatch material={product}/> }
      {@table.cell_text(line, field)}
    }
  </data_table.Table>
  <p class="muted prices">
    "A bale fetches its full price from 98% pure, three quarters from 95%, and half from 90%. Below that it costs {words.pounds(prices.tipping_a_bale / 100)} to tip. Each piece on the heap costs {prices.tipping_a_piece}p. Each second costs {prices.running_a_machine}p a machine and {prices.running_a_tune_up}p a tune-up."
  </p>
}
