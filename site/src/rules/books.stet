// What a shift has earned and spent, in pence. All but the running costs are read from the plant's
// own counts, so the books can't drift from the ledger.
import ./materials { Material }
import ./plant { Plant }
import ./prices

// `sales` is in the order of the materials.
pub type Books { sales: List<Int>, pub readonly tipping: Int, pub readonly running_costs: Int }

pub fn Books.new(works: Plant, running_costs: Int) -> Books {
  claim result.sales == works.presses.map(press => press.sales)
  claim result.tipping
    == 2 * works.heap.counts.sum() + 400 * works.presses.sum(press => press.bales_tipped)
  claim result.running_costs == running_costs

  bales_tipped = works.presses.sum(press => press.bales_tipped)
  Books {
    sales: works.presses.map(press => press.sales),
    tipping: prices.tipping_a_piece * works.heap.total() + prices.tipping_a_bale * bales_tipped,
    running_costs,
  }
}

pub fn Books.sales_of(self, product: Material) -> Int { @sales[Int(product)] }

pub fn Books.all_sales(self) -> Int { @sales.sum() }

pub fn Books.profit(self) -> Int {
  claim result + @tipping + @running_costs == @sales.sum()

  @all_sales() - @tipping - @running_costs
}
