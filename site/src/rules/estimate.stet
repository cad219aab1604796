// What the forecast says that a plant will earn and spend in a minute.
import ./bales { bale_size }
import ./forecast { Forecast }
import ./layout { Layout }
import ./materials { Material }
import ./plant
import ./prices

// The money is in pence, and `sales` is in the order of the materials. `pace` is the share of the
// hopper's full feed that the busiest belt leaves.
pub type Estimate {
  sales: List<F64>,
  pub readonly tipping: F64,
  pub readonly running_costs: Int,
  pub readonly pace: F64,
}

// A trap that's filling will stop the hopper, so its plant has no steady figures.
pub fn of(built: Layout, expected: Forecast) -> Estimate? {
  claim (result is none) == built.belts().any(belt => expected.on(belt).is_filling())

  if expected.is_trap_filling(built) { return none }

  capacity = F64(plant.belt_capacity)
  busiest = built.belts().map(belt => expected.on(belt).load()).max() else panic("there's no belt")
  pace = if busiest > capacity { capacity / busiest } else { 1.0 }

  var sales = List<F64>()
  var tipping = expected.at_heap().load() * 60.0 * pace * F64(prices.tipping_a_piece)
  for product in Material.all {
    stream = expected.at_press(product)
    bales_made = stream.load() * 60.0 * pace / F64(bale_size)
    (price, chance_of_sale) = average_bale(product, stream.purity(product))
    sales.push(bales_made * price)
    tipping += bales_made * (1.0 - chance_of_sale) * F64(prices.tipping_a_bale)
  }

  Estimate { sales, tipping, running_costs: 60 * prices.of_a_second(built), pace }
}

pub fn profit(built: Layout, expected: Forecast) -> Int? { of(built, expected)?.profit() }

// What a bale fetches on average, and its chance of being sold at all, if each of its pieces is
// drawn independently at this purity.
fn average_bale(product: Material, purity: F64) -> (F64, F64) {
  var price = 0.0, chance_of_sale = 0.0

  // `ways` is the number of ways to place the strays in the bale.
  var ways = 1.0
  for strays in 0..=bale_size {
    right = bale_size - strays
    pence = prices.of_bale(product, right * 1000 / bale_size) else break
    chance = ways * purity.powi(right) * (1.0 - purity).powi(strays)
    price += chance * F64(pence)
    chance_of_sale += chance
    ways *= F64(right) / F64(strays + 1)
  }

  (price, chance_of_sale)
}

pub fn Estimate.sales_of(self, product: Material) -> F64 { @sales[Int(product)] }

pub fn Estimate.all_sales(self) -> F64 { @sales.sum() }

// In pieces a second.
pub fn Estimate.feed(self) -> F64 { @pace * F64(plant.ticks_per_second) }

// In whole pounds, rounded down. The small margin keeps a loss of exactly £108, whose parts floats
// can't hold exactly, from being read as £109.
pub fn Estimate.profit(self) -> Int {
  pounds = (@all_sales() - @tipping - F64(@running_costs)) / 100.0
  (pounds + 1e-9).floor().to_int() else panic("the profit is not a number")
}
