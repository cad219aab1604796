// The jobs: what's delivered, what's ordered, and what the player has to work with.
import json { Json }
import ./bales { Bale }
import ./deliveries { Delivery }
import ./floor
import ./forecast { Forecast }
import ./materials { Material, Tally }

// An order is filled by this many good bales.
pub const bales_per_order = 3

pub type Percent = Int where 0 <= it <= 100

// `purity` and `recovery` are the least that will do.
pub data Order { material: Material, purity: Percent, recovery: Percent }

pub table Job | title: Str       | machines: Int | tune_ups: Int {
  open_floor  | "The open floor" | 14            | 28
  tins        | "Second opinion" | 2             | 0
  thrift      | "Waste not"      | 3             | 0
  roundabout  | "The roundabout" | 5             | 0
  flat_cans   | "Flat cans"      | 5             | 1
  clear       | "Clear as glass" | 6             | 2
  monday      | "Monday morning" | 14            | 4
}

pub Job is Json

pub table brief(job: Job) -> Str {
  :open_floor => "Every machine here makes mistakes, yet the bales come out nearly pure. Rewire anything you like."
  :tins       => "One magnet lets too much rubbish into the steel. Add another, and have it check the first one's work."
  :thrift     => "The bales are clean, but a third of the steel goes on the heap. Send the doubtful streams round again."
  :roundabout => "Someone looped the magnet back on itself, to catch every last can. Then the glass arrived."
  :flat_cans  => "A blower can't tell a flat can from a sheet of paper. You have one tune-up, so spend it well."
  :clear      => "The eye picks plastic and glass alike, and the screen drops glass and grit alike. Use both."
  :monday     => "The whole town's bins at once, and a buyer for everything but the grit."
}

// The percentage of each material in what's delivered.
fn percent_delivered(job: Job, chosen: Delivery) -> [Int; 6] {
  // The columns are paper, plastic, steel, aluminium, glass and grit.
  match job {
    :open_floor => deliveries.percentages(chosen)
    :tins | :thrift => [35, 25, 40, 0, 0, 0]
    :roundabout => [20, 0, 35, 0, 30, 15]
    :flat_cans => [50, 10, 0, 30, 0, 10]
    :clear => [15, 35, 0, 0, 30, 20]
    :monday => deliveries.percentages(:town_bins)
  }
}

// Only the open floor heeds the choice.
pub fn Job.mix(self, chosen: Delivery = :town_bins) -> Tally {
  Tally { counts: percent_delivered(self, chosen) }
}

// All that the job's plant can ever hold, since Town bins has some of everything.
pub fn Job.materials(self) -> List<Material> {
  Material.all.filter(material => @mix().of(material) > 0)
}

// Each material is ordered once at most, so its count of bales belongs to one order.
pub spec fn are_distinct(orders: [Order]) -> Bool {
  every later in 0..orders.size {
    every earlier in 0..later { orders[earlier].material != orders[later].material }
  }
}

pub fn Job.orders(self) -> List<Order> {
  claim are_distinct(result)

  match self {
    :open_floor => []
    :tins => orders_for([:steel], 97, 60)
    :thrift => orders_for([:steel], 97, 92)
    :roundabout => orders_for([:steel, :glass], 92, 85)
    :flat_cans => orders_for([:paper, :aluminium], 96, 90)
    :clear => orders_for([:plastic, :glass], 97, 93)
    :monday => orders_for(floor.products, 93, 85)
  }
}

fn orders_for(products: [Material], purity: Percent, recovery: Percent) -> List<Order> {
  products.map(material => Order { material, purity, recovery })
}

// The materials that have a press.
pub fn Job.products(self) -> List<Material> {
  if self == :open_floor { floor.products } else { @orders().map(order => order.material) }
}

pub fn Job.next(self) -> Job? { Job.all.get(Int(self) + 1) }

pub fn Order.accepts(self, bale: Bale) -> Bool {
  // The buyer goes by the label, and gets just what counting the pieces would have given.
  claim result
    == (bale.material == @material
      and materials.count(bale.pieces, @material) * 100 >= @purity * bale.pieces.size)

  bale.material == @material and bale.purity >= @purity * 10
}

pub fn Order.is_pure_enough(self, expected: Forecast) -> Bool {
  reaches(expected.at_press(@material).purity(@material), @purity)
}

pub fn Order.recovers_enough(self, expected: Forecast) -> Bool {
  reaches(expected.recovery(@material), @recovery)
}

pub fn Order.is_met_by(self, expected: Forecast) -> Bool {
  @is_pure_enough(expected) and @recovers_enough(expected)
}

// A share is judged as the page shows it, so a figure that reads as enough always is.
fn reaches(share: F64, percent: Int) -> Bool { forecast.tenths_of_percent(share) >= percent * 10 }

// How far the purities and recoveries are below these orders, all added up. Like them it's a share,
// so a percentage point is 0.01.
pub fn shortfall(orders: [Order], expected: Forecast) -> F64 {
  // A surplus never makes up for a lack, and no lack is small enough to be taken for rounding.
  claim if orders.all(order => order.is_met_by(expected)) {
    result == 0.0
  } else {
    not (result < 1e-10)
  }

  var total = 0.0
  for at, order in orders {
    invariant if orders[..at].all(done => done.is_met_by(expected)) {
      total == 0.0
    } else {
      not (total < 1e-10)
    }

    total += lack(expected.at_press(order.material).purity(order.material), order.purity)
    total += lack(expected.recovery(order.material), order.recovery)
  }

  total
}

fn lack(share: F64, percent: Percent) -> F64 {
  claim if reaches(share, percent) { result == 0.0 } else { not (result < 1e-10) }

  if reaches(share, percent) { 0.0 } else { F64(percent) / 100.0 - share }
}
