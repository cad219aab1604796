// The deliveries that the open floor can be fed.

pub table Delivery | title: Str {
  town_bins        | "Town bins"
  offices          | "Offices"
  pubs             | "Pubs"
  can_bank         | "Can bank"
}

// The percentage of each material in what's delivered.
pub table percentages(delivery: Delivery) -> [Int; 6] {
  // The columns are paper, plastic, steel, aluminium, glass and grit.
  :town_bins => [24, 18, 17, 14, 17, 10]
  :offices   => [60, 20, 5, 10, 0, 5]
  :pubs      => [5, 10, 5, 25, 50, 5]
  :can_bank  => [0, 10, 50, 40, 0, 0]
}
