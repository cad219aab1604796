import test_tabs { css, wait }
import ../probes { count_in, open_page }

with test_tabs

test "every row of the ledger adds up, and the rows come to all that the hopper has fed" {
  tab = open_page()
  tab.click("Ledger")
  wait(2400ms)
  cells = tab.texts(css(".ledger tbody :is(td, th)"))
  expect tab.texts(css(".ledger thead th")) == ["Pieces", "Fed in", "Belts", "Bales", "Heap"]
  expect cells.size == 6 * 5

  var total = 0
  for row in cells.chunks(5) {
    counts = row[1..].map(count_in)
    expect counts[0] == counts[1] + counts[2] + counts[3]
    expect counts.all(count => count > 0)
    total += counts[0]

    // Grit ends up on the heap, and the rest mostly in bales.
    expect counts[if row[0] == "Grit" { 3 } else { 2 }] * 2 > counts[0]
  }

  // It had a head start of 80 seconds at 80 pieces a second, and has since run nine quarter
  // seconds.
  expect total == 80 * 80 + 9 * 20
}
