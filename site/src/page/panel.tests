import test_tabs { css, open_tab, wait }

with test_tabs

test "every row of the ledger adds up, and the rows come to all that the hopper has fed" {
  tab = open_tab("/")
  tab.set_frame_rate(4)
  tab.click("Ledger")
  wait(2400ms)
  cells = tab.texts(css(".ledger tbody :is(td, th)"))
  expect cells.size == 6 * 5

  var total = 0
  for row in cells.chunks(5) {
    counts = row[1..].map(cell => cell.replace(",", "").to_int() else panic("{cell} is no count"))
    expect counts[0] == counts[1] + counts[2] + counts[3]
    expect counts.all(count => count > 0)
    total += counts[0]
  }

  // It had a minute's head start at 80 pieces a second, and has since run nine quarter seconds.
  expect total == 60 * 80 + 9 * 20
}

test "the list of belts gives each one's expected purity and load" {
  tab = open_tab("/")
  tab.click("Belts")
  expect tab.texts(css(".belt-list tbody tr"))[0] == "Hopper to Magnet A 24.0% paper 80/s"
}
