import test_tabs { BrowserTab, css, open_tab, wait }
import ../probes { books_column, ledger_column, open_paused }
import ../rules/samples { Stage, wired }

with test_tabs

fn on_belts_and_heap(tab: BrowserTab) -> (Int, Int) {
  (ledger_column(tab, "Belts").sum(), ledger_column(tab, "Heap").sum())
}

// In pence, down the table.
fn so_far(tab: BrowserTab) -> List<Int> {
  books_column(tab, "So far").map(cell => {
    expect cell[cell.size - 3] == '.'
    digits = cell.replace("−", "-").replace("£", "").replace(",", "").replace(".", "")
    digits.to_int() else panic("{cell} is no sum of money")
  })
}

test "the books charge for the ledger's heap, and at once for a removal, which Undo doesn't refund" {
  tab = open_paused(:tins, wired([Stage { kind: :magnet }]))

  // The plant has had its head start of 30 seconds.
  (on_belts, heap) = on_belts_and_heap(tab)
  expect so_far(tab) == [0, 0, 2 * heap, 6_00, -2 * heap - 6_00]

  for key in ["n", "n", "x"] { tab.press(key) }
  swept = on_belts - on_belts_and_heap(tab).0
  after = so_far(tab)
  expect swept > 0 and after[..4] == [0, 0, 2 * (heap + swept), 6_00]

  tab.click("Undo")
  wait(2s)
  expect so_far(tab) == after and tab.is_visible("1 machine left to add")
}

test "the books give each product's price and sales, and add up" {
  tab = open_tab("/")
  tab.click("Pause")
  figures = so_far(tab)
  expect books_column(tab, "Books") == [
    "Steel", "Paper", "Aluminium", "Plastic", "Glass", "Sales", "Tipping", "Running costs",
    "Profit",
  ]
  expect books_column(tab, "A bale")[..5] == ["£40", "£24", "£120", "£60", "£20"]
  expect tab.texts(css(".prices")) == [
    "A bale fetches its full price from 98% pure, three quarters from 95%, and half from 90%. Below that it costs £4 to tip. Each piece on the heap costs 2p. Each second costs 20p a machine and 10p a tune-up.",
  ]

  // Eleven machines with seven tune-ups have run for 80 seconds.
  expect figures[..5].all(sales => sales > 0) and figures[2] == figures[..5].max()
  (sales, tipping) = (figures[..5].sum(), 2 * on_belts_and_heap(tab).1)
  expect figures[5..] == [sales, tipping, 232_00, sales - tipping - 232_00]
}

// The sales of each product were worked out apart from the program.
test "the books break the expected profit down, unless a trap is filling" {
  tab = open_tab("/")
  expect books_column(tab, "Expected") == [
    "£142.90", "£113.27", "£358.72", "£233.36", "£57.03", "£905.28", "£16.91", "£174.00", "£714",
  ]

  tab.click("Take the first job")
  expect books_column(tab, "Expected") == ["£43.11", "£43.11", "£87.39", "£12.00", "−£57"]
  tab.type("Job", "3. The roundabout")
  expect books_column(tab, "Expected") == List.filled(6, Text(""))
}

test "bales are still sold while a trap is filling" {
  tab = open_paused(:roundabout, samples.good_but_for_a_trap())
  expect so_far(tab) == List.filled(6, 0)
  tab.click("4×")
  wait(10s)
  expect so_far(tab)[..2].all(sales => sales > 0)
}
