import test_tabs { css, open_tab, wait }
import ../probes { hues_along, look, open_plant, touch }

with test_tabs

test "every row of the ledger adds up, and the rows come to all that the hopper has fed" {
  tab = open_tab("/")
  tab.set_frame_rate(4)
  tab.click("Ledger")
  wait(2400ms)
  cells = tab.texts(css(".ledger tbody :is(td, th)"))
  expect tab.texts(css(".ledger thead th")) == ["Pieces", "Fed in", "Belts", "Bales", "Heap"]
  expect cells.size == 6 * 5

  var total = 0
  for row in cells.chunks(5) {
    counts = row[1..].map(cell => cell.replace(",", "").to_int() else panic("{cell} is no count"))
    expect counts[0] == counts[1] + counts[2] + counts[3]
    expect counts.all(count => count > 0)
    total += counts[0]

    // Grit ends up on the heap, and the rest mostly in bales.
    expect counts[if row[0] == "Grit" { 3 } else { 2 }] * 2 > counts[0]
  }

  // It had a head start of 80 seconds at 80 pieces a second, and has since run nine quarter
  // seconds.
  expect total == 80 * 80 + 9 * 20
}

test "the list of belts gives each one's expected purity and load" {
  tab = open_tab("/")
  tab.click("Belts")
  expect tab.texts(css(".belt-list tbody tr"))[0] == "Hopper to Magnet A 24.0% paper 80/s"
}

test "a machine shows its error rates, which a tune-up has halved" {
  set_time_limit(3m)
  tab = open_plant()
  tab.click("Ledger")
  touch(tab, 17.0, 9.0)
  expect tab.texts(css("h3")) == ["Blower D"]
  expect tab.texts(css(".errors tbody tr")) == [
    "Paper picked 16%",
    "Plastic passed 18%",
    "Steel passed 3%",
    "Aluminium passed 14%",
    "Glass passed never",
    "Grit passed 10%",
  ]

  touch(tab, 9.0, 9.0)
  expect tab.texts(css(".errors tbody tr"))[2] == "Steel passed 1.5%"
}

test "a belt shows what it carries" {
  set_time_limit(3m)
  tab = open_plant()
  touch(tab, 5.0, 3.0)
  expect tab.is_visible("It's loaded to 67% of what it can carry.")
  expect tab.texts(css(".makeup li"))[..2] == ["24.0% paper", "18.0% plastic"]
}

test "a bale's label, its count in the panel and the strays in its picture agree" {
  set_time_limit(3m)
  tab = open_plant()
  touch(tab, 35.0, 22.0)
  look(tab)

  // This reads as "Bale 3 is 95.5% pure: 191 glass, 9 plastic."
  said = tab.texts(css(".last-bale"))[0].words().list()
  (glass, plastic) = (said[5].to_int() else -1, said[7].to_int() else -1)
  expect said[6] == "glass," and said[8].starts_with("plastic") and plastic > 0
  expect said[3] == "{(F64(glass) / 2.0).to_fixed(1)}%"
  expect tab.texts(css(".bale.of-glass"))[0] == said[3]

  // A bottle is long enough to reach over its neighbors' middles.
  var blue = 0
  for column in 0..10 {
    x = 34.92 + (F64(column) - 4.5) * 0.165
    blue += hues_along(tab, (x, 22.0 - 1.5675), (x, 22.0 + 1.5675)).count(hue => hue == :blue)
  }

  expect plastic <= blue <= 2 * plastic
}
