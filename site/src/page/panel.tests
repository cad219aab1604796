import test_tabs { css, open_tab, wait }
import ../probes { open_plant, touch }

with test_tabs

test "every row of the ledger adds up, and the rows come to all that the hopper has fed" {
  tab = open_tab("/")
  tab.set_frame_rate(4)
  tab.click("Ledger")
  wait(2400ms)
  cells = tab.texts(css(".ledger tbody :is(td, th)"))
  expect cells.size == 6 * 5

  var total = 0
  for row in cells.chunks(5) {
    counts = row[1..].map(cell => cell.replace(",", "").to_int() else panic("{cell} is no count"))
    expect counts[0] == counts[1] + counts[2] + counts[3]
    expect counts.all(count => count > 0)
    total += counts[0]
  }

  // It had a minute's head start at 80 pieces a second, and has since run nine quarter seconds.
  expect total == 60 * 80 + 9 * 20
}

test "the list of belts gives each one's expected purity and load" {
  tab = open_tab("/")
  tab.click("Belts")
  expect tab.texts(css(".belt-list tbody tr"))[0] == "Hopper to Magnet A 24.0% paper 80/s"
}

test "a machine shows its error rates, which a tune-up has halved" {
  set_time_limit(3m)
  tab = open_plant()
  tab.click("Ledger")
  touch(tab, 17.0, 9.0)
  expect tab.texts(css("h3")) == ["Blower D"]
  expect tab.texts(css(".errors tbody tr")) == [
    "Paper picked 16%",
    "Plastic passed 18%",
    "Steel passed 3%",
    "Aluminium passed 14%",
    "Glass passed never",
    "Grit passed 10%",
  ]

  touch(tab, 9.0, 9.0)
  expect tab.texts(css(".errors tbody tr"))[2] == "Steel passed 1.5%"
}

test "a belt shows what it carries, and a press shows the count behind its last bale's label" {
  set_time_limit(3m)
  tab = open_plant()
  touch(tab, 5.0, 3.0)
  expect tab.is_visible("It's loaded to 67% of what it can carry.")
  expect tab.texts(css(".makeup li"))[..2] == ["24.0% paper", "18.0% plastic"]

  touch(tab, 35.0, 2.0)
  expect tab.texts(css(".last-bale")) == ["Bale 3 is 99.5% pure: 199 steel, 1 grit."]
  expect tab.texts(css(".bale.of-steel"))[0] == "99.5%"
}
