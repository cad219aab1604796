import test_tabs { css, open_tab, wait }
import ../probes { ledger_column, open_page, open_plant, touch }

with test_tabs

test "a new machine is selected, and can be wired, tuned and removed from its panel" {
  set_time_limit(3m)
  tab = open_plant()
  touch(tab, 19.0, 3.0)
  tab.click("Remove")
  expect tab.texts(css(".allowance span")) == ["4 machines left to add", "21 tune-ups left"]

  tab.click("Add blower")
  expect tab.has_text(css("h3"), "Blower B")
  tab.type("Send the rest to", "Steel press")
  for _ in 0..2 { tab.click("Halve its errors") }
  expect tab.is_disabled("Fully tuned")
  expect tab.texts(css(".errors tbody tr"))[0] == "Paper picked 4%"
  tab.click("Take one back")
  expect tab.texts(css(".allowance span")) == ["3 machines left to add", "20 tune-ups left"]

  tab.click("Belts")
  expect tab.texts(css(".belt-list tbody tr")).has("Blower B, passed to Steel press 0/s")
}

test "a new machine that nothing feeds doesn't deliver the pieces of one that it replaced" {
  set_time_limit(3m)
  tab = open_page()
  tab.type("Job", "5. Clear as glass")
  tab.click("Pause")
  before = ledger_column(tab, "Bales")
  expect before.size == 4

  tab.click("Eye A")
  tab.click("Remove")
  tab.click(each("Add magnet", "Add eye"))
  tab.type("Send what it picks to", "Glass press")
  tab.click("4×")
  wait(3s)
  expect ledger_column(tab, "Bales") == before
}

test "the open floor has room for the three machines that it offers" {
  tab = open_tab("/")
  for _ in 0..3 { tab.click("Add eye") }
  expect tab.texts(css("h3")) == ["Eye N"] and tab.is_visible("0 machines left to add")
}

test "a job's tune-ups run out, and starting over can be undone" {
  tab = open_tab("/")
  tab.type("Job", "4. Flat cans")
  tab.click("Add eddy")
  tab.click("Halve its errors")
  expect tab.is_disabled("Halve its errors")

  tab.click("Start over")
  expect tab.texts(css(".allowance span")) == ["4 machines left to add", "1 tune-up left"]
  tab.click("Undo")
  expect tab.texts(css(".allowance span")) == ["3 machines left to add", "0 tune-ups left"]
}
