import test_tabs { css, open_tab }
import ../probes { open_plant, touch }

with test_tabs

test "a new machine is selected, and can be wired, tuned and removed from its panel" {
  set_time_limit(3m)
  tab = open_plant()
  touch(tab, 19.0, 3.0)
  tab.click("Remove")
  expect tab.texts(css(".allowance span")) == ["4 machines left to add", "21 tune-ups left"]

  tab.click("Add blower")
  expect tab.has_text(css("h3"), "Blower B")
  tab.type("Send the rest to", "Steel press")
  for _ in 0..2 { tab.click("Halve its errors") }
  expect tab.is_disabled("Fully tuned")
  expect tab.texts(css(".errors tbody tr"))[0] == "Paper picked 4%"
  tab.click("Take one back")
  expect tab.texts(css(".allowance span")) == ["3 machines left to add", "20 tune-ups left"]

  tab.click("Belts")
  expect tab.texts(css(".belt-list tbody tr")).has("Blower B, passed to Steel press 0/s")
}

test "undo and redo go through the changes one at a time" {
  tab = open_tab("/")
  expect tab.is_disabled("Undo")
  tab.click("Add magnet")
  tab.click("Halve its errors")
  tab.click("Undo")
  expect tab.texts(css(".allowance span")) == ["2 machines left to add", "21 tune-ups left"]
  tab.click("Undo")
  expect tab.count(css("h3")) == 0
  tab.click("Redo")
  expect tab.has_text(css("h3"), "Magnet L")
}
