import test_tabs { css, open_tab }
import ../probes { first_visit, select }

with test_tabs

test "undo and redo go through the changes one at a time" {
  tab = open_tab("/")
  expect tab.is_disabled("Undo")
  tab.click("Add magnet")
  tab.click("Halve its errors")
  tab.click("Undo")
  expect tab.texts(css(".allowance span")) == ["2 machines left to add", "21 tune-ups left"]
  tab.click("Undo")
  expect tab.count(css("h3")) == 0
  tab.click("Redo")
  expect tab.has_text(css("h3"), "Magnet L")
}

test "only the last 200 steps can be undone" {
  set_time_limit(3m)
  tab = first_visit()
  tab.click("Pause")
  select(tab, "Magnet B")
  for k in 0..201 {
    tab.press(if k % 2 == 0 { "d" } else { "a" })
  }

  for _ in 0..199 { tab.press("ctrl+z") }
  expect not tab.is_disabled("Undo")
  tab.press("ctrl+z")
  expect tab.is_disabled("Undo")
}
