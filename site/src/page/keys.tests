import test_tabs { css, open_tab }

with test_tabs

test "a machine can be added, tuned, removed and brought back from the keyboard" {
  tab = open_tab("/")
  tab.press("4")
  tab.press("t")
  expect tab.texts(css("h3")) == ["Eddy L"] and tab.is_visible("20 tune-ups left")
  tab.press("x")
  expect tab.is_visible("3 machines left to add")
  tab.press("ctrl+z")
  expect tab.is_visible("2 machines left to add")
}

test "the keys can't add more machines or tune-ups than the job allows" {
  tab = open_tab("/")
  tab.type("Job", "4. Flat cans")
  tab.click("Add eddy")
  for _ in 0..5 {
    tab.press("t")
    tab.press("1")
  }

  expect tab.texts(css(".allowance span")) == ["0 machines left to add", "0 tune-ups left"]
}

test "one key goes round everything in the hall, and others move a machine" {
  tab = open_tab("/")
  tab.click("Take the first job")
  for title in [
    "Hopper 80/s", "Magnet A", "Steel press 29/s", "Reject heap 51/s", "Hopper 80/s", "Magnet A",
  ] {
    tab.press("n")
    expect tab.texts(css("h3")) == [title]
  }

  for key in ["d", "d", "w"] { tab.press(key) }
  expect (tab.stored(:local, "career") else "").contains(`"x":14,"y":14`)
}

test "the help opens and closes" {
  tab = open_tab("/")
  tab.press("?")
  expect tab.is_visible("A cascade buys purity.")
  tab.click("Close")
  expect not tab.is_visible("A cascade buys purity.")
}
