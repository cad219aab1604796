import test_tabs { css, open_tab }
import ../probes { open_plant }

with test_tabs

test "a machine can be added, tuned, removed and brought back from the keyboard" {
  tab = open_tab("/")
  tab.press("4")
  tab.press("t")
  expect tab.texts(css("h3")) == ["Eddy L"] and tab.is_visible("20 tune-ups left")
  tab.press("x")
  expect tab.is_visible("3 machines left to add")
  tab.press("ctrl+z")
  expect tab.is_visible("2 machines left to add")
}

test "the keys can't add more machines or tune-ups than the job allows" {
  tab = open_tab("/")
  tab.type("Job", "4. Flat cans")
  tab.click("Add eddy")
  for _ in 0..5 {
    tab.press("t")
    tab.press("1")
  }

  expect tab.texts(css(".allowance span")) == ["0 machines left to add", "0 tune-ups left"]
}

test "one key goes round everything in the hall, and others move a machine" {
  tab = open_tab("/")
  tab.click("Take the first job")
  for title in [
    "Hopper 80/s", "Magnet A", "Steel press 29/s", "Reject heap 51/s", "Hopper 80/s", "Magnet A",
  ] {
    tab.press("n")
    expect tab.texts(css("h3")) == [title]
  }

  for key in ["d", "d", "w"] { tab.press(key) }
  expect (tab.stored(:local, "career") else "").contains(`"x":14,"y":14`)
}

test "the help opens and closes" {
  tab = open_tab("/")
  tab.press("?")
  expect tab.is_visible("A cascade buys purity.")
  tab.click("Close")
  expect not tab.is_visible("A cascade buys purity.")
}

test "what a machine's belts carry can be read from the keyboard" {
  tab = open_tab("/")
  tab.click("Take the first job")
  for key in ["n", "n", "b"] { tab.press(key) }
  expect tab.texts(css("h3")) == ["Magnet A, passed 51/s"]

  // Of each 100 pieces, the magnet passes 32.2 of paper, 23.5 of plastic and 8 of steel.
  expect tab.texts(css(".makeup li")) == ["50.5% paper", "36.8% plastic", "12.5% steel"]
}

test "the keyboard can zoom in on the picture" {
  set_time_limit(3m)
  tab = open_plant()
  name = css(".name", text: "Magnet B")
  before = tab.bounding_box(name)
  tab.focus(css("canvas"))
  for _ in 0..3 { tab.press("+") }
  expect tab.bounding_box(name).width > 1.5 * before.width

  tab.press("0")
  expect tab.bounding_box(name) == before
}
