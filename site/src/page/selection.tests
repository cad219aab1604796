import test_tabs { css }
import ../probes { open_plant, touch }

with test_tabs

test "a machine that's still selected shows its table when it's clicked again" {
  set_time_limit(3m)
  tab = open_plant()
  touch(tab, 17.0, 9.0)
  tab.click("Ledger")
  touch(tab, 17.0, 9.0)
  expect tab.texts(css("h3")) == ["Blower D"] and tab.count(css(".errors tbody tr")) == 6
}

test "whatever is chosen comes to the front each time, from either of the other sections" {
  set_time_limit(3m)
  tab = open_plant()
  for (x, y, title) in [
    (19.0, 3.0, "Magnet B"),
    (5.0, 3.0, "Hopper"),
    (32.0, 7.0, "Paper press"),
    (3.0, 21.0, "Reject heap"),
  ] {
    for section in ["Belts", "Ledger"] {
      tab.click(section)
      touch(tab, x, y)
      expect tab.count(css("h3")) == 1 and tab.has_text(css("h3"), title)
    }
  }

  for section in ["Belts", "Ledger"] {
    tab.click(section)
    tab.click(css(".advice .link"))
    expect tab.texts(css("h3")) == ["Eddy F"]
  }

  // Choosing nothing leaves the panel as it is.
  tab.click("Ledger")
  touch(tab, 24.0, 0.0)
  expect tab.count(css(".ledger")) == 1
}
