import test_tabs { css, open_tab }
import ../probes { first_visit, open_job, touch }
import ../rules/blueprints
import ../rules/samples { solution }

with test_tabs

test "the list of belts gives each one's expected purity and load" {
  tab = open_tab("/")
  tab.click("Belts")
  expect tab.texts(css(".belt-list tbody tr"))[0] == "Hopper to Magnet A 24.0% paper 80/s"
}

// These figures were worked out apart from the program, by following the flow round 3,000 times.
test "the list of belts has every belt of a layout with return loops, and no other" {
  set_time_limit(3m)
  tab = open_job(:flat_cans, solution(:flat_cans))
  tab.click("Belts")
  expect tab.texts(css(".belt-list tbody tr")) == [
    "Hopper to Blower A 50.0% paper 80/s",
    "Blower A, passed to Blower E 55.5% aluminium 51/s",
    "Blower A, picked to Blower D 92.9% paper 50/s",
    "Eddy B, passed to Eddy C 37.1% grit 21/s",
    "Eddy B, picked to Aluminium press 98.1% aluminium 23/s",
    "Eddy C, passed to Reject heap 47.1% grit 17/s",
    "Eddy C, picked to Blower E 90.8% aluminium 4.5/s",
    "Blower D, passed to Blower A 71.2% paper 11/s",
    "Blower D, picked to Paper press 98.7% paper 40/s",
    "Blower E, passed to Eddy B 62.2% aluminium 45/s",
    "Blower E, picked to Blower A 42.4% aluminium 11/s",
  ]
  expect tab.count(css(".belt-list .danger")) == 0

  // The panel has the same figures for a press and the heap.
  touch(tab, 32.0, 12.0)
  expect tab.texts(css("h3")) == ["Aluminium press 23/s"]
  expect tab.texts(css(".makeup li")) == ["98.1% aluminium", "1.7% plastic", "0.1% paper"]
  touch(tab, 3.0, 21.0)
  expect tab.texts(css("h3")) == ["Reject heap 17/s"]
  expect tab.texts(css(".makeup li"))
    == ["47.1% grit", "43.9% plastic", "5.3% aluminium", "3.5% paper"]
}

test "the list of belts marks one that's overloaded, and one that fills" {
  set_time_limit(3m)
  tab = open_job(:tins, blueprints.first_layout(:roundabout))
  tab.click("Belts")

  // The loop carries 28 * 92 / 8 pieces of paper a second, 20 * 94 / 6 of plastic, and 8 of steel.
  expect tab.texts(css(".belt-list tbody tr"))[1..] == [
    "Magnet A, passed to Magnet A 50.0% paper 643/s",
    "Magnet A, picked to Steel press 40.0% steel 80/s",
  ]
  expect tab.texts(css(".belt-list .danger")) == ["643/s"]
  expect tab.has_text(css(".overload"), "Magnet A, passed is due 643/s,")

  // With glass in the delivery, the same loop has no steady figures.
  tab.type("Job", "3. The roundabout")
  expect tab.texts(css(".belt-list tbody tr"))[1..]
    == ["Magnet A, passed to Magnet A fills", "Magnet A, picked to Steel press 50.0% steel 56/s"]
  expect tab.texts(css(".belt-list .danger")) == ["fills"]
}

test "sorted by load, a belt that fills counts as the busiest" {
  set_time_limit(3m)
  tab = first_visit()
  tab.type("Job", "3. The roundabout")
  tab.click("Belts")
  lightest_first: List<Text> = [
    "Magnet A, picked to Steel press 50.0% steel 56/s",
    "Hopper to Magnet A 35.0% steel 80/s",
    "Magnet A, passed to Magnet A fills",
  ]
  tab.click("Load")
  expect tab.texts(css(".belt-list tbody tr")) == lightest_first
  tab.click("Load")
  expect tab.texts(css(".belt-list tbody tr")) == lightest_first.reversed()
}
