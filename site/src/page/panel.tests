import test_tabs { css, open_tab, wait }
import ../probes { count_in, hues_along, look, open_job, open_page, open_plant, touch }
import ../rules/blueprints
import ../rules/samples { solution }

with test_tabs

test "every row of the ledger adds up, and the rows come to all that the hopper has fed" {
  tab = open_page()
  tab.click("Ledger")
  wait(2400ms)
  cells = tab.texts(css(".ledger tbody :is(td, th)"))
  expect tab.texts(css(".ledger thead th")) == ["Pieces", "Fed in", "Belts", "Bales", "Heap"]
  expect cells.size == 6 * 5

  var total = 0
  for row in cells.chunks(5) {
    counts = row[1..].map(count_in)
    expect counts[0] == counts[1] + counts[2] + counts[3]
    expect counts.all(count => count > 0)
    total += counts[0]

    // Grit ends up on the heap, and the rest mostly in bales.
    expect counts[if row[0] == "Grit" { 3 } else { 2 }] * 2 > counts[0]
  }

  // It had a head start of 80 seconds at 80 pieces a second, and has since run nine quarter
  // seconds.
  expect total == 80 * 80 + 9 * 20
}

test "the list of belts gives each one's expected purity and load" {
  tab = open_tab("/")
  tab.click("Belts")
  expect tab.texts(css(".belt-list tbody tr"))[0] == "Hopper to Magnet A 24.0% paper 80/s"
}

// These figures were worked out apart from the program, by following the flow round 3,000 times.
test "the list of belts has every belt of a layout with return loops, and no other" {
  set_time_limit(3m)
  tab = open_job(:flat_cans, solution(:flat_cans))
  tab.click("Belts")
  expect tab.texts(css(".belt-list tbody tr")) == [
    "Hopper to Blower A 50.0% paper 80/s",
    "Blower A, passed to Blower E 55.5% aluminium 51/s",
    "Blower A, picked to Blower D 92.9% paper 50/s",
    "Eddy B, passed to Eddy C 37.1% grit 21/s",
    "Eddy B, picked to Aluminium press 98.1% aluminium 23/s",
    "Eddy C, passed to Reject heap 47.1% grit 17/s",
    "Eddy C, picked to Blower E 90.8% aluminium 4.5/s",
    "Blower D, passed to Blower A 71.2% paper 11/s",
    "Blower D, picked to Paper press 98.7% paper 40/s",
    "Blower E, passed to Eddy B 62.2% aluminium 45/s",
    "Blower E, picked to Blower A 42.4% aluminium 11/s",
  ]
  expect tab.count(css(".belt-list .danger")) == 0

  // The panel has the same figures for a press and the heap.
  touch(tab, 32.0, 12.0)
  expect tab.texts(css("h3")) == ["Aluminium press 23/s"]
  expect tab.texts(css(".makeup li")) == ["98.1% aluminium", "1.7% plastic", "0.1% paper"]
  touch(tab, 3.0, 21.0)
  expect tab.texts(css("h3")) == ["Reject heap 17/s"]
  expect tab.texts(css(".makeup li"))
    == ["47.1% grit", "43.9% plastic", "5.3% aluminium", "3.5% paper"]
}

test "the list of belts marks one that's overloaded, and one that fills" {
  set_time_limit(3m)
  tab = open_job(:tins, blueprints.first_layout(:roundabout))
  tab.click("Belts")

  // The loop carries 28 * 92 / 8 pieces of paper a second, 20 * 94 / 6 of plastic, and 8 of steel.
  expect tab.texts(css(".belt-list tbody tr"))[1..] == [
    "Magnet A, passed to Magnet A 50.0% paper 643/s",
    "Magnet A, picked to Steel press 40.0% steel 80/s",
  ]
  expect tab.texts(css(".belt-list .danger")) == ["643/s"]
  expect tab.has_text(css(".overload"), "Magnet A, passed is due 643/s,")

  // With glass in the delivery, the same loop has no steady figures.
  tab.type("Job", "3. The roundabout")
  expect tab.texts(css(".belt-list tbody tr"))[1..]
    == ["Magnet A, passed to Magnet A fills", "Magnet A, picked to Steel press 50.0% steel 56/s"]
  expect tab.texts(css(".belt-list .danger")) == ["fills"]
}

test "every kind of machine shows its own table, before and after its tune-ups" {
  set_time_limit(3m)
  tab = open_page(frame_rate: 2)
  for (kind, when_new, when_tuned) in [
    ("screen", "6% 8% 5% 12% 15% 10%", "1.5% 2% 1.25% 3% 3.75% 2.5%"),
    ("magnet", "8% 6% 20% 4% never 7%", "2% 1.5% 5% 1% never 1.75%"),
    ("blower", "16% 18% 3% 14% never 10%", "4% 4.5% 0.75% 3.5% never 2.5%"),
    ("eddy", "4% 5% 22% 18% 2% never", "1% 1.25% 5.5% 4.5% 0.5% never"),
    ("eye", "8% 12% 2% 5% 18% 4%", "2% 3% 0.5% 1.25% 4.5% 1%"),
  ] {
    tab.click("Add {kind}")
    expect tab.texts(css(".errors td:last-child")).join(" ") == when_new
    for _ in 0..2 { tab.click("Halve its errors") }
    expect tab.texts(css(".errors td:last-child")).join(" ") == when_tuned
    tab.click("Remove")
  }
}

test "a machine shows its error rates, which a tune-up has halved" {
  set_time_limit(3m)
  tab = open_plant()
  tab.click("Ledger")
  touch(tab, 17.0, 9.0)
  expect tab.texts(css("h3")) == ["Blower D"]
  expect tab.texts(css(".errors tbody tr")) == [
    "Paper picked 16%",
    "Plastic passed 18%",
    "Steel passed 3%",
    "Aluminium passed 14%",
    "Glass passed never",
    "Grit passed 10%",
  ]

  touch(tab, 9.0, 9.0)
  expect tab.texts(css(".errors tbody tr"))[2] == "Steel passed 1.5%"
}

test "a belt shows what it carries" {
  set_time_limit(3m)
  tab = open_plant()
  touch(tab, 5.0, 3.0)
  expect tab.is_visible("It's expected to run 67% full.")
  expect tab.texts(css(".makeup li"))[..2] == ["24.0% paper", "18.0% plastic"]
}

test "a bale's label, its count in the panel and the strays in its picture agree" {
  set_time_limit(3m)
  tab = open_plant()
  touch(tab, 35.0, 22.0)
  look(tab)

  // This reads as "Bale 3 is 95.5% pure: 191 glass, 9 plastic."
  said = tab.texts(css(".last-bale"))[0].words().list()
  (glass, plastic) = (said[5].to_int() else -1, said[7].to_int() else -1)
  expect said[6] == "glass," and said[8].starts_with("plastic") and plastic > 0
  expect said[3] == "{(F64(glass) / 2.0).to_fixed(1)}%"
  pounds = if glass >= 196 { 20 } else if glass >= 190 { 15 } else { 10 }
  expect tab.texts(css(".bale.of-glass"))[0] == "{said[3]} £{pounds}"

  // A bottle is long enough to reach over its neighbors' middles.
  var blue = 0
  for column in 0..10 {
    x = 34.92 + (F64(column) - 4.5) * 0.165
    blue += hues_along(tab, (x, 22.0 - 1.5675), (x, 22.0 + 1.5675)).count(hue => hue == :blue)
  }

  expect plastic <= blue <= 2 * plastic
}

test "a machine that's still selected shows its table when it's clicked again" {
  set_time_limit(3m)
  tab = open_plant()
  touch(tab, 17.0, 9.0)
  tab.click("Ledger")
  touch(tab, 17.0, 9.0)
  expect tab.texts(css("h3")) == ["Blower D"] and tab.count(css(".errors tbody tr")) == 6
}

test "whatever is chosen comes to the front each time, from either of the other sections" {
  set_time_limit(3m)
  tab = open_plant()
  for (x, y, title) in [
    (19.0, 3.0, "Magnet B"),
    (5.0, 3.0, "Hopper"),
    (32.0, 7.0, "Paper press"),
    (3.0, 21.0, "Reject heap"),
  ] {
    for section in ["Belts", "Ledger"] {
      tab.click(section)
      touch(tab, x, y)
      expect tab.count(css("h3")) == 1 and tab.has_text(css("h3"), title)
    }
  }

  for section in ["Belts", "Ledger"] {
    tab.click(section)
    tab.click(css(".advice .link"))
    expect tab.texts(css("h3")) == ["Eddy F"]
  }

  // Choosing nothing leaves the panel as it is.
  tab.click("Ledger")
  touch(tab, 24.0, 0.0)
  expect tab.count(css(".ledger")) == 1
}
